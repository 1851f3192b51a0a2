// That no route gives away today's valuations or tastes. Each test runs two worlds that differ only
// in a secret, and compares what outsiders are told.
import server/rules
import server/saved_state
import server/scenarios { Reply, TestClient, anonymous }
import server/two_worlds
import /src/state { State, database, set_fashion }
import /src/tastes { Rate, Tastes }
import /src/town { secret_value }
import /src/valuations { Proposal, Usd }
import ./helpers {
  close_today, latest_sales, log_in, play_figure, proposal, restart, sign_up, submit, with_server,
}

// Stops the server, and opens its data as someone with the keys to its machine could.
fn behind_the_scenes<T: Copy + Owned>(look: pure fn(edit State) -> T) -> T {
  scenarios.send_sigterm()
  seen = scenarios.main_host().run_function(() => {
    with saved_state.Store = database.open_in("data") {
      seen = database.change(rules.no_caller(), (state, _) => look(edit state))
      database.close()
      seen
    }
  })

  restart()
  seen
}

// Makes every taste rise overnight, or fall.
fn plant_fashion(owner: TestClient, rate: Rate) -> Reply {
  fashion = Tastes { land: rate, space: rate, condition: rate, quiet: rate, schools: rate }
  behind_the_scenes(state => set_fashion(edit state, fashion))
  owner.get("/me")
}

test "nobody else can tell what Ann has submitted today, not even the mentor" with scenarios {
  set_time_limit(5m)

  // Closing the day is meant to tell.
  two_worlds.run(with_server, except: ["POST /days/:day/close"], worlds => {
    (ann, bo, mentor) = (sign_up("ann"), sign_up("bo"), log_in("mentor"))
    sent = proposal(latest_sales(ann))
    _ = worlds.secretly(
      owner: ann,
      outsiders: [bo, mentor, anonymous()],
      () => submit(ann, 31, sent),
    )

    worlds.also_get(["/sales/180", "/sales/179", "/sales/178"])
  })
}

// This finds each route by itself, so it also covers handlers, and routes that privacy.stet lacks.
test "nobody can tell whether tastes rose or fell last night, not even the mentor" with scenarios {
  set_time_limit(5m)

  // Closing the day is meant to tell.
  two_worlds.run(with_server, except: ["POST /days/:day/close"], worlds => {
    (ann, bo, mentor) = (sign_up("ann"), sign_up("bo"), log_in("mentor"))
    play_figure(bo, 400_000)
    _ = worlds.secretly_either(
      owner: ann,
      outsiders: [bo, mentor, anonymous()],
      () => plant_fashion(ann, 200_000),
      () => plant_fashion(ann, 1_000),
    )

    _ = close_today(mentor)

    // Ann is told the answer, which shows that the two worlds differ. Bo guesses too high in one
    // world and too low in the other, and is then refused.
    (answer, guess) =
      behind_the_scenes(state => (secret_value(state.town, 0), secret_value(state.town, 1)))
    play_figure(ann, answer)
    play_figure(bo, guess)
    expect submit(bo, 32, Proposal { ..proposal(latest_sales(bo)), figure: Usd(guess) }).status()
      == 422
    worlds.also_get([
      "/days/32", "/days/32/valuation", "/days/32/ranking", "/days/31/valuation",
      "/days/31/ranking", "/sales?limit=200", "/market?limit=200",
    ])
  })
}
