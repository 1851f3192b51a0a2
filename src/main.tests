// These tests run the real server on a simulated network, disk and clock.
import json
import server/access_test { Customer }
import server/request_search
import server/scenarios { Reply, TestClient, anonymous, as_user, kill, move_clock }
import server/two_worlds
import ./state { State, set_fashion }
import ./tastes { Rate, Tastes }
import ./town { secret_value }
import ./valuations { Adjustments, Proposal, Usd }
import ./scenes/helpers {
  close_today, latest_sales, log_in, market_on_second, play, play_figure, proposal, restart,
  sign_up, submit, with_server,
}

test "nobody else can tell what Ann has submitted today, not even the mentor" with scenarios {
  set_time_limit(5m)

  // Closing the day is meant to tell.
  two_worlds.run(with_server, except: ["POST /days/:day/close"], worlds => {
    (ann, bo, mentor) = (sign_up("ann"), sign_up("bo"), log_in("mentor"))
    sent = proposal(latest_sales(ann))
    _ = worlds.secretly(
      owner: ann,
      outsiders: [bo, mentor, anonymous()],
      () => submit(ann, 31, sent),
    )

    worlds.also_get(["/sales/180", "/sales/179", "/sales/178"])
  })
}

// Stops the server, and opens its data as someone with the keys to its machine could.
fn behind_the_scenes<T: Copy + Owned>(look: pure fn(edit State) -> T) -> T {
  scenarios.send_sigterm()
  seen = scenarios.main_host().run_function(() => {
    with saved_state.Store = database.open_in("data") {
      seen = database.change(rules.no_caller(), (state, _) => look(edit state))
      database.close()
      seen
    }
  })

  restart()
  seen
}

// Makes every taste rise overnight, or fall.
fn plant_fashion(owner: TestClient, rate: Rate) -> Reply {
  fashion = Tastes { land: rate, space: rate, condition: rate, quiet: rate, schools: rate }
  behind_the_scenes(state => set_fashion(edit state, fashion))
  owner.get("/me")
}

// This finds each route by itself, so it also covers handlers, and routes that privacy.stet lacks.
test "nobody can tell whether tastes rose or fell last night, not even the mentor" with scenarios {
  set_time_limit(5m)

  // Closing the day is meant to tell.
  two_worlds.run(with_server, except: ["POST /days/:day/close"], worlds => {
    (ann, bo, mentor) = (sign_up("ann"), sign_up("bo"), log_in("mentor"))
    play_figure(bo, 400_000)
    _ = worlds.secretly_either(
      owner: ann,
      outsiders: [bo, mentor, anonymous()],
      () => plant_fashion(ann, 200_000),
      () => plant_fashion(ann, 1_000),
    )

    _ = close_today(mentor)

    // Ann is told the answer, which shows that the two worlds differ. Bo guesses too high in one
    // world and too low in the other, and is then refused.
    (answer, guess) =
      behind_the_scenes(state => (secret_value(state.town, 0), secret_value(state.town, 1)))
    play_figure(ann, answer)
    play_figure(bo, guess)
    expect submit(bo, 32, Proposal { ..proposal(latest_sales(bo)), figure: Usd(guess) }).status()
      == 422
    worlds.also_get([
      "/days/32", "/days/32/valuation", "/days/32/ranking", "/days/31/valuation",
      "/days/31/ranking", "/sales?limit=200", "/market?limit=200",
    ])
  })
}

// The next two tests find each route by themselves. If one of them can't make a request work, send
// that route one here.
fn set_up_customer(name: Str, has_sold: Bool) -> Customer {
  (owner, spare) = (sign_up(name), log_in(name))
  mentor = log_in("mentor")
  play(owner, proposal(latest_sales(owner), [Adjustments { space: name.size }; 3]))
  if has_sold { _ = close_today(mentor) }
  Customer {
    people: [owner],
    staff: [mentor],
    staff_only: ["/days/:day/close", "/mentor/*"],
    leavers: [(spare, spare.new_request("POST", "/logout", ""))],
  }
}

// This fails if one customer can see or change another's data.
test "each route keeps customers apart" with scenarios {
  set_time_limit(5m)

  has_sold = each(false, true)

  // Every member studies the same town.
  access_test.run(with_server, name => set_up_customer(name, has_sold), [
    :shared("GET /days/:day"),
    :shared_input("PUT /days/:day/valuation", "day"),
    :shared_input("GET /days/:day/valuation", "day"),
    :shared("GET /days/:day/ranking"),
    :shared_reply("GET /ranking"),
    :shared_reply("GET /today"),
    :shared_reply("GET /sales"),
    :shared("GET /sales/:id"),
    :shared_reply("GET /market"),
  ])
}

// This sends thousands of generated requests, and fails if one breaks a rule in state.stet, causes
// a panic or gets a 500.
test "no sequence of requests breaks a rule" (seed: request_search.Seed) with scenarios {
  // This set-up leaves the day open, so that the search can repeat and vary its valuation.
  request_search.run(with_server, seed, name => {
    trainee = sign_up(name)
    play(trainee, proposal(latest_sales(trainee)))
    Customer { people: [trainee, log_in("mentor")] }
  })
}

// This was saved by the last build that had no `market`. Ann and Bo valued day 31, which has
// closed, and Ann has valued day 32.
const data_before_market = embed "../test/before-market/"
const anns_saved_token = "s_c7b1bd77cb14f18e9253e76c4ea5c63d"

// Starts the server on that data, a minute after it was saved, so that day 32 is still open.
fn with_data_before_market(scenario: fn(TestClient)) {
  scenarios.run(main, autostart: false, () => {
    for (name, bytes) in data_before_market { scenarios.write_file("data/{name}", bytes) }
    move_clock(Moment.from_seconds(1_799_461_111) - Clock.now())
    restart()

    // A scene can't check a real password's hash, so Ann uses a session that's in the data.
    scenario(as_user("ann").with_header("authorization", "Bearer {anns_saved_token}"))
  })
}

// The replies here are that build's.
test "a closed day from before market adjustments keeps its review and its ranking" with scenarios {
  with_data_before_market(ann => {
    closed = ann.get("/days/31/valuation")
    expect closed.json_at("figure") == "499990.00"
    expect [0, 1, 2].map(i => closed.int_at("comparisons.{i}.adjusted_price"))
      == [510_600, 493_900, 482_600]
    expect [0, 1, 2].all(i => closed.int_at("comparisons.{i}.adjustments.market") == 0)
    expect closed.json_at("review").starts_with(
      `{"sale_price":440300,"underlying_value":438473,"error":59690.00,"poor_adjustments":7142.40,`
        + `"market_drift":49949.50,"buyer_luck":2598.10,"buyer_luck_in_comparisons":4425.10,`
        + `"biases":["overvalues_quiet","undervalues_schools","stale_sales"]`
    )

    expect ann.get("/days/31/ranking").json_at("items")
      == `[{"rank":1,"name":"bo","points":797,"miss":8933.00,"days_played":1},`
        + `{"rank":2,"name":"ann","points":0,"miss":61517.00,"days_played":1}]`
  })
}

test "a review from before market adjustments gains lines that give its totals" with scenarios {
  with_data_before_market(ann => {
    closed = ann.get("/days/31/valuation")
    lines = json.decode_strict<List<Map<Text, Int>>>(closed.json_at("review.comparisons"))
    for i, (sale, number) in [(7, 2), (55, 10), (121, 21)] {
      past = ann.get("/days/{number}")
      luck = past.int_at("sale.price") - past.int_at("underlying_value")
      expect lines[i].keys()
        == ["sale", "fair_market", "poor_adjustments", "market_drift", "buyer_luck"]
      [id, fair_market, poor_adjustments, drift, buyer_luck] =
        lines[i].values() else panic("there are five")
      expect id == sale and drift == -fair_market and buyer_luck == luck
      expect poor_adjustments + drift + luck
        == closed.int_at("comparisons.{i}.adjusted_price") - 438_473
    }

    cents = ["poor_adjustments", "market_drift", "buyer_luck"].map(part => {
      [0, 1, 2].sum(i => [50, 30, 20][i] * closed.int_at("review.comparisons.{i}.{part}"))
    })

    expect lines.size == 3 and cents == [714_240, 4_994_950, 442_510]
  })
}

test "an open day's valuation from before market adjustments can be replaced" with scenarios {
  with_data_before_market(ann => {
    open = ann.get("/days/32/valuation")
    expect open.json_at("figure") == "529810.00" and not open.contains("review")
    expect [0, 1, 2].all(i => open.int_at("comparisons.{i}.adjustments.market") == 0)

    replaced = submit(ann, 32, proposal(latest_sales(ann), market_on_second(7_000)))
    expect replaced.int_at("comparisons.1.adjustments.market") == 7_000
    kill()
    restart()
    expect ann.get("/days/32/valuation").body == replaced.body
  })
}
