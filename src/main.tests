// These tests run the real server on a simulated network, disk and clock.
import json
import server/access_test { Customer }
import server/request_search
import server/scenarios { Reply, TestClient, anonymous, as_user, becomes_true, kill, move_clock }
import server/two_worlds
import ./state { State, set_fashion }
import ./tastes { Rate, Tastes }
import ./town { secret_value }
import ./valuations { Adjustments, Proposal, Usd }
import ./scenes/helpers {
  close_today, latest_sales, log_in, market_on_second, play, play_figure, proposal, restart,
  sign_up, submit, with_server,
}

// The recurring biases of the first trainee that the mentor is shown.
fn recurring_biases(mentor: TestClient) -> Text {
  mentor.get("/mentor/trainees").json_at("items.0.recurring")
}

test "the mentor sees a bias once it keeps returning, and until it's dropped" with scenarios {
  with_server(() => {
    (ann, mentor) = (sign_up("ann"), log_in("mentor"))
    for days in 1..=3 {
      play_figure(ann, 4_000_000)
      expect not recurring_biases(mentor).contains("adjusts_high")
      _ = close_today(mentor)
      expect mentor.get("/mentor/trainees").int_at("items.0.reviewed") == days
    }

    expect recurring_biases(mentor).contains(`{"bias":"adjusts_high","times":3}`)
    expect ann.get("/days/33/valuation").json_at("review.biases").contains("adjusts_high")
    expect mentor.get("/mentor/biases").contains(`{"bias":"adjusts_high","trainees":1}`)

    for _ in 0..10 {
      play_figure(ann, 1)
      _ = close_today(mentor)
    }

    expect recurring_biases(mentor).contains(`{"bias":"adjusts_low","times":10}`)
    expect mentor.get("/mentor/trainees").int_at("items.0.reviewed") == 10
    expect not mentor.get("/mentor/biases").contains("adjusts_high")
  })
}

// The sales whose grade for schools is that far from today's house's, either way. Each comes with
// how much better today's is.
fn sales_by_schools(client: TestClient, distance: Int) -> List<(days.SaleReply, Int)> {
  today = client.get("/today").int_at("house.schools")
  latest_sales(client, 200)
    .map(sale => (sale, today - sale.house.schools))
    .filter(((_, better_by)) => better_by.abs() == distance)
}

// Space takes the adjustment back, so the adjusted price stays above $0.
fn for_schools(dollars: Int) -> Adjustments { Adjustments { schools: dollars, space: -dollars } }

// Adjusts one sale the wrong way for schools, and two more where schools don't differ, so that the
// mistakes cancel. The first has so little weight that the town's real tastes hardly matter.
fn play_opposite_mistakes(trainee: TestClient) {
  [(odd, better_by), ..] = sales_by_schools(trainee, 1) else panic("none is near")
  [(b, _), (c, _), ..] = sales_by_schools(trainee, 0) else panic("too few are alike")
  needless = Adjustments { schools: 10_000 }
  adjustments = [for_schools(-1_000_000 * better_by), needless, needless]
  play(trainee, proposal([odd, b, c], adjustments, [1, 50, 49]))
}

test "the mentor sees a trainee whose mistakes about schools keep canceling out" with scenarios {
  with_server(() => {
    (ann, mentor) = (sign_up("ann"), log_in("mentor"))
    for number in 31..=33 {
      play_opposite_mistakes(ann)
      _ = close_today(mentor)
      expect ann.get("/days/{number}/valuation").contains("inconsistent_schools")
    }

    expect recurring_biases(mentor).contains(`{"bias":"inconsistent_schools","times":3}`)
    expect mentor.get("/mentor/biases").contains(`{"bias":"inconsistent_schools","trainees":1}`)
  })
}

// Adjusts three sales by $100,000 for schools that differ: the right way to overvalue them, or the
// wrong way to undervalue them.
fn misjudge_schools(trainee: TestClient, overvalues: Bool) {
  near = sales_by_schools(trainee, 1)
  dollars = if overvalues { 100_000 } else { -100_000 }
  adjustments = near.map(((_, better_by)) => for_schools(dollars * better_by))
  play(trainee, proposal(near.map(it => it.0), adjustments))
}

// The items of a JSON list that mention schools.
fn about_schools(list: Str) -> List<Text> {
  json.decode<List<json.RawJson>>(list)
    .map(it => json.encode(it))
    .filter(it => it.contains("schools"))
}

test "the mentor sees trainees whose mistakes about schools change direction" with scenarios {
  with_server(() => {
    mentor = log_in("mentor")
    trainees = [(sign_up("ann"), "OUOUOUOUOU"), (sign_up("bo"), "OOOOOOUUUU")]
    for turn in 0..10 {
      for (trainee, plan) in trainees { misjudge_schools(trainee, plan[turn] == 'O') }
      _ = close_today(mentor)
      for (trainee, plan) in trainees {
        shown = trainee.get("/days/{31 + turn}/valuation").json_at("review.biases")
        expect about_schools(shown)
          == [if plan[turn] == 'O' { `"overvalues_schools"` } else { `"undervalues_schools"` }]
      }
    }

    for i in 0..2 {
      expect about_schools(mentor.get("/mentor/trainees").json_at("items.{i}.recurring"))
        == [`{"bias":"inconsistent_schools","times":10}`]
    }

    expect about_schools(mentor.get("/mentor/biases").json_at("recurring"))
      == [`{"bias":"inconsistent_schools","trainees":2}`]
  })
}

// Uses three sales whose schools are like today's, and so shows no bias about them.
fn judge_schools_fairly(trainee: TestClient) {
  play(trainee, proposal(sales_by_schools(trainee, 0).map(it => it.0), weights: [98, 1, 1]))
}

test "an inconsistent feature stops recurring once fewer than five of ten reviews show it"
    with scenarios {
  with_server(() => {
    (ann, mentor) = (sign_up("ann"), log_in("mentor"))
    for turn, letter in "OUOUO------".bytes {
      if letter == '-' { judge_schools_fairly(ann) } else { misjudge_schools(ann, letter == 'O') }
      _ = close_today(mentor)
      expect about_schools(recurring_biases(mentor)).join("")
        == if 4 <= turn <= 9 { `{"bias":"inconsistent_schools","times":5}` } else { "" }
    }
  })
}

// The biases that keep returning in a trainee's own view of their reviews, by the rule in NOTES.md.
fn own_habits(trainee: TestClient) -> List<(Text, Int)> {
  reviews = trainee.get("/valuations?limit=10")
  recent = List.filled_by(reviews.int_at("items.size"), i => {
    json.decode<List<Text>>(reviews.json_at("items.{i}.review.biases"))
  })

  shown = recent.flat_map(it => it)
  var habits = Set.of(shown)
    .map(bias => (bias, shown.count(it => it == bias)))
    .filter(((bias, times)) => times - shown.count(it => are_opposites(it, bias)) >= 3)
  for feature in ["space", "condition", "quiet", "schools"] {
    times = recent.count(review => review.any(bias => bias.ends_with(feature)))
    if times >= 5 and not habits.any(((bias, _)) => bias.ends_with(feature)) {
      habits.push(("inconsistent_{feature}", times))
    }
  }

  habits.sorted_by(((bias, times)) => (-times, bias[..]))
}

fn are_opposites(one: Str, other: Str) -> Bool {
  stems = [one, other].map(bias => bias.replace("under", "over").replace("low", "high"))
  one != other and stems[0] == stems[1]
}

test "the mentor's view of a class agrees with each trainee's own reviews" with scenarios {
  with_server(() => {
    mentor = log_in("mentor")
    trainees = ["ann", "bo", "cy", "di", "ed"].map(name => sign_up(name))

    // Ann aims high, Bo and Cy aim low, Di errs both ways, and Ed never plays.
    for turn in 0..12 {
      for i, dollars in [4_000_000, 1, 1, if turn % 2 == 0 { 4_000_000 } else { 1 }] {
        if i != 2 or turn < 3 { play_figure(trainees[i], dollars) }
      }

      _ = close_today(mentor)
    }

    var counts = Map<Text, Int>()
    listed = mentor.get("/mentor/trainees")
    for i, trainee in trainees {
      habits = own_habits(trainee)
      for (bias, _) in habits { counts.increment(bias) }
      rows =
        habits.map(((bias, times)) => json.object().put("bias", bias).put("times", times).finish())
      expect listed.text_at("items.{i}.id") == trainee.get("/me").text_at("id")
      expect listed.int_at("items.{i}.reviewed") == [10, 10, 3, 10, 0][i]
      expect listed.json_at("items.{i}.recurring") == "[{rows.join(",")}]"
    }

    expect counts.get("adjusts_high") == 1 and counts.get("adjusts_low") == 2
    rows = counts.entry_list()
      .sorted_by(it => (-it.value, it.key[..]))
      .map(it => json.object().put("bias", it.key).put("trainees", it.value).finish())
    class = mentor.get("/mentor/biases")
    expect class.int_at("trainees") == 5 and class.json_at("recurring") == "[{rows.join(",")}]"

    expect trainees[1].delete("/me").status() == 204
    expect becomes_true(1m, () => mentor.get("/mentor/biases").int_at("trainees") == 4)
    expect mentor.get("/mentor/biases").contains(`{"bias":"adjusts_low","trainees":1}`)
  })
}

test "only the mentor sees a trainee's reviews, and not today's valuation" with scenarios {
  with_server(() => {
    (ann, bo, mentor) = (sign_up("ann"), sign_up("bo"), log_in("mentor"))
    for trainee in [ann, bo] { play_figure(trainee, 400_000) }
    _ = close_today(mentor)
    play_figure(ann, 400_000)

    path = "/mentor/trainees/{ann.get("/me").text_at("id")}/valuations"
    seen = mentor.get(path)
    expect seen.int_at("items.size") == 1
    expect seen.json_at("items.0") == ann.get("/days/31/valuation").body
    expect mentor.get("/mentor/trainees/nobody/valuations").status() == 404
    for route in [path, "/mentor/trainees", "/mentor/biases"] {
      expect bo.get(route).status() == 403
    }
  })
}

test "the mentor sees a trainee who keeps misjudging the market, whichever way" with scenarios {
  with_server(() => {
    (ann, mentor) = (sign_up("ann"), log_in("mentor"))
    for dollars in [100_000, -100_000, 100_000] {
      expect not recurring_biases(mentor).contains("misjudges_market")
      play(ann, proposal(latest_sales(ann), market_on_second(dollars)))
      _ = close_today(mentor)
    }

    expect recurring_biases(mentor).contains(`{"bias":"misjudges_market","times":3}`)
    expect mentor.get("/mentor/biases").contains(`{"bias":"misjudges_market","trainees":1}`)
    seen = mentor.get("/mentor/trainees/{ann.get("/me").text_at("id")}/valuations")
    expect seen.int_at("items.0.review.comparisons.size") == 3
    expect seen.body == ann.get("/valuations").body
  })
}

test "nobody else can tell what Ann has submitted today, not even the mentor" with scenarios {
  set_time_limit(5m)

  // Closing the day is meant to tell.
  two_worlds.run(with_server, except: ["POST /days/:day/close"], worlds => {
    (ann, bo, mentor) = (sign_up("ann"), sign_up("bo"), log_in("mentor"))
    sent = proposal(latest_sales(ann))
    _ = worlds.secretly(
      owner: ann,
      outsiders: [bo, mentor, anonymous()],
      () => submit(ann, 31, sent),
    )

    worlds.also_get(["/sales/180", "/sales/179", "/sales/178"])
  })
}

// Stops the server, and opens its data as someone with the keys to its machine could.
fn behind_the_scenes<T: Copy + Owned>(look: pure fn(edit State) -> T) -> T {
  scenarios.send_sigterm()
  seen = scenarios.main_host().run_function(() => {
    with saved_state.Store = database.open_in("data") {
      seen = database.change(rules.no_caller(), (state, _) => look(edit state))
      database.close()
      seen
    }
  })

  restart()
  seen
}

// Makes every taste rise overnight, or fall.
fn plant_fashion(owner: TestClient, rate: Rate) -> Reply {
  fashion = Tastes { land: rate, space: rate, condition: rate, quiet: rate, schools: rate }
  behind_the_scenes(state => set_fashion(edit state, fashion))
  owner.get("/me")
}

// This finds each route by itself, so it also covers handlers, and routes that privacy.stet lacks.
test "nobody can tell whether tastes rose or fell last night, not even the mentor" with scenarios {
  set_time_limit(5m)

  // Closing the day is meant to tell.
  two_worlds.run(with_server, except: ["POST /days/:day/close"], worlds => {
    (ann, bo, mentor) = (sign_up("ann"), sign_up("bo"), log_in("mentor"))
    play_figure(bo, 400_000)
    _ = worlds.secretly_either(
      owner: ann,
      outsiders: [bo, mentor, anonymous()],
      () => plant_fashion(ann, 200_000),
      () => plant_fashion(ann, 1_000),
    )

    _ = close_today(mentor)

    // Ann is told the answer, which shows that the two worlds differ. Bo guesses too high in one
    // world and too low in the other, and is then refused.
    (answer, guess) =
      behind_the_scenes(state => (secret_value(state.town, 0), secret_value(state.town, 1)))
    play_figure(ann, answer)
    play_figure(bo, guess)
    expect submit(bo, 32, Proposal { ..proposal(latest_sales(bo)), figure: Usd(guess) }).status()
      == 422
    worlds.also_get([
      "/days/32", "/days/32/valuation", "/days/32/ranking", "/days/31/valuation",
      "/days/31/ranking", "/sales?limit=200", "/market?limit=200",
    ])
  })
}

// The next two tests find each route by themselves. If one of them can't make a request work, send
// that route one here.
fn set_up_customer(name: Str, has_sold: Bool) -> Customer {
  (owner, spare) = (sign_up(name), log_in(name))
  mentor = log_in("mentor")
  play(owner, proposal(latest_sales(owner), [Adjustments { space: name.size }; 3]))
  if has_sold { _ = close_today(mentor) }
  Customer {
    people: [owner],
    staff: [mentor],
    staff_only: ["/days/:day/close", "/mentor/*"],
    leavers: [(spare, spare.new_request("POST", "/logout", ""))],
  }
}

// This fails if one customer can see or change another's data.
test "each route keeps customers apart" with scenarios {
  set_time_limit(5m)

  has_sold = each(false, true)

  // Every member studies the same town.
  access_test.run(with_server, name => set_up_customer(name, has_sold), [
    :shared("GET /days/:day"),
    :shared_input("PUT /days/:day/valuation", "day"),
    :shared_input("GET /days/:day/valuation", "day"),
    :shared("GET /days/:day/ranking"),
    :shared_reply("GET /ranking"),
    :shared_reply("GET /today"),
    :shared_reply("GET /sales"),
    :shared("GET /sales/:id"),
    :shared_reply("GET /market"),
  ])
}

// This sends thousands of generated requests, and fails if one breaks a rule in state.stet, causes
// a panic or gets a 500.
test "no sequence of requests breaks a rule" (seed: request_search.Seed) with scenarios {
  // This set-up leaves the day open, so that the search can repeat and vary its valuation.
  request_search.run(with_server, seed, name => {
    trainee = sign_up(name)
    play(trainee, proposal(latest_sales(trainee)))
    Customer { people: [trainee, log_in("mentor")] }
  })
}

// This was saved by the last build that had no `market`. Ann and Bo valued day 31, which has
// closed, and Ann has valued day 32.
const data_before_market = embed "../test/before-market/"
const anns_saved_token = "s_c7b1bd77cb14f18e9253e76c4ea5c63d"

// Starts the server on that data, a minute after it was saved, so that day 32 is still open.
fn with_data_before_market(scenario: fn(TestClient)) {
  scenarios.run(main, autostart: false, () => {
    for (name, bytes) in data_before_market { scenarios.write_file("data/{name}", bytes) }
    move_clock(Moment.from_seconds(1_799_461_111) - Clock.now())
    restart()

    // A scene can't check a real password's hash, so Ann uses a session that's in the data.
    scenario(as_user("ann").with_header("authorization", "Bearer {anns_saved_token}"))
  })
}

// The replies here are that build's.
test "a closed day from before market adjustments keeps its review and its ranking" with scenarios {
  with_data_before_market(ann => {
    closed = ann.get("/days/31/valuation")
    expect closed.json_at("figure") == "499990.00"
    expect [0, 1, 2].map(i => closed.int_at("comparisons.{i}.adjusted_price"))
      == [510_600, 493_900, 482_600]
    expect [0, 1, 2].all(i => closed.int_at("comparisons.{i}.adjustments.market") == 0)
    expect closed.json_at("review").starts_with(
      `{"sale_price":440300,"underlying_value":438473,"error":59690.00,"poor_adjustments":7142.40,`
        + `"market_drift":49949.50,"buyer_luck":2598.10,"buyer_luck_in_comparisons":4425.10,`
        + `"biases":["overvalues_quiet","undervalues_schools","stale_sales"]`
    )

    expect ann.get("/days/31/ranking").json_at("items")
      == `[{"rank":1,"name":"bo","points":797,"miss":8933.00,"days_played":1},`
        + `{"rank":2,"name":"ann","points":0,"miss":61517.00,"days_played":1}]`
  })
}

test "a review from before market adjustments gains lines that give its totals" with scenarios {
  with_data_before_market(ann => {
    closed = ann.get("/days/31/valuation")
    lines = json.decode_strict<List<Map<Text, Int>>>(closed.json_at("review.comparisons"))
    for i, (sale, number) in [(7, 2), (55, 10), (121, 21)] {
      past = ann.get("/days/{number}")
      luck = past.int_at("sale.price") - past.int_at("underlying_value")
      expect lines[i].keys()
        == ["sale", "fair_market", "poor_adjustments", "market_drift", "buyer_luck"]
      [id, fair_market, poor_adjustments, drift, buyer_luck] =
        lines[i].values() else panic("there are five")
      expect id == sale and drift == -fair_market and buyer_luck == luck
      expect poor_adjustments + drift + luck
        == closed.int_at("comparisons.{i}.adjusted_price") - 438_473
    }

    cents = ["poor_adjustments", "market_drift", "buyer_luck"].map(part => {
      [0, 1, 2].sum(i => [50, 30, 20][i] * closed.int_at("review.comparisons.{i}.{part}"))
    })

    expect lines.size == 3 and cents == [714_240, 4_994_950, 442_510]
  })
}

test "an open day's valuation from before market adjustments can be replaced" with scenarios {
  with_data_before_market(ann => {
    open = ann.get("/days/32/valuation")
    expect open.json_at("figure") == "529810.00" and not open.contains("review")
    expect [0, 1, 2].all(i => open.int_at("comparisons.{i}.adjustments.market") == 0)

    replaced = submit(ann, 32, proposal(latest_sales(ann), market_on_second(7_000)))
    expect replaced.int_at("comparisons.1.adjustments.market") == 7_000
    kill()
    restart()
    expect ann.get("/days/32/valuation").body == replaced.body
  })
}
