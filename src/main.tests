// These tests run the real server on a simulated network, disk and clock.
import tasks
import server/access_test { Customer }
import server/request_search
import server/scenarios { TestClient, anonymous, as_user, day, kill, move_clock, start, wait }

fn with_server(scenario: fn()) {
  scenarios.run(main, settings: ["MENTOR_NAME=mentor", "MENTOR_PASSWORD=mentor password"], scenario)
}

fn sign_up(name: Str) -> TestClient {
  as_user(name).with_login(anonymous().post("/join", "name={name}&password={name}+password", :form))
}

fn log_in(name: Str) -> TestClient {
  as_user(name)
    .with_login(anonymous().post("/login", "name={name}&password={name}+password", :form))
}

test "a trainee's place survives a crash" with scenarios {
  with_server(() => {
    ann = sign_up("ann")
    kill()
    start([])
    expect ann.get("/me").text_at("name") == "ann"
    expect anonymous().get("/me").status() == 401
  })
}

test "the town is founded once, and hides the value of today's house" with scenarios {
  with_server(() => {
    ann = sign_up("ann")
    today = ann.get("/today")
    expect today.int_at("day") == 31 and today.text_at("closes_at") == "2027-03-02T00:00:00.000Z"
    expect not today.contains("underlying_value") and not today.contains("price")
    expect ann.get("/days/31").body == today.body
    expect ann.get("/days/30").int_at("underlying_value") > 0
    expect ann.get("/days/32").status() == 404 and ann.get("/days/0").status() == 404

    sales = ann.get("/sales?limit=200").body
    kill()
    start([])
    expect ann.get("/today").body == today.body and ann.get("/sales?limit=200").body == sales
  })
}

test "sales are listed in pages, newest first" with scenarios {
  with_server(() => {
    ann = sign_up("ann")
    first = ann.get("/sales?limit=100")
    expect first.int_at("items.0.id") == 180 and first.int_at("items.0.day") == 30
    second = ann.get("/sales?limit=100&from={first.text_at("next")}")
    expect second.int_at("items.0.id") == 80 and second.int_at("items.size") == 80
    expect second.json_at("next") == "null"
  })
}

test "the house sells at midnight, and the next morning has a new one" with scenarios {
  with_server(() => {
    ann = sign_up("ann")
    house = ann.get("/today").json_at("house")
    wait(14h)
    expect ann.get("/today").int_at("day") == 31
    wait(1h + 1m)
    today = ann.get("/today")
    expect today.int_at("day") == 32 and today.json_at("house") != house
    expect today.text_at("closes_at") == "2027-03-03T00:00:00.000Z"
    expect ann.get("/days/31").json_at("sale.house") == house
  })
}

test "nobody misses a day while the server is down" with scenarios {
  with_server(() => {
    ann = sign_up("ann")
    kill()
    move_clock(day * 7)
    start([])
    wait(1m)
    expect ann.get("/today").int_at("day") == 32
  })
}

test "only the mentor closes a day early" with scenarios {
  with_server(() => {
    (ann, mentor) = (sign_up("ann"), log_in("mentor"))
    expect ann.get("/me").text_at("role") == "trainee"
    expect mentor.get("/me").text_at("role") == "mentor"
    expect ann.post("/days/31/close", "").status() == 403
    expect mentor.post("/days/32/close", "").status() == 404
    expect mentor.post("/days/30/close", "").text_at("error") == "day_closed"
    expect mentor.post("/days/31/close", "").int_at("sale.id") == 181
    expect ann.get("/today").int_at("day") == 32
  })
}

test "when two requests close the same day, only one day passes" with scenarios {
  with_server(() => {
    mentor = log_in("mentor")
    statuses = simulate(only: [], () => {
      tasks.map_index(2, _ => mentor.post("/days/31/close", "").status())
    })

    expect statuses.sorted() == [200, 409] and mentor.get("/today").int_at("day") == 32
  })
}

// The next two tests find each route by themselves. If one of them can't make a request work, send
// that route one here.
fn set_up_customer(name: Str) -> Customer {
  (owner, spare) = (sign_up(name), log_in(name))
  mentor = log_in("mentor")
  _ = mentor.post("/days/{owner.get("/today").int_at("day")}/close", "")
  Customer {
    people: [owner],
    staff: [mentor],
    staff_only: ["/days/:day/close"],
    leavers: [(spare, spare.new_request("POST", "/logout", ""))],
  }
}

// This fails if one customer can see or change another's data.
test "each route keeps customers apart" with scenarios {
  set_time_limit(5m)

  // Every member studies the same town.
  access_test.run(with_server, set_up_customer, [
    :shared("GET /days/:day"),
    :shared_reply("GET /today"),
    :shared_reply("GET /sales"),
  ])
}

// This sends thousands of generated requests, and fails if one breaks a rule in state.stet, causes
// a panic or gets a 500.
test "no sequence of requests breaks a rule" (seed: request_search.Seed) with scenarios {
  request_search.run(with_server, seed, set_up_customer)
}

test "an old session needs the password to delete the account" with scenarios {
  with_server(() => {
    ann = sign_up("ann")
    wait(day)
    expect ann.delete("/me").status() == 403
    expect ann.call("DELETE", "/me", `{"password":"ann password"}`).status() == 204
  })
}
