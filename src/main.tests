// These tests run the real server on a simulated network, disk and clock.
import server/access_test { Customer }
import server/request_search
import server/scenarios { TestClient, anonymous, as_user, day, kill, start, wait }

fn with_server(scenario: fn()) { scenarios.run(main, scenario) }

fn sign_up(name: Str) -> TestClient {
  as_user(name).with_login(anonymous().post("/join", "name={name}&password={name}+password", :form))
}

fn log_in(name: Str) -> TestClient {
  as_user(name)
    .with_login(anonymous().post("/login", "name={name}&password={name}+password", :form))
}

test "a trainee's place survives a crash" with scenarios {
  with_server(() => {
    ann = sign_up("ann")
    kill()
    start([])
    expect ann.get("/me").text_at("name") == "ann"
    expect anonymous().get("/me").status() == 401
  })
}

test "the town is founded once, and hides the value of today's house" with scenarios {
  with_server(() => {
    ann = sign_up("ann")
    today = ann.get("/today")
    expect today.int_at("day") == 31 and today.text_at("closes_at") == "2027-03-02T00:00:00.000Z"
    expect not today.contains("underlying_value") and not today.contains("price")
    expect ann.get("/days/31").body == today.body
    expect ann.get("/days/30").int_at("underlying_value") > 0
    expect ann.get("/days/32").status() == 404 and ann.get("/days/0").status() == 404

    sales = ann.get("/sales?limit=200").body
    kill()
    start([])
    expect ann.get("/today").body == today.body and ann.get("/sales?limit=200").body == sales
  })
}

test "sales are listed in pages, newest first" with scenarios {
  with_server(() => {
    ann = sign_up("ann")
    first = ann.get("/sales?limit=100")
    expect first.int_at("items.0.id") == 180 and first.int_at("items.0.day") == 30
    second = ann.get("/sales?limit=100&from={first.text_at("next")}")
    expect second.int_at("items.0.id") == 80 and second.int_at("items.size") == 80
    expect second.json_at("next") == "null"
  })
}

// The next two tests find each route by themselves. If one of them can't make a request work, send
// that route one here.
fn set_up_customer(name: Str) -> Customer {
  (owner, spare) = (sign_up(name), log_in(name))
  Customer { people: [owner], leavers: [(spare, spare.new_request("POST", "/logout", ""))] }
}

// This fails if one customer can see or change another's data.
test "each route keeps customers apart" with scenarios {
  set_time_limit(5m)
  access_test.run(with_server, set_up_customer)
}

// This sends thousands of generated requests, and fails if one breaks a rule in state.stet, causes
// a panic or gets a 500.
test "no sequence of requests breaks a rule" (seed: request_search.Seed) with scenarios {
  request_search.run(with_server, seed, set_up_customer)
}

test "an old session needs the password to delete the account" with scenarios {
  with_server(() => {
    ann = sign_up("ann")
    wait(day)
    expect ann.delete("/me").status() == 403
    expect ann.call("DELETE", "/me", `{"password":"ann password"}`).status() == 204
  })
}
