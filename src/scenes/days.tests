// Each day's house, and how a day closes.
import tasks
import server/scenarios { day, kill, move_clock, wait }
import ./helpers { log_in, restart, sign_up, with_server }

test "the town is founded once, and hides the value of today's house" with scenarios {
  with_server(() => {
    ann = sign_up("ann")
    today = ann.get("/today")
    expect today.int_at("day") == 31 and today.text_at("closes_at") == "2027-03-02T00:00:00.000Z"
    expect not today.contains("underlying_value") and not today.contains("price")
    expect ann.get("/days/31").body == today.body
    expect ann.get("/days/30").int_at("underlying_value") > 0
    expect ann.get("/days/32").status() == 404 and ann.get("/days/0").status() == 404

    sales = ann.get("/sales?limit=200").body
    kill()
    restart()
    expect ann.get("/today").body == today.body and ann.get("/sales?limit=200").body == sales
  })
}

test "the house sells at midnight, and the next morning has a new one" with scenarios {
  with_server(() => {
    ann = sign_up("ann")
    house = ann.get("/today").json_at("house")
    wait(14h)
    expect ann.get("/today").int_at("day") == 31
    wait(1h + 1m)
    today = ann.get("/today")
    expect today.int_at("day") == 32 and today.json_at("house") != house
    expect today.text_at("closes_at") == "2027-03-03T00:00:00.000Z"
    expect ann.get("/days/31").json_at("sale.house") == house
  })
}

test "nobody misses a day while the server is down" with scenarios {
  with_server(() => {
    ann = sign_up("ann")
    kill()
    move_clock(day * 7)
    restart()
    wait(1m)
    expect ann.get("/today").int_at("day") == 32
  })
}

test "only the mentor closes a day early" with scenarios {
  with_server(() => {
    (ann, mentor) = (sign_up("ann"), log_in("mentor"))
    expect ann.get("/me").text_at("role") == "trainee"
    expect mentor.get("/me").text_at("role") == "mentor"
    expect ann.post("/days/31/close", "").status() == 403
    expect mentor.post("/days/32/close", "").status() == 404
    expect mentor.post("/days/30/close", "").text_at("error") == "day_closed"
    expect mentor.post("/days/31/close", "").int_at("sale.id") == 181
    expect ann.get("/today").int_at("day") == 32
  })
}

test "when two requests close the same day, only one day passes" with scenarios {
  with_server(() => {
    mentor = log_in("mentor")
    statuses = simulate(only: [], () => {
      tasks.map_index(2, _ => mentor.post("/days/31/close", "").status())
    })

    expect statuses.sorted() == [200, 409] and mentor.get("/today").int_at("day") == 32
  })
}
