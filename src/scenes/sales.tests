// The record of sales, and how much the class has leaned on each.
import json
import server/scenarios { TestClient, anonymous, becomes_true, day, kill, wait }
import /src/valuations { Proposal }
import ./helpers {
  close_today, log_in, play, proposal, restart, sales_by_id, sign_up, submit, usage_of, with_server,
}

// ## Listing and looking up

test "sales are listed in pages, newest first" with scenarios {
  with_server(() => {
    ann = sign_up("ann")
    first = ann.get("/sales?limit=100")
    expect first.int_at("items.0.id") == 180 and first.int_at("items.0.day") == 30
    second = ann.get("/sales?limit=100&from={first.text_at("next")}")
    expect second.int_at("items.0.id") == 80 and second.int_at("items.size") == 80
    expect second.json_at("next") == "null"
  })
}

test "every sale can be looked up, and is just as the list gives it" with scenarios {
  with_server(() => {
    ann = sign_up("ann")
    listed = ann.get("/sales?limit=200")
    for i in 0..180 {
      five_fields = listed.json_at("items.{i}").trim_suffix("}")
      expect ann.get("/sales/{180 - i}").body
        == five_fields + `,"times_used":0,"last_used_day":null}`
    }

    expect ann.get("/sales/1").int_at("day") == 1
    expect json.decode<Map<Text, json.RawJson>>(listed.json_at("items.0")).keys()
      == ["id", "day", "house", "price", "sold_at"]
  })
}

test "looking up a sale needs a token, and an id that a sale has" with scenarios {
  with_server(() => {
    ann = sign_up("ann")
    for id in ["0", "-1", "181", "x", "1.5", "9223372036854775807", "9223372036854775808"] {
      expect ann.get("/sales/{id}").status() == 404
    }

    for id in ["180", "181", "x"] { expect anonymous().get("/sales/{id}").status() == 401 }
  })
}

// ## Usage

// The weights are uneven, since a sale's weight mustn't change how it's counted.
fn use_sales(trainee: TestClient, ids: [Int; 3]) {
  play(trainee, proposal(sales_by_id(trainee, ids), weights: [98, 1, 1]))
}

test "a sale's usage follows the class's valuations as they now stand" with scenarios {
  with_server(() => {
    (ann, bo, mentor) = (sign_up("ann"), sign_up("bo"), log_in("mentor"))
    use_sales(ann, [180, 179, 1])
    use_sales(bo, [180, 178, 2])
    _ = close_today(mentor)
    expect usage_of(bo, 180) == "2 and 31"
    for id in [179, 178, 1, 2] { expect usage_of(bo, id) == "1 and 31" }
    for id in [177, 181] { expect usage_of(bo, id) == "0 and null" }
    for id in [180, 179, 178, 177, 181, 1, 2] {
      for other in [ann, mentor] {
        expect other.get("/sales/{id}").body == bo.get("/sales/{id}").body
      }
    }

    // Ann replaces her valuation, and Bo's is refused.
    use_sales(ann, [180, 181, 3])
    use_sales(ann, [179, 181, 4])
    sound = proposal(sales_by_id(bo, [177, 178, 2]), weights: [98, 1, 1])
    refused = submit(bo, 32, Proposal { ..sound, figure: sound.figure + 0.01 })
    expect refused.text_at("error") == "does_not_add_up"
    _ = close_today(mentor)
    expect usage_of(bo, 180) == "2 and 31" and usage_of(bo, 179) == "2 and 32"
    for id in [181, 4] { expect usage_of(bo, id) == "1 and 32" }
    expect usage_of(bo, 178) == "1 and 31"
    for id in [3, 177] { expect usage_of(bo, id) == "0 and null" }

    use_sales(ann, [180, 5, 6])
    _ = close_today(mentor)
    expect usage_of(bo, 180) == "3 and 33"
    kill()
    restart()
    expect usage_of(bo, 180) == "3 and 33"

    expect ann.delete("/me").status() == 204
    expect becomes_true(1m, () => bo.get("/days/31/ranking").int_at("players") == 1)
    for id in [180, 178] { expect usage_of(bo, id) == "1 and 31" }
    for id in [179, 181] { expect usage_of(bo, id) == "0 and null" }
  })
}

test "a valuation counts for nobody until its day has closed" with scenarios {
  with_server(() => {
    (ann, bo, mentor) = (sign_up("ann"), sign_up("bo"), log_in("mentor"))
    use_sales(bo, [180, 178, 2])
    _ = close_today(mentor)
    use_sales(ann, [180, 179, 1])
    for member in [ann, bo, mentor] {
      expect usage_of(member, 180) == "1 and 31" and usage_of(member, 179) == "0 and null"
    }

    wait(day)
    expect usage_of(bo, 180) == "2 and 32" and usage_of(bo, 179) == "1 and 32"
  })
}
