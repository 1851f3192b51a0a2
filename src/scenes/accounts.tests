// Joining, logging in and leaving, and how a class gets its mentors and keeps one.
import json
import tasks
import server/scenarios { BodyType, Reply, anonymous, as_user, becomes_true, day, kill, wait }
import ./helpers {
  add_mentor, close_today, latest_sales, log_in, login_status, play_figure, proposal, restart,
  send_password, sign_up, submit, usage_of, with_server,
}

// ## Any member

test "a trainee's place survives a crash" with scenarios {
  with_server(() => {
    ann = sign_up("ann")
    kill()
    restart()
    expect ann.get("/me").text_at("name") == "ann"
    expect anonymous().get("/me").status() == 401
  })
}

test "logging in sends what joining does, with the role as a word" with scenarios {
  with_server(() => {
    format = each(BodyType.json, BodyType.form)
    joined = send_password("/join", "ann", format: format)
    (name, role) = each(("ann", "trainee"), ("mentor", "mentor"))
    logged_in = send_password("/login", name, format: format)
    expect logged_in.status() == 200 and logged_in.json_at("role") == json.quote(role)

    profile = as_user(name).with_login(logged_in).get("/me")
    expect profile.text_at("name") == name and profile.text_at("role") == role
    replies: List<Reply> = if name == "ann" { [logged_in, joined] } else { [logged_in] }
    for reply in replies {
      var fields = json.decode<Map<Text, Text>>(reply.body)
      expect fields.swap_remove("token") is not none
      expect fields.size == 3 and fields == json.decode<Map<Text, Text>>(profile.body)
    }

    refused = send_password("/login", name, "wrong password", format)
    expect refused.status() == 401 and refused.text_at("error") == "bad_password"
  })
}

test "logging out ends that session and no other, and /healthz needs none" with scenarios {
  with_server(() => {
    (leaving, staying) = (sign_up("ann"), log_in("ann"))
    saved = submit(leaving, 31, proposal(latest_sales(leaving)))
    expect saved.status() == 200
    expect leaving.post("/logout", "").status() == 204
    expect leaving.get("/me").status() == 401
    expect staying.get("/days/31/valuation").body == saved.body
    expect anonymous().get("/healthz").status() == 200
  })
}

test "an old session needs the password to delete the account" with scenarios {
  with_server(() => {
    ann = sign_up("ann")
    wait(day)
    expect ann.delete("/me").status() == 403
    expect ann.call("DELETE", "/me", `{"password":"ann password"}`).status() == 204
  })
}

test "whoever takes a leaver's name gets nothing of theirs" with scenarios {
  with_server(() => {
    (ann, mentor) = (sign_up("ann"), log_in("mentor"))
    old_id = ann.get("/me").text_at("id")
    play_figure(ann, 400_000)
    _ = close_today(mentor)
    expect usage_of(mentor, 180) == "1 and 31"
    expect ann.delete("/me").status() == 204
    expect becomes_true(1m, () => usage_of(mentor, 180) == "0 and null")

    newcomer = sign_up("ann")
    expect newcomer.get("/me").text_at("id") != old_id
    expect newcomer.get("/valuations").int_at("items.size") == 0
    expect newcomer.get("/ranking").int_at("players") == 0
    expect mentor.get("/mentor/trainees/{old_id}/valuations").status() == 404
  })
}

// ## Adding a mentor

test "a trainee isn't made a mentor by having the name in the settings" with scenarios {
  with_server(() => {
    ann = sign_up("ann")
    name = each("ann", "Ann")
    restart(name, "another password")
    expect login_status(name, "another password") == 401
    for session in [ann, log_in("ann")] {
      expect session.get("/me").text_at("role") == "trainee"
      expect session.post("/days/31/close", "").status() == 403
    }

    expect log_in("mentor").get("/mentor/biases").int_at("trainees") == 1
  })
}

test "nobody can join under the mentor's name" with scenarios {
  with_server(() => {
    name = each("mentor", "Mentor")
    format = each(BodyType.json, BodyType.form)
    expect send_password("/join", name, "another password", format).status() == 409
    expect login_status(name, "another password") == 401
    expect log_in("mentor").get("/mentor/biases").int_at("trainees") == 0
  })
}

test "the settings add a mentor only once" with scenarios {
  with_server(() => {
    id = log_in("mentor").get("/me").text_at("id")
    restart("mentor", "another password")
    expect login_status("mentor", "another password") == 401
    expect log_in("mentor").get("/me").text_at("id") == id

    // A new name adds a second mentor, and the first one stays gone after leaving.
    restart("deputy")
    expect log_in("deputy").get("/me").text_at("role") == "mentor"
    expect log_in("mentor").delete("/me").status() == 204
    restart("mentor")
    expect login_status("mentor", "mentor password") == 401
  })
}

// ## Keeping a mentor

test "the last mentor can't leave, but can hand the class over" with scenarios {
  with_server(() => {
    (ann, mentor) = (sign_up("ann"), log_in("mentor"))
    refused = mentor.delete("/me")
    expect refused.status() == 409 and refused.text_at("error") == "last_mentor"
    expect close_today(mentor).status() == 200

    deputy = add_mentor("deputy")
    expect mentor.delete("/me").status() == 204
    expect mentor.get("/me").status() == 401
    expect deputy.delete("/me").text_at("error") == "last_mentor"
    expect ann.delete("/me").status() == 204
  })
}

test "a mentor's old session needs the password before it's told anything" with scenarios {
  with_server(() => {
    mentor = log_in("mentor")
    wait(11m)
    expect mentor.delete("/me").status() == 403
    expect mentor.call("DELETE", "/me", `{"password":"wrong password"}`).status() == 403
    expect mentor.call("DELETE", "/me", `{"password":"mentor password"}`).status() == 409
  })
}

test "when everyone leaves at once, just one mentor is kept" with scenarios {
  with_server(() => {
    var mentors = List.filled(1, log_in("mentor"))
    for i in 1..each(1, 2, 3) { mentors.push(add_mentor("deputy{i}")) }
    everyone = mentors + [sign_up("ann")]
    statuses = simulate(
      only: [],
      () => tasks.map_index(everyone.size, i => everyone[i].delete("/me").status()),
    )

    expect statuses.last() == 204
    expect statuses.sorted() == List.filled(mentors.size, 204) + [409]
    for i, mentor in mentors {
      expect mentor.get("/mentor/biases").status() == if statuses[i] == 409 { 200 } else { 401 }
    }
  })
}

test "whatever fails as two mentors leave, one is kept" with scenarios {
  with_server(() => {
    mentors = [log_in("mentor"), add_mentor("deputy")]
    _ = simulate(() => tasks.map_index(2, i => mentors[i].delete("/me")))
    expect mentors.any(mentor => mentor.get("/mentor/biases").status() == 200)
  })
}
