// Giving a mentor a new password with MENTOR_RESET.
import server/scenarios { BodyType, TestClient, anonymous, as_user, kill }
import /src/main
import ./helpers {
  add_mentor, log_in, login_status, refused_restart, restart, send_password, sign_up,
  usual_password, with_server,
}

// ## What a reset does

test "a mentor gets a new password from MENTOR_RESET, and not from an ordinary restart"
    with scenarios {
  with_server(() => {
    sessions = [log_in("mentor"), log_in("mentor")]
    others = [("second", add_mentor("second")), ("ann", sign_up("ann"))]
    id = sessions[0].get("/me").text_at("id")

    restart("mentor", "the second password")
    for session in sessions { expect session.get("/me").status() == 200 }
    for (_, session) in others { expect session.get("/me").status() == 200 }
    expect login_status("mentor", "mentor password") == 200
    expect login_status("mentor", "the second password") == 401

    restart("mentor", "the second password", reset: "1")
    expect login_status("mentor", "mentor password") == 401
    for session in sessions {
      expect session.get("/me").status() == 401
      expect session.post("/days/31/close", "").status() == 401
    }

    renewed = send_password("/login", "mentor", "the second password")
    expect renewed.text_at("id") == id and renewed.text_at("role") == "mentor"
    for (name, session) in others {
      expect session.get("/me").status() == 200 and login_status(name) == 200
    }

    kill()
    restart("mentor", "the second password")
    expect as_user("mentor").with_login(renewed).get("/mentor/biases").status() == 200
    expect login_status("mentor", "the second password") == 200
    expect login_status("mentor", "mentor password") == 401
  })
}

test "every start that has MENTOR_RESET ends the mentor's sessions, and no other does"
    with scenarios {
  with_server(() => {
    name = each("mentor", "Mentor")
    restart(name, "mentor password", reset: "1")
    session = log_in("mentor")
    restart(name, "mentor password", reset: "1")
    expect session.get("/me").status() == 401

    later = log_in("mentor")
    restart(name, "mentor password", reset: "0")
    expect later.get("/me").status() == 200
  })
}

test "MENTOR_RESET can be turned on or off by a word" with scenarios {
  with_server(() => {
    for (word, status) in [
      ("false", 200),
      ("no", 200),
      ("off", 200),
      ("true", 401),
      ("yes", 401),
      ("on", 401),
    ] {
      session = log_in("mentor")
      restart(reset: word)
      expect session.get("/me").status() == status
    }
  })
}

test "repeating a request from before a reset opens nothing" with scenarios {
  with_server(() => {
    thief = anonymous().with_header("idempotency-key", "first")
    format = each(BodyType.json, BodyType.form)
    session = as_user("thief")
      .with_login(send_password("/login", "mentor", format: format, sender: thief))
      .with_header("idempotency-key", "second")
    expect session.post("/days/31/close", "").status() == 200

    restart("mentor", "the second password", reset: "1")
    expect send_password("/login", "mentor", format: format, sender: thief).status() == 401
    expect session.post("/days/31/close", "").status() == 401
  })
}

test "whatever fails during a reset, the old token is never answered again" with scenarios {
  with_server(() => {
    (mentor, ann) = (log_in("mentor"), sign_up("ann"))
    answer = simulate(() => {
      restart("mentor", "the second password", reset: "1")
      mentor.get("/me")
    })

    expect answer.end is not :status(200)
    scenarios.power_loss()
    restart()
    expect mentor.get("/me").status() == 401 and login_status("mentor", "mentor password") == 401
    expect login_status("mentor", "the second password") == 200
    expect ann.get("/me").status() == 200
  })
}

test "a mentor who has gone can be removed by README.md's steps" with scenarios {
  with_server(() => {
    (gone, second) = (log_in("mentor"), add_mentor("second"))
    restart("mentor", "the second password", reset: "1")
    as_them = log_in("mentor", "the second password")
    expect as_them.delete("/me").status() == 204

    restart()
    expect gone.get("/me").status() == 401
    for password in ["mentor password", "the second password"] {
      expect login_status("mentor", password) == 401
    }

    expect second.delete("/me").text_at("error") == "last_mentor"
  })
}

// ## Resets that are refused

test "a reset that can't be done says why, and changes no account" with scenarios {
  with_server(() => {
    everyone = [("mentor", log_in("mentor")), ("ann", sign_up("ann"))]
    for (name, password, why) in [
      ("ann", "the second password", "MENTOR_NAME: no mentor has that name"),
      ("nobody", "the second password", "MENTOR_NAME: no mentor has that name"),
      ("", "the second password", "MENTOR_NAME: a reset needs it"),
      ("mentor", "x", "MENTOR_PASSWORD: the password is too short"),
      ("mentor", "", "MENTOR_PASSWORD: a reset needs it"),
    ] {
      expect refused_restart(name, password, reset: "1").contains(why)
      for (member, session) in everyone {
        expect session.get("/me").status() == 200
        expect log_in(member).get("/me").text_at("role")
          == if member == "ann" { "trainee" } else { "mentor" }
      }

      for member in ["mentor", "ann", "nobody"] {
        expect login_status(member, "the second password") == 401
      }
    }
  })
}

test "a MENTOR_RESET that's neither on nor off stops the start" with scenarios {
  with_server(() => {
    session = log_in("mentor")
    expect refused_restart(reset: "maybe").contains("MENTOR_RESET")
    expect session.get("/me").status() == 200
  })
}

test "a trainee who took a former mentor's name isn't reset" with scenarios {
  with_server(() => {
    _ = add_mentor("second")
    expect log_in("mentor").delete("/me").status() == 204
    expect send_password("/join", "mentor", "a password of my own").status() == 201
    expect refused_restart(reset: "1").contains("no mentor has that name")
    expect send_password("/login", "mentor", "a password of my own").text_at("role") == "trainee"
    expect login_status("mentor", "mentor password") == 401
  })
}

test "a reset takes just the passwords that /join takes" with scenarios {
  (password, is_fine) = each(
    ("seven 7", false),
    ("eight 88", true),
    ("iloveyou", false),
    ("Émilienne", false),
    (" e\u{301}MILIENNE ", false),
    ("Émilienne!", true),
    (" with spaces and \u{e9} ", true),
    ("ab".repeat(2_048), true),
    ("ab".repeat(2_048) + "c", false),
  )

  with_server(() => {
    joined = send_password("/join", "Émilienne", password)
    expect joined.status() == if is_fine { 201 } else { 400 }
    if is_fine {
      expect as_user("her").with_login(joined).delete("/me").status() == 204
    }

    restart("Émilienne", "the first password")
    if is_fine {
      restart("Émilienne", password, reset: "1")
    } else {
      expect refused_restart("Émilienne", password, reset: "1").contains("MENTOR_PASSWORD: ")
    }

    expect login_status("Émilienne", if is_fine { password } else { "the first password" }) == 200
  })
}

test "a reset doesn't add the first mentor" with scenarios {
  scenarios.run(main.main, () => {
    scenarios.send_sigterm()
    command = "MENTOR_RESET=1 MENTOR_NAME=mentor MENTOR_PASSWORD='mentor password'"
    expect scenarios.run_command(command).exit_code == 2
    restart(name: "", password: "")
    expect login_status("mentor", "mentor password") == 401
  })
}

// ## Any run of steps, against a plain model

type Person = mentor | second | ann
type Secret = first | other | too_short
type AccountStep = reset(Person, Secret) | restart(Secret) | crash | leave(Person) | join(Person)
type AccountSteps = List<AccountStep> where it.size <= 8

fn password_of(person: Person, secret: Secret) -> Text {
  match secret {
    :first => usual_password(person.name)
    :other => "the other password"
    :too_short => "x"
  }
}

data Account { profile: Text, is_mentor: Bool, secret: Secret = :first, sessions: List<TestClient> }

fn Account.new(session: TestClient, is_mentor: Bool) -> Account {
  Account { profile: session.get("/me").body, is_mentor, sessions: [session] }
}

test "an account opens only to its latest password, and to the tokens given since" (
  steps: AccountSteps,
) with scenarios {
  set_time_limit(2m)
  with_server(() => {
    var accounts = Map<Person, Account>(), ended = List<TestClient>()
    accounts[:mentor] = Account(log_in("mentor"), true)
    accounts[:second] = Account(add_mentor("second"), true)
    accounts[:ann] = Account(sign_up("ann"), false)
    for step in steps {
      match step {
        :reset(person, secret) => {
          if edit accounts.get(person) is some(account)
              and account.is_mentor
              and secret != :too_short {
            restart(person.name, password_of(person, secret), reset: "1")
            account.secret = secret
            ended.append(replace(edit account.sessions, []))
          } else {
            _ = refused_restart(person.name, password_of(person, secret), reset: "1")
          }
        }
        :restart(secret) => restart("mentor", password_of(:mentor, secret))
        :crash => {
          scenarios.power_loss()
          restart()
        }
        :leave(person) => if accounts.get(person)?.sessions.last() is some(session) {
          is_last = accounts.all((other, it) => it.is_mentor == (other == person))
          expect session.delete("/me").status() == if is_last { 409 } else { 204 }
          if not is_last { ended.append(accounts.swap_remove(person)?.sessions else []) }
        }
        :join(person) => if not accounts.has(person) {
          accounts[person] = Account(sign_up(person.name), false)
        }
      }

      for person in Person.all {
        for secret in [Secret.first, :other] {
          reply = send_password("/login", person.name, password_of(person, secret))
          if edit accounts.get(person) is some(account) and account.secret == secret {
            account.sessions.push(as_user(person.name).with_login(reply))
          } else {
            expect reply.status() == 401
          }
        }
      }

      for session in ended { expect session.get("/me").status() == 401 }
      for _, account in accounts {
        for session in account.sessions { expect session.get("/me").body == account.profile }
      }
    }
  })
}
