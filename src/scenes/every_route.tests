// These two tests find each route by themselves, so they also cover one that's added later.
import server/access_test { Customer }
import server/request_search
import server/scenarios
import /src/valuations { Adjustments }
import ./helpers { close_today, latest_sales, log_in, play, proposal, sign_up, with_server }

// If the next test can't make a request work, send that route one here.
fn set_up_customer(name: Str, has_sold: Bool) -> Customer {
  (owner, spare) = (sign_up(name), log_in(name))
  mentor = log_in("mentor")
  play(owner, proposal(latest_sales(owner), [Adjustments { space: name.size }; 3]))
  if has_sold { _ = close_today(mentor) }
  Customer {
    people: [owner],
    staff: [mentor],
    staff_only: ["/days/:day/close", "/mentor/*"],
    leavers: [(spare, spare.new_request("POST", "/logout", ""))],
  }
}

// This fails if one customer can see or change another's data.
test "each route keeps customers apart" with scenarios {
  set_time_limit(5m)

  has_sold = each(false, true)

  // Every member studies the same town.
  access_test.run(with_server, name => set_up_customer(name, has_sold), [
    :shared("GET /days/:day"),
    :shared_input("PUT /days/:day/valuation", "day"),
    :shared_input("GET /days/:day/valuation", "day"),
    :shared("GET /days/:day/ranking"),
    :shared_reply("GET /ranking"),
    :shared_reply("GET /today"),
    :shared_reply("GET /sales"),
    :shared("GET /sales/:id"),
    :shared_reply("GET /market"),
  ])
}

// This sends thousands of generated requests, and fails if one breaks a rule in state.stet, causes
// a panic or gets a 500.
test "no sequence of requests breaks a rule" (seed: request_search.Seed) with scenarios {
  // This set-up leaves the day open, so that the search can repeat and vary its valuation.
  request_search.run(with_server, seed, name => {
    trainee = sign_up(name)
    play(trainee, proposal(latest_sales(trainee)))
    Customer { people: [trainee, log_in("mentor")] }
  })
}
