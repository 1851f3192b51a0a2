// A trainee's own valuations, and their reviews.
import json
import tasks
import server/scenarios { day, wait }
import /src/samples { choice }
import /src/valuations { Adjustments, Proposal, Usd, Weight }
import ./helpers {
  adjusting_to, close_today, latest_sales, log_in, market_on_second, pages_of, play, play_figure,
  proposal, sales_by_id, sign_up, submit, usage_of, with_server,
}

// ## Submitting

test "a valuation can be replaced until its day closes" with scenarios {
  with_server(() => {
    (ann, mentor) = (sign_up("ann"), log_in("mentor"))
    expect ann.get("/days/31/valuation").status() == 404
    expect submit(ann, 31, proposal(latest_sales(ann))).status() == 200
    saved = submit(ann, 31, proposal(latest_sales(ann), [Adjustments { space: 500 }; 3]))
    expect saved.int_at("comparisons.0.adjusted_price") == saved.int_at("comparisons.0.price") + 500
    expect ann.get("/days/31/valuation").body == saved.body

    _ = mentor.post("/days/31/close", "")
    expect submit(ann, 31, proposal(latest_sales(ann))).text_at("error") == "day_closed"
    expect submit(ann, 33, proposal(latest_sales(ann))).status() == 404
    expect submit(mentor, 32, proposal(latest_sales(ann))).status() == 403
    expect submit(ann, 32, proposal(latest_sales(ann))).status() == 200

    history = ann.get("/valuations")
    expect history.int_at("items.size") == 2 and history.int_at("items.0.day") == 32
    expect history.json_at("items.1.figure") == saved.json_at("figure")
  })
}

test "a comparison can be sent with no adjustments at all" with scenarios {
  with_server(() => {
    ann = sign_up("ann")
    body = json.encode(proposal(latest_sales(ann)))
      .replace(`,"adjustments":` + json.encode(Adjustments {}), "")
    expect not body.contains("adjustments")
    saved = ann.put("/days/31/valuation", body)
    expect saved.status() == 200
    expect saved.int_at("comparisons.0.adjusted_price") == saved.int_at("comparisons.0.price")
  })
}

test "valuations are listed in pages, newest first, and the mentor's leave out today"
    with scenarios {
  with_server(() => {
    (ann, mentor) = (sign_up("ann"), log_in("mentor"))
    for number in 31..=34 {
      play_figure(ann, 400_000)
      if number < 34 { _ = close_today(mentor) }
    }

    expect pages_of(ann, "/valuations", "day") == [["34", "33"], ["32", "31"]]
    expect pages_of(mentor, "/mentor/trainees/{ann.get("/me").text_at("id")}/valuations", "day")
      == [["33", "32"], ["31"]]
  })
}

// Whatever fails, and in whatever order the requests run, an accepted valuation is kept and a
// refused one isn't.
test "trainees submit while the mentor closes the day" with scenarios {
  with_server(() => {
    (trainees, mentor) = ([sign_up("ann"), sign_up("bo")], log_in("mentor"))
    sent = proposal(latest_sales(mentor))
    replies = simulate(() => tasks.map_index(3, i => {
      if i < 2 { submit(trainees[i], 31, sent) } else { mentor.post("/days/31/close", "") }
    }))

    for i, trainee in trainees {
      status = trainee.get("/days/31/valuation").status()
      if replies[i].end is :status(200) { expect status == 200 }
      if replies[i].end is :status(409) { expect status == 404 }
    }

    // The day has closed with all of its sales, or not at all.
    today = mentor.get("/today").int_at("day")
    if replies[2].end is :status(200) { expect today == 32 }
    expect mentor.get("/sales").int_at("items.0.id") == 6 * (today - 1)

    // Just the valuations that were kept count for their sales, once the day has closed.
    kept = trainees.count(trainee => trainee.get("/days/31/valuation").status() == 200)
    expect usage_of(mentor, 180)
      == if today == 32 and kept > 0 { "{kept} and 31" } else { "0 and null" }
  })
}

// ## Refusals

test "a refusal says what's wrong, and saves nothing" with scenarios {
  with_server(() => {
    ann = sign_up("ann")
    sound = proposal(latest_sales(ann))
    [a, b, c] = sound.comparisons
    off = submit(ann, 31, Proposal { ..sound, figure: sound.figure + 0.01 })
    expect off.status() == 422 and off.text_at("error") == "does_not_add_up"
    expect off.text_at("message") == "The adjusted prices add up to {sound.figure}."

    for (last, code) in [
      (choice(181, 25), "sale_not_completed"),
      (b, "repeated_sale"),
      (choice(c.sale, 26), "wrong_weights"),
    ] {
      expect submit(ann, 31, Proposal { ..sound, comparisons: [a, b, last] }).text_at("error")
        == code
    }

    body = json.encode(sound)
    for malformed in [
      body.replace(",{json.encode(c)}", ""),
      body.replace("{sound.figure}", "{sound.figure}1"),
      body.replace(`"quiet"`, `"garden"`),
    ] {
      expect ann.put("/days/31/valuation", malformed).status() == 400
    }

    expect ann.get("/valuations").int_at("items.size") == 0
  })
}

test "weights or a figure that are out of range leave the saved valuation as it was"
    with scenarios {
  with_server(() => {
    ann = sign_up("ann")
    sales = latest_sales(ann)
    sound = proposal(sales)
    saved = submit(ann, 31, sound)
    expect saved.status() == 200

    // A Proposal can't hold these weights or this figure, so they're put into its JSON.
    body = json.encode(proposal(sales, weights: [20, 30, 50]))
    for (a, b, c) in [(0, 50, 50), (99, 1, 1), (-1, 51, 50)] {
      sent = body
        .replace(`"weight":50`, "\"weight\":{c}")
        .replace(`"weight":30`, "\"weight\":{b}")
        .replace(`"weight":20`, "\"weight\":{a}")
      expect ann.put("/days/31/valuation", sent).status() == 400
    }

    too_heavy = submit(ann, 31, proposal(sales, weights: [98, 1, 2]))
    expect too_heavy.status() == 422 and too_heavy.text_at("error") == "wrong_weights"
    worth_nothing = json.encode(sound).replace("{sound.figure}", "0")
    expect ann.put("/days/31/valuation", worth_nothing).status() == 400
    expect ann.get("/days/31/valuation").body == saved.body
  })
}

test "a comparison has to be worth something once it's adjusted" with scenarios {
  with_server(() => {
    (ann, mentor) = (sign_up("ann"), log_in("mentor"))
    sales = latest_sales(ann)
    first = submit(ann, 31, proposal(sales))
    worthless = proposal(sales, adjusting_to(sales, [400_000, 0, 400_000]))
    refused = submit(ann, 31, worthless)
    expect refused.status() == 422 and refused.text_at("error") == "adjusted_price_too_low"
    expect refused.text_at("message") == "Sale 179's adjusted price has to be above $0."
    expect ann.get("/days/31/valuation").body == first.body

    // Every other refusal comes first.
    a_cent_off = Proposal { ..worthless, figure: worthless.figure + 0.01 }
    expect submit(ann, 31, a_cent_off).text_at("error") == "does_not_add_up"
    expect submit(ann, 30, worthless).text_at("error") == "day_closed"
    expect submit(ann, 32, worthless).status() == 404
    expect submit(mentor, 31, worthless).status() == 403

    accepted = submit(ann, 31, proposal(sales, adjusting_to(sales, [400_000, 1, 400_000])))
    expect accepted.status() == 200 and accepted.int_at("comparisons.1.adjusted_price") == 1
  })
}

test "a market adjustment counts in the adjusted price, and in every refusal" with scenarios {
  with_server(() => {
    ann = sign_up("ann")
    sales = latest_sales(ann)
    price = sales[1].price
    plain = ann.put("/days/31/valuation", json.encode(proposal(sales)).replace(`,"market":0`, ""))
    expect plain.int_at("comparisons.1.adjustments.market") == 0

    lowered = proposal(sales, market_on_second(-4_000))
    uncounted = submit(ann, 31, Proposal { ..lowered, figure: proposal(sales).figure })
    expect uncounted.status() == 422 and uncounted.text_at("error") == "does_not_add_up"
    worthless = submit(ann, 31, proposal(sales, market_on_second(-price)))
    expect worthless.status() == 422 and worthless.text_at("error") == "adjusted_price_too_low"
    largest = json.encode(proposal(sales, market_on_second(10_000_000)))
    for too_large in ["10000001", "-10000001", "0.5"] {
      body = largest.replace(`"market":10000000`, `"market":` + too_large)
      expect ann.put("/days/31/valuation", body).status() == 400
    }

    expect ann.get("/days/31/valuation").body == plain.body

    dollars = each(1 - price, 10_000_000)
    saved = submit(ann, 31, proposal(sales, market_on_second(dollars)))
    expect saved.int_at("comparisons.1.adjustments.market") == dollars
    expect saved.int_at("comparisons.1.adjusted_price") == price + dollars
    for reply in [saved, ann.get("/days/31/valuation"), ann.get("/valuations")] {
      expect not reply.contains("review") and not reply.contains("fair")
    }
  })
}

// ## Reviews

test "once the house has sold, a valuation comes with its review" with scenarios {
  with_server(() => {
    ann = sign_up("ann")
    sent = proposal(latest_sales(ann), [Adjustments { space: 4_000 }; 3])
    expect not submit(ann, 31, sent).contains("review")
    wait(day)

    (sold, reply) = (ann.get("/days/31"), ann.get("/days/31/valuation"))
    price = sold.int_at("sale.price")
    expect reply.int_at("review.sale_price") == price
    expect reply.int_at("review.underlying_value") == sold.int_at("underlying_value")
    [error, adjustments, drift, luck] = [
      "error", "poor_adjustments", "market_drift", "buyer_luck",
    ].map(name => json.decode<Usd>(reply.json_at("review.{name}")))
      else panic("four names give four amounts")

    expect error == sent.figure - Usd(price) and error == adjustments + drift + luck
  })
}

test "a review's luck is what each buyer paid over a value that anyone can look up" with scenarios {
  with_server(() => {
    (ann, mentor) = (sign_up("ann"), log_in("mentor"))
    past = [1, 15, 30].map(number => ann.get("/days/{number}"))
    weights: [Weight; 3] = [20, 30, 50]
    lucky_cents = [0, 1, 2].sum(i => {
      weights[i] * (past[i].int_at("sale.price") - past[i].int_at("underlying_value"))
    })

    play(ann, proposal(sales_by_id(ann, past.map(it => it.int_at("sale.id"))), weights: weights))
    sold = close_today(mentor)
    own_luck = Usd(sold.int_at("underlying_value") - sold.int_at("sale.price"))
    reply = ann.get("/days/31/valuation")
    expect lucky_cents != 0 and own_luck != 0 and reply.json_at("review.market_drift") != "0.00"
    expect reply.json_at("review.buyer_luck_in_comparisons") == "{Usd.units(lucky_cents)}"
    expect reply.json_at("review.buyer_luck") == "{Usd.units(lucky_cents) + own_luck}"
  })
}
