// These tests run the real server on a simulated network, disk and clock.
import json
import server/scenarios { TestClient, as_user, kill, move_clock }
import ./scenes/helpers { latest_sales, market_on_second, proposal, restart, submit }

// This was saved by the last build that had no `market`. Ann and Bo valued day 31, which has
// closed, and Ann has valued day 32.
const data_before_market = embed "../test/before-market/"
const anns_saved_token = "s_c7b1bd77cb14f18e9253e76c4ea5c63d"

// Starts the server on that data, a minute after it was saved, so that day 32 is still open.
fn with_data_before_market(scenario: fn(TestClient)) {
  scenarios.run(main, autostart: false, () => {
    for (name, bytes) in data_before_market { scenarios.write_file("data/{name}", bytes) }
    move_clock(Moment.from_seconds(1_799_461_111) - Clock.now())
    restart()

    // A scene can't check a real password's hash, so Ann uses a session that's in the data.
    scenario(as_user("ann").with_header("authorization", "Bearer {anns_saved_token}"))
  })
}

// The replies here are that build's.
test "a closed day from before market adjustments keeps its review and its ranking" with scenarios {
  with_data_before_market(ann => {
    closed = ann.get("/days/31/valuation")
    expect closed.json_at("figure") == "499990.00"
    expect [0, 1, 2].map(i => closed.int_at("comparisons.{i}.adjusted_price"))
      == [510_600, 493_900, 482_600]
    expect [0, 1, 2].all(i => closed.int_at("comparisons.{i}.adjustments.market") == 0)
    expect closed.json_at("review").starts_with(
      `{"sale_price":440300,"underlying_value":438473,"error":59690.00,"poor_adjustments":7142.40,`
        + `"market_drift":49949.50,"buyer_luck":2598.10,"buyer_luck_in_comparisons":4425.10,`
        + `"biases":["overvalues_quiet","undervalues_schools","stale_sales"]`
    )

    expect ann.get("/days/31/ranking").json_at("items")
      == `[{"rank":1,"name":"bo","points":797,"miss":8933.00,"days_played":1},`
        + `{"rank":2,"name":"ann","points":0,"miss":61517.00,"days_played":1}]`
  })
}

test "a review from before market adjustments gains lines that give its totals" with scenarios {
  with_data_before_market(ann => {
    closed = ann.get("/days/31/valuation")
    lines = json.decode_strict<List<Map<Text, Int>>>(closed.json_at("review.comparisons"))
    for i, (sale, number) in [(7, 2), (55, 10), (121, 21)] {
      past = ann.get("/days/{number}")
      luck = past.int_at("sale.price") - past.int_at("underlying_value")
      expect lines[i].keys()
        == ["sale", "fair_market", "poor_adjustments", "market_drift", "buyer_luck"]
      [id, fair_market, poor_adjustments, drift, buyer_luck] =
        lines[i].values() else panic("there are five")
      expect id == sale and drift == -fair_market and buyer_luck == luck
      expect poor_adjustments + drift + luck
        == closed.int_at("comparisons.{i}.adjusted_price") - 438_473
    }

    cents = ["poor_adjustments", "market_drift", "buyer_luck"].map(part => {
      [0, 1, 2].sum(i => [50, 30, 20][i] * closed.int_at("review.comparisons.{i}.{part}"))
    })

    expect lines.size == 3 and cents == [714_240, 4_994_950, 442_510]
  })
}

test "an open day's valuation from before market adjustments can be replaced" with scenarios {
  with_data_before_market(ann => {
    open = ann.get("/days/32/valuation")
    expect open.json_at("figure") == "529810.00" and not open.contains("review")
    expect [0, 1, 2].all(i => open.int_at("comparisons.{i}.adjustments.market") == 0)

    replaced = submit(ann, 32, proposal(latest_sales(ann), market_on_second(7_000)))
    expect replaced.int_at("comparisons.1.adjustments.market") == 7_000
    kill()
    restart()
    expect ann.get("/days/32/valuation").body == replaced.body
  })
}
