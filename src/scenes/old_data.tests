// test/old_data.stet checks the data that earlier builds saved, and describes each save. This is
// the one check that it can't make, since the clock has to be set back to a day that was open.
import server/scenarios { as_user, kill, move_clock }
import /src/main
import ./helpers { latest_sales, market_on_second, proposal, restart, submit }

const save = embed "../../test/old_data/2-before-market-adjustments/"
const a_minute_after_the_save = Moment.from_seconds(1_799_461_111)

// A scene can't check a real password's hash, so Ann uses a session that's in the data.
const anns_token = "s_c7b1bd77cb14f18e9253e76c4ea5c63d"

test "an open day's valuation from before market adjustments can be replaced" with scenarios {
  scenarios.run(main.main, autostart: false, () => {
    for (name, bytes) in save { scenarios.write_file("data/{name}", bytes) }
    move_clock(a_minute_after_the_save - Clock.now())
    restart()

    ann = as_user("ann").with_header("authorization", "Bearer {anns_token}")
    open = ann.get("/days/32/valuation")
    expect open.json_at("figure") == "529810.00" and not open.contains("review")
    expect [0, 1, 2].all(i => open.int_at("comparisons.{i}.adjustments.market") == 0)

    replaced = submit(ann, 32, proposal(latest_sales(ann), market_on_second(7_000)))
    expect replaced.int_at("comparisons.1.adjustments.market") == 7_000
    kill()
    restart()
    expect ann.get("/days/32/valuation").body == replaced.body
  })
}
