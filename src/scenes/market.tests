// The standard house's value on each closed day, at GET /market.
import json
import server/scenarios { Reply, anonymous }
import /src/routes/market { MarketReply }
import ./helpers { close_today, log_in, sign_up, with_server }

fn market_in(page: Reply) -> List<MarketReply> {
  json.decode_strict<List<MarketReply>>(page.json_at("items"))
}

test "the market lists every closed day in pages, newest first" with scenarios {
  with_server(() => {
    (ann, mentor) = (sign_up("ann"), log_in("mentor"))
    first = ann.get("/market?limit=20")
    second_path = "/market?limit=20&from={first.text_at("next")}"
    second = ann.get(second_path)
    expect market_in(first).map(it => it.day) == List.filled_by(20, i => 30 - i)
    expect market_in(second).map(it => it.day) == List.filled_by(10, i => 10 - i)
    expect second.json_at("next") == "null"
    expect anonymous().get("/market").status() == 401
    expect ann.get("/market?limit={each(0, 201)}").status() == 400

    _ = close_today(mentor)
    after = market_in(mentor.get("/market"))
    expect after[0].day == 31 and after[1..] == market_in(first) + market_in(second)
    expect ann.get(second_path).body == second.body
  })
}
