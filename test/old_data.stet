// Opens old-data/ with the built server. It was saved by a build that accepted any adjusted price
// and had no `inconsistent_FEATURE`, and the replies here are that build's, but for that one bias.
//
// Ann and Bo valued day 31, which has closed. Ann adjusted a sale to below $0, and her mistakes
// about schools cancel out.
import exec
import io
import ./built { sign_in, start }

const saved_files = embed "old-data/"

fn check(what: Str, reply: Str, parts: [Str]) {
  for part in parts {
    if not reply.contains(part) { panic("{what} has changed: {reply}") }
  }
}

fn main() {
  io.make_folders("data")
  for (name, bytes) in saved_files { io.save("data/{name}", bytes) }

  server = start()
  ann = sign_in("/login", "ann")
  check("the review", ann.get("/days/31/valuation").text(), [
    `"figure":490092.00,`,
    `"adjusted_price":-539600,`,
    `"sale_price":502500,"underlying_value":498446,"error":-12408.00,"poor_adjustments":-2613.97,`,
    `"market_drift":-9172.93,"buyer_luck":-621.10,"buyer_luck_in_comparisons":3432.90,`,
    `"biases":["undervalues_space","overvalues_quiet","inconsistent_schools"]`,
  ])

  check("the ranking", ann.get("/days/31/ranking").text(), [
    `{"rank":1,"name":"ann","points":833,"miss":8354.00,"days_played":1}`,
    `{"rank":2,"name":"bo","points":344,"miss":32729.00,"days_played":1}`,
  ])

  _ = exec.stop(server, :term, 10s)
}
