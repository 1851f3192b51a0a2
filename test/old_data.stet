// Opens data that earlier builds saved, with the built server, and checks its replies.
//
// Each folder in old_data/ is one build's data folder, byte for byte. They're numbered from the
// oldest, and named for the change that came next. Before you change what's saved or how it's read,
// play a few days on the last build, copy its data there under the next number, and add a function
// of the same name here.
//
// This runs on the real clock, so it can only ask about days that had closed. The one save that has
// a valuation for an open day is also opened by src/scenes/old_data.tests, which sets the clock.
import exec
import io
import web
import ./built { mentor_name, sign_in, start }

const saves = embed "old_data/"

fn main() {
  with_save("1-before-prices-above-zero", before_prices_above_zero)
  with_save("2-before-market-adjustments", before_market_adjustments)
  with_save("3-before-sale-usage", before_sale_usage)
  with_save("4-before-five-reviews-recur", before_five_reviews_recur)
}

// Runs the server on a copy of that folder.
fn with_save<E>(folder: Str, check_replies: fn() fails E) {
  io.make_folders("data")
  for (path, bytes) in saves {
    if path.strip_prefix("{folder}/") is some(name) { io.save("data/{name}", bytes) }
  }

  server = start()
  check_replies()
  _ = exec.stop(server, :term, 10s)
  io.remove_tree("data")
}

fn expect_reply(member: web.Client, path: Url, parts: [Str]) {
  reply = member.get(path).text()
  for part in parts {
    if not reply.contains(part) { panic("expected {part} in {reply}") }
  }
}

// Commit 7e8a479 saved this. It accepted any adjusted price, and had no `inconsistent_FEATURE`. The
// replies are that build's, but for that one bias.
//
// Ann and Bo valued day 31. Ann adjusted a sale to below $0, and her mistakes about schools cancel.
fn before_prices_above_zero() {
  ann = sign_in("/login", "ann")
  expect_reply(ann, "/days/31/valuation", [
    `"figure":490092.00,`,
    `"adjusted_price":-539600,`,
    `"sale_price":502500,"underlying_value":498446,"error":-12408.00,"poor_adjustments":-2613.97,`,
    `"market_drift":-9172.93,"buyer_luck":-621.10,"buyer_luck_in_comparisons":3432.90,`,
    `"biases":["undervalues_space","overvalues_quiet","inconsistent_schools"]`,
  ])

  expect_reply(ann, "/days/31/ranking", [
    `{"rank":1,"name":"ann","points":833,"miss":8354.00,"days_played":1}`,
    `{"rank":2,"name":"bo","points":344,"miss":32729.00,"days_played":1}`,
  ])
}

// Commit 88e56b9 saved this. The replies are that build's, but for `market` and a review's lines,
// which it didn't have.
//
// Ann and Bo valued day 31, and Ann had valued day 32, which was still open.
fn before_market_adjustments() {
  ann = sign_in("/login", "ann", "ann password")
  expect_reply(ann, "/days/31/valuation", [
    `"figure":499990.00,`,
    `"market":0},"adjusted_price":510600,"weight":50},{"sale":55,`,
    `"market":0},"adjusted_price":493900,"weight":30},{"sale":121,`,
    `"market":0},"adjusted_price":482600,"weight":20}]`,
    `{"sale_price":440300,"underlying_value":438473,"error":59690.00,"poor_adjustments":7142.40,`
      + `"market_drift":49949.50,"buyer_luck":2598.10,"buyer_luck_in_comparisons":4425.10,`
      + `"biases":["overvalues_quiet","undervalues_schools","stale_sales"],"comparisons":[`
      // Each line adds up to its adjusted price less the value. By weight, they give those totals.
      + `{"sale":7,"fair_market":-63332,"poor_adjustments":8212,"market_drift":63332,`
      + `"buyer_luck":583},`
      + `{"sale":55,"fair_market":-43015,"poor_adjustments":4824,"market_drift":43015,`
      + `"buyer_luck":7588},`
      + `{"sale":121,"fair_market":-26895,"poor_adjustments":7946,"market_drift":26895,`
      + `"buyer_luck":9286}]}`,
  ])

  // Each line's luck is its sale's price less that day's value.
  expect_reply(ann, "/days/2", [`"id":7,`, `"price":556000,`, `"underlying_value":555417}`])
  expect_reply(ann, "/days/10", [`"id":55,`, `"price":543700,`, `"underlying_value":536112}`])
  expect_reply(ann, "/days/21", [`"id":121,`, `"price":549800,`, `"underlying_value":540514}`])

  expect_reply(ann, "/days/31/ranking", [
    `"items":[{"rank":1,"name":"bo","points":797,"miss":8933.00,"days_played":1},`
      + `{"rank":2,"name":"ann","points":0,"miss":61517.00,"days_played":1}]`,
  ])
}

// Commit c7aafa6 saved this. It had no index of the sales that valuations use.
//
// On day 31, Ann used sales 180, 179 and 1, and Bo used 180, 178 and 2.
fn before_sale_usage() {
  for name in ["ann", "bo", mentor_name] {
    member = sign_in("/login", name)
    expect_reply(member, "/sales/180", [`,"times_used":2,"last_used_day":31}`])
    for id in [179, 178, 1, 2] {
      expect_reply(member, "/sales/{id}", [`,"times_used":1,"last_used_day":31}`])
    }

    for id in [177, 181] {
      expect_reply(member, "/sales/{id}", [`,"times_used":0,"last_used_day":null}`])
    }
  }
}

// Commit bea08e6 saved this. Opposite mistakes on different days still hid each other from the
// mentor. The replies are that build's, but for `inconsistent_schools`.
//
// Ann overvalued and undervalued schools by turns for ten days. Bo overvalued them for six, and
// then undervalued them for four.
fn before_five_reviews_recur() {
  mentor = sign_in("/login", mentor_name)
  recurring = `"reviewed":10,"recurring":[{"bias":"inconsistent_schools","times":10},`
    + `{"bias":"undervalues_condition","times":10},{"bias":"undervalues_quiet","times":10},`
    + `{"bias":"undervalues_space","times":9},{"bias":"eccentric_sales","times":3}]`
  expect_reply(mentor, "/mentor/trainees", [`"ann",` + recurring, `"bo",` + recurring])
  expect_reply(mentor, "/mentor/biases", [`{"bias":"inconsistent_schools","trainees":2}`])
}
