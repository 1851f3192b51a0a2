// Plays a season on the built server, with real sockets and files. It starts in an empty folder,
// with the program's path in PROGRAM, a free port in PORT, and its address in URL.
import exec
import json { Json }
import unix
import web
import ./built { mentor_name, sign_in, start }

const class_size = 20
const largest_adjustment = 10_000_000
const adjustment_names: List<Text> = ["space", "condition", "quiet", "schools", "market"]

type Usd = Decimal(2)

data Choice { sale: Int, weight: Int, adjustments: Map<Text, Int> }
data Proposal is Json { figure: Usd, comparisons: List<Choice> }

// Values the day's house from the three latest sales, making every adjustment `dollars`.
fn submit(trainee: web.Client, day: Int, dollars: Int) {
  var cents = 0, comparisons = List<Choice>()
  sales = trainee.get("/sales?limit=3").json()
  for i, weight in [98, 1, 1] {
    sale = sales.at("items").item(i)
    cents += weight * (sale.at("price").int() + adjustment_names.size * dollars)
    adjustments = Map.of(adjustment_names, name => (name, dollars))
    comparisons.push(Choice { sale: sale.at("id").int(), weight, adjustments })
  }

  body = json.encode(Proposal { figure: Usd.units(cents), comparisons })
  _ = trainee.request("/days/{day}/valuation", web.Request { method: "PUT", body: :json(body) })
}

fn main() {
  var server = start()
  mentor = sign_in("/login", mentor_name)
  var trainees = List<web.Client>()
  for i in 0..class_size { trainees.push(sign_in("/join", "trainee{i}")) }

  // The first trainee makes the largest adjustments that are allowed.
  for _ in 0..30 {
    day = mentor.get("/today").json().at("day").int()
    for i, trainee in trainees {
      submit(trainee, day, if i == 0 { largest_adjustment } else { 100 * i })
    }

    _ = mentor.post("/days/{day}/close", :empty)
  }

  ranking = trainees[0].get("/ranking?limit=200")
  you = ranking.json()
  if you.at("you").at("rank").int() != class_size { panic("the wildest trainee isn't last") }
  if you.at("you").at("days_played").int() != 30 { panic("a valuation is missing") }
  if not mentor.get("/mentor/trainees?limit=200")
      .text()
      .contains(`{"bias":"adjusts_high","times":10}`) {
    panic("the mentor isn't shown the wildest trainee's bias")
  }

  // Each day's last sale was used by the whole class on the next day, and never again.
  usage = mentor.get("/sales/354").json()
  if usage.at("times_used").int() != class_size or usage.at("last_used_day").int() != 60 {
    panic("a sale's usage is wrong")
  }

  // The season is really on the disk.
  reviews = trainees[0].get("/valuations?limit=200")
  _ = exec.stop(server, :kill, 0s)
  server = start()
  if trainees[0].get("/ranking?limit=200").body != ranking.body { panic("the ranking has changed") }
  if trainees[0].get("/valuations?limit=200").body != reviews.body { panic("a review has changed") }

  // On Windows, :term is a kill.
  stopped = exec.stop(server, :term, 10s)
  if stopped is not :exited(0) and Process.system() is not :windows {
    panic("the server didn't stop cleanly")
  }
}
