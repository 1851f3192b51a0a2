// What the scenes in this folder share. A scene runs the real server on a simulated network, disk
// and clock.
import json
import server/scenarios { BodyType, Reply, TestClient, anonymous, as_user }
import /src/main
import /src/routes/sales { SaleReply }
import /src/samples { adding_up, choice }
import /src/valuations { Adjustments, Proposal, Weight }

// ## Starting the server

// Runs a scene on a new town, whose mentor is called "mentor".
pub fn with_server(scene: fn()) {
  scenarios.run(
    main.main,
    settings: ["MENTOR_NAME=mentor", "MENTOR_PASSWORD={usual_password("mentor")}"],
    scene,
  )
}

// Stops the server if it's running, and starts it with these values of MENTOR_NAME, MENTOR_PASSWORD
// and MENTOR_RESET. All three are always given, since `scenarios.start` keeps any that's left out.
pub fn restart(name: Str = "mentor", password: Str? = none, reset: Str = "") {
  scenarios.start(mentor_settings(name, password, reset).map(((key, value)) => "{key}={value}"))
}

// Like `restart`, but the server has to refuse. Returns why it did, after an ordinary start.
pub fn refused_restart(name: Str = "mentor", password: Str? = none, reset: Str = "") -> Text {
  scenarios.send_sigterm()
  words = mentor_settings(name, password, reset).map(((key, value)) => "{key}='{value}'")
  server = scenarios.start_command(words.join(" "))
  expect server.wait_for_exit(1m) == 2 and server.stdout() == ""
  restart()
  server.stderr()
}

fn mentor_settings(name: Str, password: Str?, reset: Str) -> List<(Text, Text)> {
  [
    ("MENTOR_NAME", name),
    ("MENTOR_PASSWORD", password else usual_password(name)),
    ("MENTOR_RESET", reset),
  ]
}

// ## Signing in

// This is a member's password wherever a scene doesn't give another.
pub fn usual_password(name: Str) -> Text { "{name} password" }

// `path` is /join or /login.
pub fn send_password(
  path: Str,
  name: Str,
  password: Str? = none,
  format: BodyType = :json,
  sender: TestClient = anonymous(),
) -> Reply {
  sent = password else usual_password(name)
  body = if format is :form {
    "name={name.percent_encode()}&password={sent.percent_encode()}"
  } else {
    json.object().put("name", name).put("password", sent).finish()
  }

  sender.post(path, body, format)
}

pub fn sign_up(name: Str) -> TestClient { as_user(name).with_login(send_password("/join", name)) }

pub fn log_in(name: Str, password: Str? = none) -> TestClient {
  as_user(name).with_login(send_password("/login", name, password))
}

pub fn login_status(name: Str, password: Str? = none) -> Int {
  send_password("/login", name, password).status()
}

pub fn add_mentor(name: Str) -> TestClient {
  restart(name)
  log_in(name)
}

// ## Playing

// The newest comes first.
pub fn latest_sales(client: TestClient, count: Int = 3) -> List<SaleReply> {
  items = client.get("/sales?limit={count}").json_at("items")
  json.try_decode<List<SaleReply>>(items) else panic("/sales lists sales")
}

pub fn sales_by_id(client: TestClient, ids: [Int]) -> List<SaleReply> {
  ids.map(id => json.decode<SaleReply>(client.get("/sales/{id}").body))
}

// A proposal that rests on the first three of these sales, and adds up.
pub fn proposal(
  sales: [SaleReply],
  adjustments: [Adjustments] = [Adjustments {}; 3],
  weights: [Weight; 3] = [50, 25, 25],
) -> Proposal {
  choices = [0, 1, 2].map(i => choice(sales[i].id, weights[i], adjustments[i]))
  adding_up([choices[0], choices[1], choices[2]], sales.map(it => it.price))
}

// Adjustments for space that take the first three sales to these prices.
pub fn adjusting_to(sales: [SaleReply], prices: [Int; 3]) -> List<Adjustments> {
  [0, 1, 2].map(i => Adjustments { space: prices[i] - sales[i].price })
}

pub fn market_on_second(dollars: Int) -> [Adjustments; 3] {
  [Adjustments {}, Adjustments { market: dollars }, Adjustments {}]
}

pub fn submit(client: TestClient, day: Int, sent: Proposal) -> Reply {
  client.put("/days/{day}/valuation", json.encode(sent))
}

// Submits a valuation for today, which has to be accepted.
pub fn play(trainee: TestClient, sent: Proposal) {
  expect submit(trainee, trainee.get("/today").int_at("day"), sent).status() == 200
}

// Plays a valuation whose figure is exactly this many dollars.
pub fn play_figure(trainee: TestClient, dollars: Int) {
  sales = latest_sales(trainee)
  play(trainee, proposal(sales, adjusting_to(sales, [dollars; 3])))
}

pub fn close_today(mentor: TestClient) -> Reply {
  mentor.post("/days/{mentor.get("/today").int_at("day")}/close", "")
}

// ## Reading replies

// That field of each item in a list, as JSON, for each page of two in turn.
pub fn pages_of(client: TestClient, path: Str, field: Str) -> List<List<Text>> {
  var pages = List<List<Text>>(), page = client.get("{path}?limit=2")
  loop {
    pages.push(List.filled_by(page.int_at("items.size"), i => page.json_at("items.{i}.{field}")))
    if page.json_at("next") == "null" { return pages }
    page = client.get("{path}?limit=2&from={page.text_at("next")}")
  }
}

// A sale's `times_used` and `last_used_day`, as in "2 and 31".
pub fn usage_of(client: TestClient, id: Int) -> Text {
  reply = client.get("/sales/{id}")
  "{reply.int_at("times_used")} and {reply.json_at("last_used_day")}"
}
