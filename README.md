# The Appraiser's Street

A daily valuation game, served as a JSON API. Each morning, one house in an invented town needs a
value. Trainees pick three past sales, adjust each price for space, condition, quiet and schools,
and weight the three to reach a figure. At midnight UTC the house sells, along with five others.
Each trainee's error is then split into poor adjustments, market drift and buyer luck, and the
mentor sees which biases keep returning. Meanwhile, the town's hidden tastes slowly change.

## Running it

    stet build
    MENTOR_NAME=mentor MENTOR_PASSWORD='choose a long one' tmp/main

It listens on http://127.0.0.1:8080 (`HOST`, `PORT`) and saves in data/ (`DATA`). A new town has
thirty days of sales behind it, so play starts on day 31.

## Playing a day

Join, and use the token in the reply to see today's house and the record of sales. Space is in
square meters, and the other three features are graded from 1 to 5, where 5 is best.

    curl 127.0.0.1:8080/join --json '{"name": "ann", "password": "a long password"}'
    curl 127.0.0.1:8080/today -H "Authorization: Bearer $TOKEN"
    curl 127.0.0.1:8080/sales -H "Authorization: Bearer $TOKEN"

Choose three sales. Add dollars to a price where today's house is better, and take them off where
it's worse. The weights are whole percents that come to 100, and `FIGURE` has to be the weighted sum
of the adjusted prices, to the cent. If it isn't, the refusal gives the sum.

    curl -X PUT 127.0.0.1:8080/days/31/valuation -H "Authorization: Bearer $TOKEN" --json '{
      "figure": '$FIGURE',
      "comparisons": [
        {"sale": 180, "weight": 50, "adjustments": {"space": 18000, "quiet": -9000}},
        {"sale": 177, "weight": 30, "adjustments": {"condition": 15000}},
        {"sale": 171, "weight": 20, "adjustments": {"space": -6000, "schools": 12000}}
      ]}'

Wait for midnight, or have the mentor close the day. The valuation then has a `review`.

    curl 127.0.0.1:8080/login --json '{"name": "mentor", "password": "choose a long one"}'
    curl -X POST 127.0.0.1:8080/days/31/close -H "Authorization: Bearer $MENTOR_TOKEN"
    curl 127.0.0.1:8080/days/31/valuation -H "Authorization: Bearer $TOKEN"

A review's `error` is the figure less the sale price. These three add up to it, and each is positive
if it pushed the figure above the price:

| Part | What it measures |
|-|-|
| `poor_adjustments` | How far the adjustments were from what the differences were worth that day |
| `market_drift` | How far the comparisons' own values had moved since they sold |
| `buyer_luck` | How far all four buyers strayed from underlying values. `buyer_luck_in_comparisons` is the three earlier buyers' share |

A day's ranking goes by distance from the house's underlying value. A figure earns 1,000 points,
less one for each 0.01% that it missed by, down to 0.

| Route | For |
|-|-|
| `POST /join`, `POST /login`, `POST /logout`, `GET /me`, `DELETE /me` | Accounts. Every route below needs one |
| `GET /today`, `GET /days/:day` | A day's house, and once it has sold, its price and underlying value |
| `GET /sales` | Completed sales, newest first |
| `PUT /days/:day/valuation` | Submit or replace today's valuation |
| `GET /days/:day/valuation`, `GET /valuations` | Your own valuations and reviews |
| `GET /days/:day/ranking`, `GET /ranking` | One day's ranking, and points over the last thirty |
| `POST /days/:day/close` | Mentor: sell today's house now, and open the next day |
| `GET /mentor/biases`, `GET /mentor/trainees` | Mentor: recurring biases, for the class and for each trainee |
| `GET /mentor/trainees/:id/valuations` | Mentor: a trainee's reviews |

A list takes `limit`, up to 200, and `from`, which is the previous page's `next`. A ranking takes
`limit` and `skip`.

## What's proved, and what's tested

Proved:
- Every saved valuation rests on three different sales that were completed before it was submitted,
  at their real prices, and its adjusted prices add up exactly to its figure. The check of a
  valuation's sales and sums accepts every one that meets those rules.
- Only a trainee can save their own valuation, and only while its day is open. After that, it stays
  as it is until they leave. Sales, closed days and each day's tastes never change.
- A review's three parts add up exactly to its error. Fair adjustments leave nothing in
  `poor_adjustments`, and show no bias about any feature. No choice of adjustments changes drift or
  luck. Fetching the right sales and tastes for a review is only tested.
- A trainee's score for a day is their figure's distance from the underlying value, and the rankings
  never read a sale. A closer figure never earns fewer points, and a better score always gets a
  better rank. Laying out the rows and adding up thirty days are only tested.
- Looking up an underlying value, a review or a figure for the rankings gives nothing until the day
  has closed.
- No taste, and no house's value in the same condition, moves by more than 1% overnight.

The rules on who may save what, and when, are also checked at every write.

Only tested: the formula for a house's underlying value; who can read which valuations, and that no
reply gives away today's; the thresholds for biases and their recurrence; how houses and buyers are
drawn; closing at midnight; and what survives races, crashes and disk faults.
