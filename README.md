# The Appraiser's Street

This is a daily game that teaches trainee appraisers to value a house. It's served as a JSON API.

Each morning, one house in an invented town needs a value. Trainees pick three past sales, adjust
each price for the market, space, condition, quiet and schools, and weight the three to reach a
figure. At midnight UTC the house sells, along with five others. Each trainee's error is then split
into poor adjustments, market drift and buyer luck, and the class's mentor sees which biases recur.
Meanwhile, the town's hidden tastes slowly change.

This page shows [how to play a day](#playing-a-day), lists [the routes](#routes), tells mentors
[how to run a class](#running-a-class), and says
[how each rule is checked](#how-each-rule-is-checked). NOTES.md has the rules that must always hold,
and the finer ones that aren't given here.

## Playing a day

Paste these blocks in order into one shell, at the top of the project. They need `jq`, and `curl`
7.82 or later.

First, start the server on a new town in a scratch folder, and wait until it answers.

```sh
stet build
DATA=$(mktemp -d) MENTOR_NAME=mentor MENTOR_PASSWORD='choose a long one' tmp/main >tmp/log 2>&1 &
SERVER=$!
API=http://127.0.0.1:8080
curl -s --retry 10 --retry-connrefused -o /dev/null $API/healthz
```

Join as Ann, and look at today's house and the three latest sales. A new town has thirty days of
sales behind it, so today is day 31. Space is in square meters, and the other three features are
graded from 1 to 5, where 5 is best.

```sh
TOKEN=$(curl -s $API/join --json '{"name": "ann", "password": "a long password"}' | jq -r .token)
ANN="Authorization: Bearer $TOKEN"
HOUSE=$(curl -s $API/today -H "$ANN" | jq .house)
SALES=$(curl -s "$API/sales?limit=3" -H "$ANN" | jq .items)
echo "$HOUSE" "$SALES"
```

Now value the house. Add dollars to a sale's price where today's house is better, and take them off
where it's worse. Ann guesses $1,000 for a square meter and $10,000 for a grade, and weights the
three sales at 50%, 30% and 20%.

```sh
VALUATION=$(echo "$SALES" | jq --argjson today "$HOUSE" '
  [to_entries[] | .value.house as $sold | {
    sale: .value.id,
    price: .value.price,
    weight: [50, 30, 20][.key],
    adjustments: {
      space: (1000 * ($today.space - $sold.space)),
      condition: (10000 * ($today.condition - $sold.condition)),
      quiet: (10000 * ($today.quiet - $sold.quiet)),
      schools: (10000 * ($today.schools - $sold.schools)),
      market: 0
    }
  }]
  | {
    figure: (map(.weight * (.price + (.adjustments | add))) | add / 100),
    comparisons: map({sale, weight, adjustments})
  }')
echo "$VALUATION"
curl -s -X PUT $API/days/31/valuation -H "$ANN" --json "$VALUATION" | jq .figure
```

The weights are whole percents that come to 100, so nothing is rounded. The `figure` has to be the
weighted sum of the adjusted prices, to the cent. If it isn't, the refusal gives the sum. Each
adjusted price has to be above $0. You can replace your valuation until the day closes.

The mentor can close the day without waiting for midnight. Ann's valuation then has a review.

```sh
MENTOR_TOKEN=$(curl -s $API/login --json '{"name": "mentor", "password": "choose a long one"}' \
  | jq -r .token)
curl -s -X POST $API/days/31/close -H "Authorization: Bearer $MENTOR_TOKEN" | jq .sale
curl -s $API/days/31/valuation -H "$ANN" | jq .review
```

The examples below use the same server. When you've finished, stop it with `kill $SERVER`.

### Reading a review

A review's `error` is the figure less the sale price. These three add up to it, and each is positive
if it pushed the figure above the price:

| Part | What it measures |
|-|-|
| `poor_adjustments` | How far the adjustments were from what the differences were worth that day, plus any `market` that corrected no drift |
| `market_drift` | How far the comparisons' own values had moved since they sold, less what `market` corrected |
| `buyer_luck` | How far all four buyers strayed from underlying values. `buyer_luck_in_comparisons` is the three earlier buyers' share |

Its `comparisons` show which sale let you down. There's a line for each, in the order sent, with the
`sale` and that comparison's own three parts, in whole dollars before weighting. They add up to its
adjusted price less the underlying value, and its luck is its own buyer's alone. A line's
`fair_market` is how much that sale's house had gained since it sold. The part of your `market` that
lies between 0 and that amount corrects drift, and the rest is a poor adjustment.

Its `biases` name the kinds of mistake that it shows, such as `overvalues_space`,
`misjudges_market`, or `inconsistent_schools` for mistakes in both directions. NOTES.md defines
them.

A bias recurs, and the mentor sees it, if a trainee's last ten reviews show it at least three more
times than its opposite. If none of a feature's three biases does, but five or more of those reviews
show any of them, `inconsistent_FEATURE` recurs, and its `times` is the number of those reviews.

A day's ranking goes by distance from the house's underlying value. A figure earns 1,000 points,
less one for each 0.01% that it missed by, down to 0.

### Adjusting for the market

```sh
curl -s "$API/market?limit=5" -H "$ANN" | jq
```

This gives the same standard house's value on each closed day. Find how much it has changed from
the day of your sale to the latest day, and move the sale's price by the same share.

Say that sale 70 was made on day 12, for $350,000. The `standard_value` was 400,000 on day 12, and
412,000 on day 30. That's a rise of 3%, and 3% of $350,000 is $10,500, so send `"market": 10500`. If
it had fallen to 388,000, you'd send `-10500`. Adjust for the four features as usual, at what you
think they're worth today.

That's only an estimate, since houses don't all move alike. If buyers have come to care more about
schools, a house near good ones has gained more than the standard house. The open day is never
listed, so last night's move is missing too.

The estimate gets worse with a sale's age, and on old sales it can earn you `misjudges_market` even
if you follow it exactly. So prefer recent sales. In three towns, choosing the most similar sales of
the last 180 days showed that bias in 16% to 34% of reviews. Choosing from the last 30 days it was
4% to 9%, and from the last ten, about none.

### Looking up a sale

```sh
curl -s $API/sales/180 -H "$ANN" | jq
```

This gives the sale's `id`, `day`, `house`, `price` and `sold_at` as /sales does, and two more
fields. Every member gets the same reply, and an id that no sale has gets 404.

- `times_used` is how many of the class's valuations have this sale as one of their three
  comparisons, whatever its weight. A trainee who used it on three days counts three times.
- `last_used_day` is the latest day that one of those is for, or null if there are none.

A valuation counts only once its day has closed, even for its own trainee and the mentor, so nobody
can see which sales you're using today. One that was replaced counts as it now stands, and a trainee
who leaves drops out of both fields.

## Routes

| Route | For |
|-|-|
| `POST /join`, `POST /login`, `POST /logout`, `GET /me`, `DELETE /me` | Accounts. Every route below needs one |
| `GET /today`, `GET /days/:day` | A day's house, and once it has sold, its price and underlying value |
| `GET /sales` | Completed sales, newest first |
| `GET /sales/:id` | One sale, with how much the class has leaned on it |
| `GET /market` | Each closed day's `standard_value`, newest first: the underlying value of a house of 120 square meters graded 3, 3, 3 |
| `PUT /days/:day/valuation` | Submit or replace today's valuation |
| `GET /days/:day/valuation`, `GET /valuations` | Your own valuations and reviews |
| `GET /days/:day/ranking`, `GET /ranking` | One day's ranking, and points over the last thirty |
| `POST /days/:day/close` | Mentor: sell today's house now, and open the next day |
| `GET /mentor/biases`, `GET /mentor/trainees` | Mentor: recurring biases, for the class and for each trainee |
| `GET /mentor/trainees/:id/valuations` | Mentor: a trainee's reviews |

Send a token as `Authorization: Bearer TOKEN`. `GET /healthz` says that the server is up, and needs
none.

Joining and logging in both send `id`, `name`, `role` and `token`, and `GET /me` sends the first
three. A `role` is `"trainee"` or `"mentor"`.

A list takes `limit`, up to 200, and `from`, which is the previous page's `next`. A ranking takes
`limit` and `skip`.

## Running a class

    stet build
    MENTOR_NAME=mentor MENTOR_PASSWORD='choose a long one' tmp/main

One server has one town and one class. It listens on http://127.0.0.1:8080, unless you set `HOST` or
`PORT`, and it saves in data/, unless you set `DATA`. Once a market adjustment has been saved, a
build from before them won't start on that data.

`MENTOR_NAME` and `MENTOR_PASSWORD` add a mentor. The name has to be one that no member has, and the
settings add it only once.

### Handing a class over

The last mentor can't leave: `DELETE /me` gets 409 `last_mentor`. So add the next one first.

1. Restart the server on the same data, with the new mentor's `MENTOR_NAME` and `MENTOR_PASSWORD`.
   Choose a name that no member has, and that no mentor has had before.
2. Have the new mentor log in, and check that `GET /me` says `"role": "mentor"`.
3. The old mentor sends `DELETE /me`, with `{"password": "…"}` if they logged in over ten minutes
   ago. Until then, the class has both.

### Resetting a mentor's password

Changing `MENTOR_PASSWORD` alone changes nothing: the old password and its tokens go on working. No
route resets a password either. If one has leaked or been forgotten:

1. Stop the server, and start it on the same data with `MENTOR_RESET=1` as well.

       MENTOR_RESET=1 MENTOR_NAME=mentor MENTOR_PASSWORD='a new long one' tmp/main

   Before any request is answered, that mentor gets the new password and all of their sessions end.
   They keep their id and role, and nobody else is affected.
2. Log in with the new password.
3. Take `MENTOR_RESET` out of the settings. Every start that has it ends their sessions again.

If the name is missing or isn't a mentor's, or the password is missing or is one that /join would
refuse, the server says why and exits with 2. It then adds and changes no account.

### Removing a mentor who has gone

1. If they're the only mentor, add the next one first, as in "Handing a class over".
2. Reset their password, with their name in `MENTOR_NAME`.
3. Log in as them, and leave within ten minutes.

       THEIR_TOKEN=$(curl -s 127.0.0.1:8080/login \
         --json '{"name": "mentor", "password": "a new long one"}' | jq -r .token)
       curl -X DELETE 127.0.0.1:8080/me -H "Authorization: Bearer $THEIR_TOKEN"

4. Take `MENTOR_RESET` out of the settings, or the server won't start again, since that name is no
   longer a mentor's.

## How each rule is checked

`stet prove` checks what's proved, for every input. `stet test --scripts` checks what's only tested,
on the cases that the tests try. The numbers are those of the rules in NOTES.md.

| Rule | What's proved | What's only tested |
|-|-|-|
| 1. Sound valuations | Every saved valuation rests on three different sales that were completed before it was submitted, at their real prices. Its adjusted prices, by weight, add up exactly to its figure. They're all above $0, unless an earlier build saved it. While a day is open, every valuation from a trainee that meets this and NOTES.md's limits on amounts is accepted, and saved unchanged. | Which refusal any other valuation gets. |
| 2. Rankings | A day's score is the figure's distance from the underlying value, and the rankings never read a sale. Points follow the formula above, and the overall score is their sum over the last thirty closed days. Every trainee who played and hasn't left is listed, best first and then by name. A rank is one more than the number who did better, on every page and in the caller's own row. | That the route sends these unchanged. |
| 2. The same house | A closed day's sale is of that day's house. A review uses the same house and underlying value as the day's ranking, and the sales that the valuation names, each with its own day's tastes. | That replies show a day, its sale and a valuation's own figures as they were saved. |
| 3. A review's totals | Each amount is exactly what "Reading a review" says, including `buyer_luck_in_comparisons`, and the three parts add up to the error. Fair adjustments leave nothing in `poor_adjustments`. No choice of adjustments changes luck, and only `market` changes drift. | That the route sends these unchanged. |
| 3. A review's lines | Each comparison has a line, in the order sent, with its own fair market adjustment and three parts. They add up to its adjusted price less the underlying value, and by weight the lines give exactly the totals. A market adjustment takes away only drift that was really there in that comparison, and the rest of it is a poor adjustment. | That the route sends these unchanged. |
| 4. Biases about a feature | One is found just when the comparisons that made too much of the feature, or those that made too little, come to more than NOTES.md's allowance. So opposite mistakes can't hide each other. Fair adjustments show none, and `market` never changes how a feature is judged. | Whether the feature is called overvalued, undervalued or inconsistent. |
| 4. Other biases | `misjudges_market` is found just when the parts of `market` that corrected no drift pass both of NOTES.md's thresholds. So it's never found if you corrected only real drift, or left `market` out. | The thresholds for `adjusts_high`, `adjusts_low`, `stale_sales` and `eccentric_sales`, and the order of a review's biases. |
| 4. Recurring biases | A bias is called recurring just when "Reading a review" says so, and has the right count. So a feature that five of the reviews get wrong always has a recurring bias. | Which biases are opposites, picking the last ten reviews, the order of recurring biases, and the mentor's counts for the class. |
| 5. Your valuations | Only you can save your valuation, and only while its day is open. After that, it stays as it is until you leave. The functions that fetch yours fetch nobody else's, and the mentor's fetches none that's still open. Submitting or replacing one changes no sale's `times_used` or `last_used_day` while its day is open. | Who can call which route. That every route, including any that's added, answers outsiders alike whether or not you've submitted today. That your valuations are deleted when you leave. |
| 5. Closed days | Sales, closed days and each day's tastes never change, and only today can be open. A sale is made as its day closes, and has that time. Only a new town's first thirty days are dated earlier. | That a day closes at midnight. |
| 6. Slow tastes | No taste moves by more than 1% overnight, and nor does a house's value in the same condition. | That tastes move at all. |
| 6. Secret tastes | A day has no underlying value to show, no reviews and no ranking until it has closed. Submitting, and the twelve GET routes that read the game's data, tell no more than the closed days do about today's tastes, today's underlying value or where tastes are heading. That includes their refusals (src/privacy.stet). | That the account routes, closing a day, and any route that's missing from src/privacy.stet keep secrets. That every route, including any that's added, answers outsiders alike in two towns whose tastes moved opposite ways overnight. |
| 7. Looking up a sale | Every sale can be found by its id, and no other id finds one. A lookup and /sales both give the saved sale's house, price, day and time. `times_used` is exactly the number of saved valuations from before today that rest on the sale. `last_used_day` is the latest of their days, or null if there are none. | That a leaver's valuations stop counting. |
| 8. Keeping a mentor | Nothing is proved, but every write checks that a mentor never leaves the class without one. The library's own way to delete an account skips that check, so package.stet forbids it. | That everyone but the last mentor can leave, even all at once. That a mentor's name has to be free, and is added only once. |
| 9. Resets | A reset sets a password only for the member that the library finds under the given name, and only if they're a mentor. No route calls the function that sets it, and package.stet forbids the one that changes a role. | That the old password and tokens then stop working. That a reset keeps the mentor's id and role, leaves everyone else alone and takes just the passwords that /join does, and that a refused one changes no account. |
| Prices | A house's underlying value is its plot plus each feature at that day's rate. The function that sells a house saves that value, moved by up to 20% and rounded up to $100. | How houses and buyers are drawn, including how often buyers are eccentric. |
| The market | /market lists only closed days, each with the standard house's value on that day. | That it lists them all, newest first. |
| Earlier builds' data | Nothing is proved. | That it opens with each `market` at 0, and with the same amounts, points and ranks, and that its valuations count for their sales. |
| Everything else | Nothing is proved. | What the account routes send, paging through lists, and what survives races, crashes and disk faults. |

The rules on saved data, in `State.rules`, are proved for every route and job, and are also checked
at every write. They cover who may save what and when, a sale's house and date, adjusted prices, and
how fast tastes move. A change that breaks one saves nothing.

### Where the proofs stop

- Apart from the rules on saved data, each proof covers the function that works out an answer, and
  not the whole route. That a route passes on the caller, day and valuation that it was given, and
  sends the answer unchanged, is only tested. That includes showing you the review for the day that
  you asked for, listing in it the biases that were found, and showing the mentor their counts.
- The closed days tell a lot. Their tastes are never sent, but one player can solve for them from
  /market, the underlying values and their own reviews, and then name today's value to the dollar on
  most days. That counts as fair study.
- A sale's `times_used` and `last_used_day` name nobody, but they can show which sales a trainee
  chose on a closed day, if few played it or that trainee leaves. The rules allow that.
- No rule covers how long a reply takes. Nothing is proved or tested about that, or about predicting
  the random draws.
- The proofs say nothing of a request that panics, and take the store library on trust. That each
  closed day has its own house's sale is proved from an empty store, and isn't checked again for
  rows that are already saved.
