# Notes

## What must always hold
1. My valuation rests only on three different sales that were completed before I submitted it.
2. My adjusted prices add up exactly to the figure that I stated.
3. I'm ranked by the house's underlying value. What its buyer paid never changes who wins.
4. My error is split into poor adjustments, market drift and buyer luck with nothing left over, and
   neither drift nor luck is counted as a poor adjustment.
5. Nobody sees the answer, or my valuation, while the day is open. Once it has closed, nobody can
   change either one, though my valuations are deleted if I leave.
6. The town's tastes change only a little from one day to the next, and nobody is told more about
   today's than the closed days show.
7. Only the mentor and I see my reviews, and only I can submit for me.
8. A day's sale is of the house that I valued, and my review and my rank use the same value for it.
9. If I make too much or too little of a feature by more than the allowance, an opposite mistake
   never keeps that feature out of my review. Fair adjustments show no bias about it.
10. A valuation is accepted only if its three adjusted prices are above $0, and every other sound
    one is accepted. One that was saved before this rule still opens, and is reviewed and ranked.
11. A class that has a mentor keeps one, even if two try to leave at once.
12. My market adjustment takes away only drift that was really there in that comparison. The rest of
    it is a poor adjustment, and is never excused as drift or luck. It never changes a bias about a
    feature.
13. Each line of my review has three parts that add up to its adjusted price less the house's
    underlying value. By weight, the lines give exactly the review's totals.
14. A sale that I look up has the same house, price, day and time as it does in the list of sales.
15. No valuation counts twice for one sale, and none counts for a sale that it doesn't rest on.
16. If five of my last ten reviews show a bias about a feature, the mentor sees a recurring bias
    about it.
17. After a reset, that mentor's earlier password, if different, and earlier tokens open nothing.
18. A reset never changes a trainee's account, or makes anyone a mentor.

## Other rules
- There is one town and one class per server, and morning is at midnight UTC for everyone.
- Anyone who can reach the server may join. Nothing stops one person from having two accounts, and
  so two tries at a day. A trainee who leaves drops out of past rankings too.
- The trainee weights the three adjusted prices in whole percents, so nothing is rounded.
- A comparison's fair market adjustment is its own house's underlying value on the valuation's day,
  less that on the day it sold. Both take the house as it was at that sale.
- The part of a comparison's `market` that lies between 0 and that amount corrects drift. The rest
  is its excess, which is a poor adjustment, with its sign. Each comparison is judged by itself.
- A valuation that was saved before there was a `market` has one of 0.
- SPEC.md's "one eccentric buyer" is the buyer of the day's house. Past prices are what buyers
  really paid, and choosing sound comparisons is the trainee's job, so an odd one does cost points.
- A closed day's underlying value and reviews are prompt and exact. Working out past tastes from
  them is fair study, even from one account, though it can often give today's value to the dollar.
- A day closes at the first midnight that's at least twelve hours after it opened.
- The town waits while the server is down. The overdue day closes, and no others are skipped.
- If the clock is set back, a sale that's dated in the future can't be used until its time comes.
  The open day keeps its deadline, however far off that is, unless the mentor closes it.
- The mentor can't play, and sees a valuation only once its day has closed.
- A mentor's name has to be one that no member has, and the settings add it only once.
- `MENTOR_RESET` is on for 1, true, yes or on, and off for 0, false, no, off or nothing. A value
  that's neither stops the start. A reset finds its mentor as /login does, whatever the name's case.
- The last mentor's `DELETE /me` gets 409 `last_mentor`, and changes nothing. If the session is old
  enough to need the password, a missing or wrong one is refused first.
- Everyone sees each player's name, points and miss for a closed day. Nobody is sent the tastes,
  or the fair amounts for the four features.
- A valuation counts for `GET /sales/:id` only once its day has closed, even for its own trainee and
  the mentor. A live count would show which sales a rival has just chosen, which rule 5 forbids.
- A sale's `times_used` and `last_used_day` name nobody. But they may give away which sales a
  trainee chose on a closed day, when few played it or someone leaves.
- No rule covers how long a reply takes.
- Equal scores share a rank, and are listed by name. Names go by Unicode code point, as in Zed, ann,
  zoe, Émile, Łukasz. A day that wasn't played earns nothing.
- An adjustment that's left out is 0. One may be up to $10 million either way, however little sense
  it makes, and a figure has to be above 0. Each weight is at least 1.
- An adjusted price of $0 or less gets 422 `adjusted_price_too_low`, which names the first such sale
  in the order sent. Every other refusal comes before it.
- `overvalues_FEATURE` and `undervalues_FEATURE` mean making too much or too little of the
  differences in it, by more than a fifth and by more than 0.25% of the house's value. Adjusting
  where there's no difference overvalues it, and adjusting the wrong way undervalues it. The three
  comparisons are judged together, by their weights.
- If a review shows neither of those, it shows `inconsistent_FEATURE` in their place when the
  comparisons that made too much of the feature come to more than that allowance, by weight, or
  those that made too little do. It has no opposite. Reviews of past days show it too.
- `misjudges_market` means that the three excesses come to more than a fifth of the three fair
  market adjustments, and to more than 1% of the house's value. Both totals are by weight, and
  ignore signs. It has no opposite, and is listed after the biases about features, before the rest.
- `adjusts_high` and `adjusts_low` mean poor adjustments of over 2% of the value, `stale_sales`
  uncorrected drift of over 2%, and `eccentric_sales` luck in the comparisons of over 3%.
- A bias keeps returning if a trainee's last ten reviews show it at least three more times than its
  opposite. If none of a feature's three biases does, and five or more of those reviews show any of
  them, `inconsistent_FEATURE` keeps returning, and its `times` is the number of those reviews.
- Most buyers pay within 4% of the underlying value, and one in twelve is 8% to 20% off. Prices are
  rounded up to $100.
- At least thirty days pass between two sales of a house, and its condition may change meanwhile.
