# Notes

## What must always hold
1. My valuation rests only on three different sales that were completed before I submitted it. Their
   adjusted prices are each above $0, and add up exactly to the figure that I stated. Every sound
   valuation is accepted. One that was saved before the rule about $0 still opens, and is reviewed
   and ranked.
2. I'm ranked by the house's underlying value, so what its buyer paid never changes who wins. The
   day's sale is of the house that I valued, and my review and my rank use the same value for it.
3. My error is split into poor adjustments, market drift and buyer luck with nothing left over. So
   is each comparison's adjusted price less the underlying value, and by weight those lines give
   exactly the review's totals. Neither drift nor luck is counted as a poor adjustment. My market
   adjustment takes away only drift that was really there in that comparison, and the rest of it is
   a poor adjustment, which is never excused as drift or luck.
4. If I make too much or too little of a feature by more than the allowance, my review shows a bias
   about it, whatever opposite mistake I also made. If five of my last ten reviews show one, the
   mentor sees a recurring bias about it. Fair adjustments show no bias about a feature, and a
   market adjustment never changes one.
5. Only I can submit for me. Nobody else sees my valuation while its day is open, and only the
   mentor and I see my reviews. Once a day has closed, nobody can change its answer or my valuation,
   though my valuations are deleted if I leave.
6. The town's tastes change only a little from one day to the next. Nobody sees the answer while the
   day is open, or is told more about today's tastes than the closed days show.
7. A sale that I look up has the same house, price, day and time as it does in the list of sales. No
   valuation counts twice for it, and none counts that doesn't rest on it.
8. A class that has a mentor keeps one, even if two try to leave at once.
9. After a reset, that mentor's earlier password, if different, and earlier tokens open nothing. A
   reset never changes a trainee's account, or makes anyone a mentor.

## Other rules

### Members
- Anyone who can reach the server may join. Nothing stops one person from having two accounts, and
  so two tries at a day.
- The mentor can't play.
- The last mentor's refused `DELETE /me` changes nothing. If the session is old enough to need the
  password, a missing or wrong one is refused first.
- `MENTOR_RESET` is on for 1, true, yes or on, and off for 0, false, no, off or nothing. A value
  that's neither stops the start. A reset finds its mentor as /login does, whatever the name's case.

### The town
- A day closes at the first midnight UTC that's at least twelve hours after it opened.
- The town waits while the server is down. The overdue day closes, and no others are skipped.
- If the clock is set back, a sale that's dated in the future can't be used until its time comes.
  The open day keeps its deadline, however far off that is, unless the mentor closes it.
- Most buyers pay within 4% of the underlying value, and one in twelve is 8% to 20% off.
- At least thirty days pass between two sales of a house, and its condition may change meanwhile.

### Valuations and reviews
- An adjustment that's left out is 0. One may be up to $10 million either way, however little sense
  it makes, and a figure has to be above 0. Each weight is at least 1.
- An adjusted price of $0 or less gets 422 `adjusted_price_too_low`, which names the first such sale
  in the order sent. Every other refusal comes before it.
- A closed day's underlying value and reviews are prompt and exact, but nobody is sent the fair
  amounts for the four features.
- A comparison's `fair_market` is its own house's underlying value on the valuation's day, less that
  on the day it sold. Both take the house as it was at that sale. The part of its `market` that
  corrects no drift is its excess, which keeps its sign. Each comparison is judged by itself.

### Biases
- `overvalues_FEATURE` and `undervalues_FEATURE` mean making too much or too little of the
  differences in it, by more than a fifth and by more than 0.25% of the house's value. Adjusting
  where there's no difference overvalues it, and adjusting the wrong way undervalues it. The three
  comparisons are judged together, by their weights.
- If a review shows neither of those, it shows `inconsistent_FEATURE` in their place when the
  comparisons that made too much of the feature come to more than that allowance, by weight, or
  those that made too little do. It has no opposite.
- `misjudges_market` means that the three excesses come to more than a fifth of the three fair
  market adjustments, and to more than 1% of the house's value. Both totals are by weight, and
  ignore signs. It has no opposite, and is listed after the biases about features, before the rest.
- `adjusts_high` and `adjusts_low` mean poor adjustments of over 2% of the value, `stale_sales`
  uncorrected drift of over 2%, and `eccentric_sales` luck in the comparisons of over 3%.
- Every review is judged by these rules, even if an earlier build saved its valuation.

### Rankings
- SPEC.md's "one eccentric buyer" is the buyer of the day's house. Past prices are what buyers
  really paid, and choosing sound comparisons is the trainee's job, so an odd one does cost points.
- Everyone sees each player's name, points and miss for a closed day. A day that wasn't played earns
  nothing, and a trainee who leaves drops out of past rankings too.
- Equal scores share a rank, and are listed by name. Names go by Unicode code point, as in Zed, ann,
  zoe, Émile, Łukasz.
