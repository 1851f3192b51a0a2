# Reviews

## 2027-01-08: independent review

### Tried
- On the built server: odd numbers, days, names, cursors and JSON, repeated requests, another
  trainee's cursor, and leaving just before a kill.
- A 400-day game, with drift, luck, points, ranks and thirty-day totals checked against a separate
  model. They all agreed.
- 3,000 trainees for 31 days, with one day closed as they submitted. Just as many were ranked as
  were accepted, the rankings and the mentor's views took under 50 ms, and a kill changed none.
- In scenes: a full disk, a failing disk and crashes at midnight, and a clock moved each way.
- Five planted slips: a reply's adjusted price, a day's underlying value, a bias's opposite, tastes
  that never move, and a leaver's valuations kept. No claim noticed any, and tests caught each.
- A submission took no longer for a good figure than for a bad one. I didn't try to recover the
  random generator's seed.

### Bugs
1. **A comparison with no adjustments is refused** (minor). Submit a valuation that adds up, with
   one comparison written as `{"sale": 180, "weight": 50}`. It should be saved, since NOTES.md says
   that an adjustment that's left out is 0. It got 400, `comparisons[0].adjustments: is needed`.
   This has since been fixed.

### For the owner to decide
The owner has since decided all of these, and NOTES.md has the rules.

1. **The hidden tastes can be solved, which beats appraising.** Closed days' values and reviews are
   exact, and tastes move in even steps. One account's script averaged 989 points of 1,000. With
   five accounts' reviews, a script named today's value to the dollar on 361 of 397 days. Nearly
   perfect adjustments to three of yesterday's sales, picked at random, averaged about 820. Uneven
   steps would end the exact hits, but not the lead. That would take showing values and reviews late
   or roughly.
2. **One eccentric buyer of a comparison can decide who wins.** Two trainees adjusted equally well.
   On the 156 days when just one of them had used an eccentric sale, that one lost 153 times. The
   program reads SPEC.md's "one eccentric buyer" as the buyer of the day's house. The alternative is
   to take `buyer_luck_in_comparisons` out of the score, so that spotting odd sales earns nothing.
3. **Adjustments have to add up, but needn't make sense.** A comparison that was adjusted to minus
   $9.6 million was accepted. So a trainee can pick any figure and work backward, and only their
   biases show it. The alternative is to limit adjustments to a share of the price.
4. **Opposite mistakes in one valuation hide each other.** For 397 days, a trainee adjusted one sale
   the wrong way for schools, and two more where there was no difference. No review showed a bias
   about schools. The alternative is to judge each comparison by itself.
5. **Anyone may join, many times, under a look-alike name.** "аnn" with a Cyrillic а was accepted
   beside "ann". The mentor can't remove anyone, and nobody can reset a password. The alternative
   is invitations.
6. **The only mentor can leave,** and a trainee can then join as "mentor", though without the role.
   It takes a restart with a new `MENTOR_NAME` to get another. A trainee who leaves also drops out
   of past rankings, which can change an old day's winner.
7. **A clock that was wrongly ahead stalls the game.** After one minute a year ahead, the next day
   stayed open, due to close in a year, until the mentor closed it. Six sales kept the future date.
8. **`role` has two forms.** /join and /me send "trainee" or "mentor", and /login sends 0 or 1.
   Making them agree would change /login's reply for any client that reads it now.

## 2027-01-09: review after market adjustments and `GET /sales/:id`

### Tried
- On the built server: odd ids, days, figures, adjustments, names and JSON, each list's cursor on
  every other list, and repeated requests with an idempotency key.
- A 300-day game with replaced valuations, 13 leavers and several kills. A separate model agreed
  with all 4,303 reviews, line by line and bias by bias, and with both rankings, the mentor's views,
  /market and the usage of the sales that I sampled each day.
- 1,000 trainees for 100 days, with ten days closed three times at once as they submitted. Then 300
  left, and the server was killed while it was deleting their valuations. Each time, the first 180
  sales' counts were right. The slowest read that I timed took 18 ms.
- Data from three earlier builds, and going back to the build before `GET /sales/:id` and forward
  again in the middle of a day. The counts were right.
- Handing a class over, a second server on the same data, and a log cut in half. The last two
  refused to start.
- In scenes: a full disk at midnight and as a trainee left, a power cut for three days, and a clock
  set back.
- Five planted slips in a copy: a review for the wrong day, a figure changed on its way to being
  saved, a bias dropped from a reply, a wrong count for the mentor, and a cursor ignored. Every
  claim was still proved, so README.md now says more exactly where the proofs stop. I didn't run the
  tests on that copy.

### Bugs
None found.

### For the owner to decide
The owner has since decided all of these, and NOTES.md and README.md have the rules.

1. **`times_used` leaves out the open day, though its ticket doesn't.** Two trainees used sale 20,
   and it showed 0 and null until the day closed. This is NOTES.md's open question. I'd keep it,
   since a live count would show which sales a rival has just chosen.
2. **The counts can show which sales a trainee chose on a closed day,** in more cases than the lone
   player's that NOTES.md names. In a class of three, I read the counts before and after one left,
   and just that trainee's three sales changed. If two play a day, each can likewise take away their
   own. No weights, adjustments or reviews show. The alternative is to send the two fields only to
   the mentor.
3. **One account is now enough to solve the tastes exactly.** A review's three lines, /market and
   the day's underlying value give five equations for the five rates. One account's script named
   today's value to the dollar on 336 of 398 days, and averaged 998 points of 1,000. The last review
   used five accounts for that. NOTES.md calls this fair study, but that was decided before there
   were lines or /market. The alternative is to round the lines, or to show them late.

## 2027-01-09: second review, of what the last one left out

### Tried
- Requests: about 8,000 forged cursors with valid checksums, odd methods and paths, README.md's
  example valuation, and a body that was still arriving as the day closed or its sender logged out
  or left. 200 trainees each left as they submitted and the day closed, and none left a row behind.
- A 3,650-day game with 22,080 sales. No house sold twice within thirty days, and a trainee with a
  valuation for every day could leave. Then 150 kills during closes and submissions, which lost
  nothing that had been answered, and 60 during the first start.
- 10,000 trainees for 31 days. The slowest read took 0.2 s. When 200 asked for /ranking at once, all
  had it within 7 s, and a submission meanwhile took 11 ms.
- Each data file removed, emptied, cut or given a flipped bit, and the folder linked, moved, deleted
  or overwritten while in use. The server gave the same answers, or refused to start or to write,
  with two exceptions, both logged. A log that's cut short after a kill opens without its last
  changes, and a missing folder starts a new town unless `DATA_THERE=1` is set.
- Flooding it with idempotency keys. Members could still log in, play and close the day. With only
  128 MB of memory, /join then got 503 until a restart, though not with 512 MB.
- Handing over with a bad name or password. In scenes: closing a minute either side of noon,
  submitting a minute either side of midnight, forty days with no mentor's help, and a clock at 1970.
- Twenty copies of one town each closed the same day, and drew different buyers and houses. I didn't
  try to recover a seed.

### Bugs
None found.

### For the owner to decide
The owner has since decided all of these, and NOTES.md and README.md have the rules.

1. **A mentor can't be removed, or given a new password.** Restarting with another
   `MENTOR_PASSWORD` left the old one working, with no warning. After a restart with a new
   `MENTOR_NAME`, the old mentor could still close the day, and the new one was allowed to leave. So
   whoever learns a mentor's password can read every review and close days until that account is
   deleted, which only someone signed in to it can do. An account whose password is forgotten also
   counts as the class's remaining mentor. The alternative is to let one mentor remove another.
2. **Opposite mistakes on different days hide each other from the mentor.** A trainee made too much
   of schools on odd days, and too little on even ones. All ten of their latest reviews had a bias
   about schools, and the mentor's list of recurring ones had none. That's NOTES.md's rule, but the
   same mistakes within one valuation do recur, as `inconsistent_schools`. The alternative is to
   report that when both directions keep appearing.
3. **README.md's way to adjust for the market is often called a bias on old sales.** A trainee
   followed it exactly for 3,650 days, with the three most similar sales. Choosing from the last 30
   days, 5% of their reviews showed `misjudges_market`. Choosing from the last 180, 25% did, and the
   mentor saw it as recurring on 46% of days. README.md says that it's only an estimate. It could
   also say that it gets worse with a sale's age.
4. **A lookup's timing can hint at which sales a crowd is using today.** When 10,000 trainees all
   chose sales 10, 11 and 12 for the open day, `GET /sales/:id` took about 6 µs longer for 11 and 12.
   The delay moved when they changed sales. That took 3,000 lookups of each, from the same machine.
   I couldn't find one rival's choice that way in a class of 2 or 20, so I'd leave it.
5. **Only A to Z count as capitals in a tie.** Five equal scores were listed as Zed, ann, zoe, Émile
   and Łukasz, where NOTES.md says "capitals before small letters". Their ranks were right. I'd
   reword that line.
