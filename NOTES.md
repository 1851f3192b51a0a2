# Notes

## Open questions
SPEC.md is a short brief, so these were decided without the owner.

- **How do three adjusted prices make one figure?** The trainee weights them in whole percents, as
  an appraiser does. A plain average of three would need rounding, and the brief says "exactly".
- **May a trainee adjust for the date of a sale?** No, only for space, condition, quiet and schools.
  So market drift is the cost of choosing old sales, and can't be mixed up with a bad adjustment.
- **Does an eccentric buyer of a comparison count?** Yes. The buyer of the day's house has no effect
  on the rankings. But past prices are what buyers really paid, and spotting an odd one is part of
  the game.
- **When is morning?** At midnight UTC, for everyone. There is one town and one class per server.

## What must always hold
1. My valuation rests only on three different sales that were completed before I submitted it.
2. My adjusted prices add up exactly to the figure that I stated.
3. I'm ranked by the house's underlying value. What its buyer paid never changes who wins.
4. My error is split into poor adjustments, market drift and buyer luck with nothing left over, and
   I'm not blamed for drift or luck.
5. Nobody sees the answer, or my valuation, while the day is open. Once it has closed, nobody can
   change either one.
6. The town's tastes change only a little from one day to the next.
7. Only the mentor and I see my reviews, and only I can submit for me.
