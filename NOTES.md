# Notes

## Open questions about the spec
- **Does a penalty that ends "through time" run on the calendar?** The spec says that a penalty week
  has to be otherwise payable, so a penalty of six weeks takes six such weeks, however long that is.
  A disqualification that ends on a fixed date is entered with a `lifted` decision for that date.
- **Can one week serve two things?** Here it can't, since a week that one penalty takes wasn't
  payable for the other. Penalties are served oldest first, and waiting weeks after them. No week
  serves anything while a penalty still requires earnings.
- **Does a refused job stop payments before anyone has ruled on it?** Here it does, unless it's marked
  as having good cause or a decision reverses it.
- **Can a decision change the award?** Here it can't. Put the new award in the case, and replay it.

## Rules that must always hold
1. I'm never paid more than my award, to the cent, or more than my weekly benefit for one week.
2. A week takes from my balance just what it pays me. A partly paid week costs only that part, and an
   unpaid week costs nothing.
3. A week counts as a waiting or penalty week only if I'd otherwise have been paid for it.
4. I'm paid for each week that I claim and qualify for, and never for one that's unclaimed, under a
   penalty or after my claim's end date.
5. A penalty ends when I've served its weeks or made its new earnings, and not before, unless a
   decision ends it.
6. Earning more in a week never raises that week's payment.
7. If I take the steps that I'm given, I'm paid in the week and the amount that I was told.
