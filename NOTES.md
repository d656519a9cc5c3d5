# Notes

## Open questions about the spec
- **Which way to a payment should a plan give?** Here it avoids asking for earnings, whatever the wait
  costs. A worker who needs $20 more, and whose penalty will be lifted in 46 weeks, is told to wait,
  and so gets $1,200 of $10,400. Only the list of penalties shows the $20. When waiting won't do, it
  works off every penalty, so it can ask for $4,000 where $100 and one served week would do. It could
  instead give the soonest payment, the least earnings, or a choice.
- **What are the "weeks remaining"?** Here they're the balance divided by the weekly benefit, before
  any rounding down, and even if the claim has ended. They could be only those that can still be paid.
- **Does a penalty that ends "through time" run on the calendar?** The spec says that a penalty week
  has to be otherwise payable, so a penalty of six weeks takes six such weeks, however long that is.
  A disqualification that ends on a fixed date is entered with a `lifted` decision for that date.
  Its rule still has to ask for weeks or earnings, and the report speaks of those as owed. There
  could be a rule that ends only by date.
- **Can one week serve two things?** Here it can't, since a week that one penalty takes wasn't
  payable for the other. Penalties are served oldest first, and waiting weeks after them. No week
  serves anything while a penalty still requires earnings.
- **Does a refused job stop payments before anyone has ruled on it?** Here it does, unless it's marked
  as having good cause or a decision reverses it.
- **Can a decision change the award?** Here it can't. Put the new award in the case, and replay it.

## Rules that must always hold
1. I'm never paid more than my award, to the cent, or more than my weekly benefit for one week.
2. A week takes from my balance just what it pays me. A partly paid week costs only that part, and an
   unpaid week costs nothing.
3. A week counts as a waiting or penalty week only if I'd otherwise have been paid for it.
4. I'm paid for each week that I claim and qualify for, and never for one that's unclaimed, under a
   penalty or after my claim's end date.
5. A penalty ends when I've served its weeks or made its new earnings, and not before, unless a
   decision ends it.
6. Earning more in a week never raises that week's payment.
7. If I take the steps that I'm given, I'm paid in the week and the amount that I was told.
8. I'm told that no week can be paid only if no claims, late or coming, or new earnings would get one
   paid.

## Other rules that a user would notice
- Waiting and penalty weeks don't use up any of the award, and a penalty doesn't reduce it.
- Penalties that begin on the same day are served in order of their ids.
- Percentages drop a fraction of a cent. Required earnings are rounded up to a cent.
- The last payment is all that's left, cents included, even if payments are rounded to a dollar.
- Penalties, earnings and severance may be dated before the award starts. Claims may not.
- Only severance and a lifting may be dated after `as_of`.
- A case is refused if a week is claimed twice, a claim's date doesn't end a week, an id is refused,
  disqualified or lifted twice, or a decision names an id or a penalty rule that doesn't exist. So is
  one that lifts a penalty from before it began, or needs the rule `refused_job` and doesn't have it.
- A case is also refused, with both ids named, if two of its ids differ only in capitals (A to Z) or
  in plain spaces at their ends. Ids that differ in any other way are about different matters.
- A reversal wins over every other decision with its id. If it's overturned, take it out of the case.
- Entries in the week that's unfinished on `as_of` affect the next steps, but not yet the balance or
  what a penalty still needs.
- A week with several obstacles reports the first of: claim ended, award used up, disqualified, other
  income, and its filing. A fault in its filing is always mentioned too.
- If the earnings cutoff takes what's left of a week's benefit, the week names it and its amount in
  place of a deduction for earnings. A deduction for severance is still mentioned.
- With `deduct_percent` 0, or all earnings disregarded, a week that's paid in full says that nothing
  is deducted for its earnings. If there's a cutoff, it adds that they were under it.
- The text report leaves out unclaimed weeks after the claim's end. The JSON has them.
- A plan asks for earnings only where a penalty can't end without them before the claim does. If that
  gives no payment, it tries working off every penalty that earnings can end: first all at once, and
  then spread over weeks that are served too. So it isn't always the soonest way to a payment.
- If a week of new earnings also serves a penalty, the plan has a step to claim it too.
- A plan gives the limit on earnings for a week without severance, and the lower one for each week
  that it says to claim in which severance leaves less room.
- There's no filing deadline. Weeks that lack only a claim are pointed out, and left out of the plan.
  If there's no plan, asking to file them is the first step. The outlook is still `out_of_time` or
  `claim_ended`, since it's only about the coming weeks.
