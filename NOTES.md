# Notes

## Rules that must always hold
1. I'm never paid more than my award, to the cent, or more than my weekly benefit for one week.
2. A week takes from my balance just what it pays me. A partly paid week costs only that part, and an
   unpaid week costs nothing.
3. A week counts as a waiting or penalty week only if I'd otherwise have been paid for it.
4. I'm paid for each week that I claim and qualify for, and never for one that's unclaimed, under a
   penalty or after my claim's end date.
5. A penalty ends when I've served its weeks or made its new earnings, and not before, unless a
   decision ends it. Only a decision ends one that lasts until it's lifted.
6. Earning more in a week never raises that week's payment.
7. If I follow any way that I'm shown, I'm paid, and I first get money, in the weeks and the amounts
   that it says.
8. I'm told that no week can be paid only if no claims, late or coming, or new earnings would get one
   paid.
9. If earning what one of my penalties still needs would get me paid sooner, I'm told.
10. Every cent is accounted for. What the rules pay for covered weeks, plus what I repaid, less what I
    was sent and my earlier debt, is my back pay less my overpayment. What's kept after the record and
    the debt that's left add up to that overpayment.
11. After the agency's record, nothing is kept beyond what I owe or the share that the rules allow,
    even if I agreed to more.
12. Neither the agency's record nor an agreement changes a week's outcome, payment or balance, or which
    ways I'm shown. Nor does an agreement change what I was overpaid.
13. If the agency kept all that it could before my repayments, and so owes me more than the report
    shows, I'm told how much.
14. If the record shows that more was kept of a week than I agreed to, I'm told how much.

## Other rules that a user would notice

### The case
- A case is refused if a week is claimed twice, a claim's date doesn't end a week, an id is refused,
  disqualified or lifted twice, or a decision names an id or a penalty rule that doesn't exist. So is
  one that lifts a penalty from before it began, or needs the rule `refused_job` and doesn't have it.
- A case is also refused, with both ids named, if two of its ids differ only in capitals (A to Z) or
  in plain spaces at their ends. Ids that differ in any other way are about different matters.
- `through` has to end week 1 or a later week, which may be after the claim's end. A record is refused
  as too large if what was sent and the earlier debt can't be added up, or what was repaid and the most
  that the award could pay for the covered weeks.
- A reversal wins over every other decision with its id. If it's overturned, take it out of the case.
- No penalty or decision changes the award. Put a new award in the case, and replay it.
- Entries in the week that's unfinished on `as_of` affect the next steps, but not yet the balance or
  what a penalty still needs.

### The weeks and the balance
- Percentages drop a fraction of a cent. Required earnings are rounded up to a cent.
- The last payment is all that's left, cents included, even if payments are rounded to a dollar.
- The full weeks remaining use the weekly benefit before any rounding down, and count the unfinished
  week as left in the year. If the balance is more than the year's weeks could pay in full, the report
  says how many are left, or that the claim has ended.
- A week with several obstacles reports the first of: claim ended, award used up, disqualified, other
  income, and its filing. A fault in its filing is always mentioned too.
- If the earnings cutoff takes what's left of a week's benefit, the week names it and its amount in
  place of a deduction for earnings. A deduction for severance is still mentioned.
- With `deduct_percent` 0, or all earnings disregarded, a week that's paid in full says that nothing
  is deducted for its earnings. If there's a cutoff, it adds that they were under it.
- The text report leaves out unclaimed weeks after the claim's end, unless the agency sent something
  for them.

### The ways
- The amounts that a plan considers are nothing, and what each penalty in force still needs after the
  unfinished week's earnings. The next steps are for the smallest that brings a payment, and each larger
  one that pays sooner than every smaller one is a sooner way. If none brings a payment, the plan works
  off every penalty that earnings can end, week by week.
- An amount is earned all at once, in the first week that gives the soonest payment, unless spreading
  it pays sooner. A spread may go right up to a week's limit, but never asks for earnings that no penalty
  would count. Where a penalty has only just begun, that can lower a way's amount.
- If a week of new earnings also serves a penalty, the plan has a step to claim it too, even if those
  earnings end that penalty anyway.
- A plan gives the limit on earnings for a week without severance, and the lower one for each week
  that it says to claim in which severance leaves less room.
- If an `until_lifted` penalty would outlast a claim that has weeks and money left, the outlook is
  `out_of_time`, and the very first step is to ask the agency to lift it. That step names all such.
- There's no filing deadline. Weeks that lack only a claim are pointed out, and left out of the plan.
  If there's no plan, asking to file them is the first step, after any to ask for a lifting.

### The debt
- "Agreed:" gives the amount and the date as they were entered, even if less is kept or nothing is owed.
- A week says nothing of the agency if it's covered and nothing was due or sent, or if it comes after
  the record and nothing is kept.
- What a covered week kept beyond the share, and beyond the agreement, are each measured from all that
  was kept, so they overlap. Anything that was sent too little is in neither.
- If the agency keeps all of a plan's first payment, the steps say to claim each week up to the first
  money, and to wait out any severance. If no money will come, they stop at that payment, and say so.
- The week that clears the debt, which may have ended already, or what's left of the debt, is one of
  a way's cautions. It isn't mentioned if nothing was overpaid.
- Back pay isn't `first_money`, and only the next steps ask for it, not each sooner way's. With back
  pay, a worker who's out of time is told that no coming week can be paid.
- What the agency may have kept before a repayment is only a caution. It isn't in the back pay, and no
  step asks for it.
