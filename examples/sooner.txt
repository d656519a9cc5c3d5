As of:       2026-01-24
Award:       $10,400.00, at $400.00 a week
Paid:        $0.00
Remaining:   $10,400.00, which is 26 full weeks
Claim ends:  2027-01-02

Next steps
  1. Wait out the disqualification, which still covers the 46 weeks ending 2026-01-31 to 2026-12-12.
  2. Claim the week ending 2026-12-19, unpaid, to serve the penalty "late".
  3. Claim the week ending 2026-12-26 to be paid $400.00, if nothing more is earned in it.

Keep in mind
  A claimed week counts only if the worker is available for work, and earns at most $449.99 in it.
  On this plan, $800.00 of the remaining $10,400.00 can be paid before the claim ends.

Sooner, with more work
  With $20.00 of new earnings, $10,400.00 can be paid in all before the claim ends:
    1. Earn $20.00 more in new work, from the week ending 2026-01-31 on.
    2. Claim the week ending 2026-02-07, unpaid, to serve the penalty "late".
    3. Claim the week ending 2026-02-14 to be paid $400.00, if nothing more is earned in it.
    These dates suppose that it's all earned in that week. Taking longer may move them back, or lose the payment.
    A claimed week counts only if the worker is available for work, and earns at most $449.99 in it.
  With $4,000.00 of new earnings, $10,400.00 can be paid in all before the claim ends:
    1. Earn $4,000.00 more in new work, from the week ending 2026-01-31 on.
    2. Claim the week ending 2026-02-07 to be paid $400.00, if nothing more is earned in it.
    These dates suppose that it's all earned in that week. Taking longer may move them back, or lose the payment.
    A claimed week counts only if the worker is available for work, and earns at most $449.99 in it.

Penalties
  "quit" (quit, from 2026-01-04) still needs $20.00 of new earnings, but will be lifted from week 50 in any case.
  "late" (late, from 2026-01-18) still needs 1 week served or $4,000.00 of new earnings.

Week  Ending            Paid     Balance  Why
   1  2026-01-10       $0.00  $10,400.00  Not payable: the worker was disqualified. Penalty "quit" still needs $2,000.00 of new earnings.
   2  2026-01-17       $0.00  $10,400.00  Not payable: the worker was disqualified. Penalty "quit" still needs $20.00 of new earnings.
   3  2026-01-24       $0.00  $10,400.00  Not payable: the worker was disqualified. Penalty "quit" still needs $20.00 of new earnings. Penalty "late" still needs 1 week served or $4,000.00 of new earnings.
