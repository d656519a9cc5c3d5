As of:       2026-01-24
Award:       $10,400.00, at $400.00 a week
Paid:        $300.00
Remaining:   $10,100.00, which is 25 full weeks and $100.00
Claim ends:  2027-01-02

Next steps
  1. Claim the week ending 2026-01-31, unpaid, to serve the penalty "warehouse".
  2. Claim the week ending 2026-02-07 to be paid $400.00, if nothing more is earned in it.

Keep in mind
  A claimed week counts only if the worker is available for work, and earns at most $449.99 in it.

Penalties
  "warehouse" (refused_job, from 2026-01-20) still needs 1 week served.

Week  Ending            Paid     Balance  Why
   1  2026-01-10       $0.00  $10,400.00  Served as a waiting week, with none left to serve.
   2  2026-01-17     $300.00  $10,100.00  Paid in part, after deducting $100.00 for earnings of $150.00.
   3  2026-01-24       $0.00  $10,100.00  Served as a penalty week for "warehouse". Penalty "warehouse" still needs 1 week served.
