As of:       2026-03-16
Award:       $10,400.00, at $400.00 a week
Paid:        $1,079.75
Remaining:   $9,320.25, which is 23 full weeks and $120.25
Claim ends:  2027-01-02

Next steps
  1. Claim the week ending 2026-03-21, unpaid, to serve the penalty "warehouse".
  2. Claim the week ending 2026-03-28 to be paid $400.00, if nothing more is earned in it.

Keep in mind
  A claimed week counts only if the worker is available for work, and earns at most $449.99 in it.

Penalties
  "warehouse" (refused_job, from 2026-02-17) still needs 1 week served or $280.00 of new earnings.
  "night shift" carries no penalty, since the refusal had good cause.
  "diner" was reversed, so the weeks are replayed without it.

Week  Ending            Paid     Balance  Why
   1  2026-01-10       $0.00  $10,400.00  Not payable: nothing was left after deducting $400.00 for severance of $900.00.
   2  2026-01-17       $0.00  $10,400.00  Not payable: nothing was left after deducting $400.00 for severance of $900.00.
   3  2026-01-24       $0.00  $10,400.00  Served as a waiting week, with none left to serve.
   4  2026-01-31     $279.75  $10,120.25  Paid in part, after deducting $120.25 for earnings of $170.25.
   5  2026-02-07     $400.00   $9,720.25  Paid in full.
   6  2026-02-14     $400.00   $9,320.25  Paid in full.
   7  2026-02-21       $0.00   $9,320.25  Served as a penalty week for "warehouse". Penalty "warehouse" still needs 3 weeks served or $1,000.00 of new earnings.
   8  2026-02-28       $0.00   $9,320.25  Not payable: nothing was left after deducting $400.00 for earnings of $600.00. Penalty "warehouse" still needs 3 weeks served or $400.00 of new earnings.
   9  2026-03-07       $0.00   $9,320.25  Served as a penalty week for "warehouse". Penalty "warehouse" still needs 2 weeks served or $280.00 of new earnings.
  10  2026-03-14       $0.00   $9,320.25  Served as a penalty week for "warehouse". Penalty "warehouse" still needs 1 week served or $280.00 of new earnings.
