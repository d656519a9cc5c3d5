As of:       2026-02-24
Award:       $10,400.00, at $400.00 a week
Paid:        $1,079.00
Remaining:   $9,321.00, which is 23 full weeks and $121.00
Claim ends:  2027-01-02

Next steps
  1. Claim the week ending 2026-02-28 to be paid $400.00, if nothing more is earned in it.

Keep in mind
  A claimed week counts only if the worker is available for work, and earns at most $449.00 in it.
  The week ending 2026-02-21 lacks only a claim. Ask whether it can still be filed.

Week  Ending            Paid     Balance  Why
   1  2026-01-10       $0.00  $10,400.00  Not payable: nothing was left after deducting $400.00 for earnings of $520.00.
   2  2026-01-17       $0.00  $10,400.00  Served as a waiting week, with none left to serve.
   3  2026-01-24     $400.00  $10,000.00  Paid in full.
   4  2026-01-31     $279.00   $9,721.00  Paid in part, after deducting $120.25 for earnings of $170.25 and $0.75 to round down.
   5  2026-02-07       $0.00   $9,721.00  Not payable: the worker wasn't available for work.
   6  2026-02-14     $400.00   $9,321.00  Paid in full: earnings of $45.00 were too low to reduce it.
   7  2026-02-21       $0.00   $9,321.00  Not payable: no weekly claim was filed.
