As of:       2026-01-24
Award:       $10,400.00, at $400.00 a week
Paid:        $1,200.00
Sent:        $1,200.00, through 2026-01-24
Overpaid:    $1,000.00
Remaining:   $9,200.00, which is 23 full weeks
Claim ends:  2027-01-02

Next steps
  1. Claim the week ending 2026-01-31 to be paid $400.00, if nothing more is earned in it. The agency keeps $400.00 for the debt, so the worker gets $0.00.
  2. Claim the week ending 2026-02-07 to be paid $400.00, if nothing more is earned in it. The agency keeps $400.00 for the debt, so the worker gets $0.00.
  3. Claim the week ending 2026-02-14 to be paid $400.00, if nothing more is earned in it. The agency keeps $200.00 for the debt, so the worker gets $200.00.

Keep in mind
  A claimed week counts only if the worker is available for work, and earns at most $449.99 in it.
  On this plan, the week ending 2026-02-14 clears the debt, if later weeks are claimed with no more earnings.

Week  Ending            Paid     Balance  Why
   1  2026-01-10     $400.00  $10,000.00  Paid in full. The agency sent $400.00.
   2  2026-01-17     $400.00   $9,600.00  Paid in full. The agency sent $400.00.
   3  2026-01-24     $400.00   $9,200.00  Paid in full. The agency sent $400.00.
