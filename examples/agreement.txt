As of:       2026-01-24
Award:       $10,400.00, at $400.00 a week
Paid:        $0.00
Sent:        $1,200.00, through 2026-01-24
Overpaid:    $1,200.00
Agreed:      $100.00 a week, from 2026-01-25
Remaining:   $10,400.00, which is 26 full weeks
Claim ends:  2027-01-02

Next steps
  1. Claim the week ending 2026-01-31 to be paid $400.00, if nothing more is earned in it. The agency keeps $100.00 for the debt, so the worker gets $300.00.

Keep in mind
  A claimed week counts only if the worker is available for work, and earns at most $449.99 in it.
  On this plan, the week ending 2026-04-18 clears the debt, if later weeks are claimed with no more earnings.

Penalties
  "quit" (quit, from 2026-01-04) is over.

Week  Ending            Paid     Balance  Why
   1  2026-01-10       $0.00  $10,400.00  Served as a penalty week for "quit". Penalty "quit" still needs 2 weeks served. The agency sent $400.00, which was $400.00 too much.
   2  2026-01-17       $0.00  $10,400.00  Served as a penalty week for "quit". Penalty "quit" still needs 1 week served. The agency sent $400.00, which was $400.00 too much.
   3  2026-01-24       $0.00  $10,400.00  Served as a penalty week for "quit". Penalty "quit" is over. The agency sent $400.00, which was $400.00 too much.
