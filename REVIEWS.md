# Reviews

## 2027-01-09, at 5c7b7cb

I found no wrong payment, balance, debt or step, and no crash. One promise in README.md is false.

**Tried:**
- 100,000 generated cases through the built command, against a new model in Python. It compared each
  week and the account, and followed the printed steps of every way. On the half with amounts of a
  few cents, it tried every schedule of earnings, looking for a missed way or a false "no week can be
  paid". It found no difference.
- About 65 odd or damaged inputs: cut short, doubled, UTF-16, repeated and unknown fields, odd
  numbers, dates and ids. Also a link, a folder, a full disk, and the command's own output.
- Large cases: 360,000 entries took 0.3 s, 2,000 penalties 5.5 s, and 50 penalties with `as_of` in
  9999 took 6.6 s.

Each case below is examples/agreement.json with the changes given.

### Bug: an agreement can put off the first money, which README.md and a test say it never does
- **Input:** set `as_of` to 2026-02-18, claim the weeks ending 01-31, 02-07 and 02-14 too, and add
  earnings of $370 on 2026-02-17. Run it with and without `agreement`.
- **What README.md promised:** an agreement "never puts off a way's first money". Without it, the
  first money is $80 for the week ending 02-21.
- **What the program did:** with it, all of that $80 is kept, and the first money is $300 for the week
  ending 02-28.
- **The right answer** is the program's, by the ticket: three weeks at $100 leave $900 owed, where
  three at $400 leave nothing. It's the promise that's wrong, so this review corrects README.md.
- **Still to mend:** the test "an agreement changes no week, overpayment or way, and never puts off
  the first money", in src/outlook.tests, asserts the same. It fails when run with the seed 4199.
  Of the seeds below 10,000, 4712, 5554 and 6698 break its rule too. So it can fail with no change
  to the program's behavior.

### A stale line in NOTES.md
It says "Only severance and a lifting may be dated after `as_of`". An agreement may be too, as the
ticket asks, and the example's own agreement is.

### For the owner to decide
Each of these is as documented, but could hurt a worker, and the report gives no warning.
1. **An agency that breaks the agreement isn't pointed out.** Claim the week ending 01-31, and move
   `as_of` and `through` to it. The week says "The agency sent $0.00 and kept $400.00 for the debt",
   though $100 was agreed. Keeping more than `recover_percent` is pointed out.
2. **A repayment changes the weeks before it was made,** if they're after the record. Drop the
   agreement, claim through 02-14, set `as_of` to that day, and repay $800 on it. The report says that
   the week ending 01-31 cleared the debt, and that nothing is kept of the next two. If the agency
   kept all three, as it could at the time, the worker isn't told to ask for $800 back.
3. **An agreement above the agency's share is cut down to it** (the open question in NOTES.md). At 25%
   and $150 a week, the report says "Agreed: $150.00" and promises the worker $300 of $400. If the
   agency takes what was agreed, they get $250.
4. **An id with a no-break space is another matter.** Add a refused job "quit\u00a0" on 01-05, under
   a `refused_job` rule of 3 weeks. The worker serves it as well as "quit", and is paid 3 weeks later.
   With a plain space, the case is refused. Pasted text often has no-break spaces.
5. **Entries given twice add up.** With the `sent` list pasted twice, $2,400 is overpaid, not $1,200.
6. **Earnings with a mistyped earlier year vanish.** Drop `agency` and `decisions`, and enter $900 on
   2025-01-14 for 2026-01-14. That week is "Paid in full", and the $900 is mentioned nowhere.
7. **A way that needs two penalties' amounts added together isn't shown,** if one amount brings a
   payment. Drop `agency`, and set `as_of` to 01-26. Let "quit" need both 8 weeks and $2,000, and add a
   job refused on 01-26 that needs either 6 weeks or $300. The only way shown pays for the week ending
   04-11. Earning $2,000 this week and $300 the next pays for the week ending 04-04.
