# Reviews

## 2027-01-09, at 5c7b7cb

I found no wrong payment, balance, debt or step, and no crash. One promise in README.md is false.

**Tried:**
- 100,000 generated cases through the built command, against a new model in Python. It compared each
  week and the account, and followed the printed steps of every way. On the half with amounts of a
  few cents, it tried every schedule of earnings, looking for a missed way or a false "no week can be
  paid". It found no difference.
- About 65 odd or damaged inputs: cut short, doubled, UTF-16, repeated and unknown fields, odd
  numbers, dates and ids. Also a link, a folder, a full disk, and the command's own output.
- Large cases: 360,000 entries took 0.3 s, 2,000 penalties 5.5 s, and 50 penalties with `as_of` in
  9999 took 6.6 s.

Each case below is examples/agreement.json with the changes given.

### Bug: an agreement can put off the first money, which README.md and a test say it never does
- **Input:** set `as_of` to 2026-02-18, claim the weeks ending 01-31, 02-07 and 02-14 too, and add
  earnings of $370 on 2026-02-17. Run it with and without `agreement`.
- **What README.md promised:** an agreement "never puts off a way's first money". Without it, the
  first money is $80 for the week ending 02-21.
- **What the program did:** with it, all of that $80 is kept, and the first money is $300 for the week
  ending 02-28.
- **The right answer** is the program's, by the ticket: three weeks at $100 leave $900 owed, where
  three at $400 leave nothing. It's the promise that's wrong, so this review corrects README.md.
- **Still to mend:** the test "an agreement changes no week, overpayment or way, and never puts off
  the first money", in src/outlook.tests, asserts the same. It fails when run with the seed 4199.
  Of the seeds below 10,000, 4712, 5554 and 6698 break its rule too. So it can fail with no change
  to the program's behavior.

### A stale line in NOTES.md
It says "Only severance and a lifting may be dated after `as_of`". An agreement may be too, as the
ticket asks, and the example's own agreement is.

### For the owner to decide
Each of these is as documented, but could hurt a worker, and the report gives no warning.
1. **An agency that breaks the agreement isn't pointed out.** Claim the week ending 01-31, and move
   `as_of` and `through` to it. The week says "The agency sent $0.00 and kept $400.00 for the debt",
   though $100 was agreed. Keeping more than `recover_percent` is pointed out.
2. **A repayment changes the weeks before it was made,** if they're after the record. Drop the
   agreement, claim through 02-14, set `as_of` to that day, and repay $800 on it. The report says that
   the week ending 01-31 cleared the debt, and that nothing is kept of the next two. If the agency
   kept all three, as it could at the time, the worker isn't told to ask for $800 back.
3. **An agreement above the agency's share is cut down to it** (the open question in NOTES.md). At 25%
   and $150 a week, the report says "Agreed: $150.00" and promises the worker $300 of $400. If the
   agency takes what was agreed, they get $250.
4. **An id with a no-break space is another matter.** Add a refused job "quit\u00a0" on 01-05, under
   a `refused_job` rule of 3 weeks. The worker serves it as well as "quit", and is paid 3 weeks later.
   With a plain space, the case is refused. Pasted text often has no-break spaces.
5. **Entries given twice add up.** With the `sent` list pasted twice, $2,400 is overpaid, not $1,200.
6. **Earnings with a mistyped earlier year vanish.** Drop `agency` and `decisions`, and enter $900 on
   2025-01-14 for 2026-01-14. That week is "Paid in full", and the $900 is mentioned nowhere.
7. **A way that needs two penalties' amounts added together isn't shown,** if one amount brings a
   payment. Drop `agency`, and set `as_of` to 01-26. Let "quit" need both 8 weeks and $2,000, and add a
   job refused on 01-26 that needs either 6 weeks or $300. The only way shown pays for the week ending
   04-11. Earning $2,000 this week and $300 the next pays for the week ending 04-04.

## 2027-01-09, second review, at 4036d2e

I found no wrong payment, balance, debt or date, and no crash. One caution can be false. The test and
the line in NOTES.md that the review above left to mend are still as they were.

**Tried,** where that review didn't look:
- 300,000 generated cases through the release build, each with up to six overlapping penalties, three
  severance payments and 16 weeks left. I entered each way's printed steps as history and replayed it,
  to check its steps, what it pays in all and its debt. A model checked its limits on earnings and, on
  the half with amounts of a few cents, searched every schedule for a missed way. Sooner ways always
  asked for more and paid sooner.
- On the same cases: the text against the JSON, and the release build against the development build
  with the claims, decisions, earnings and severance shuffled. They never differed.
- About 60 odd forms of a case's inner parts: a rule named twice, a decision with two types or another
  type's field, nulls, and fractions of a cent. Each was refused by its field or id, or read rightly.
- README.md's library example, unchanged, from another project. There, 500 cases gave the same
  statement after being written as JSON and read back.
- `stet test --for 6m`, which passed.

Each case below is examples/agreement.json without `agency`, and with the changes given.

### Bug (wording): "Taking longer moves them back" is said when it doesn't
- **Input:** let "quit" be `{"earn": 2000}`, and add severance of $6,000 from 2026-01-04 at $500 a week.
- **What the program did:** it says to earn $2,000 from the week ending 01-31, wait out 8 weeks of
  severance, and be paid for the week ending 04-04. Then: "These dates suppose that it's all earned in
  that week. Taking longer moves them back, and may lose the payment."
- **The right answer** doesn't say that taking longer moves the dates, since the worker has nine weeks
  to earn it. Enter $250 on each of the eight Mondays from 01-26, claim each week through 04-04, and
  set `as_of` to that day: the program pays the same $400 for the same week. A worker who can find $250
  a week, but not $2,000 in one, is wrongly told that it will delay their payment.

### For the owner to decide
These are new. Each is as documented, but could hurt a worker, and the report gives no warning.
1. **A debt entered as it stands today is said to be cleared already.** Drop `decisions`, and give
   `agency` only the example's agreement and an `earlier_debt` of $1,000. With no `through`, the three
   past weeks are taken to have been kept. The report says that the week ending 01-24 cleared the debt,
   and promises $400 next week. If $1,000 is what's owed today, the worker gets $300.
2. **How a penalty is named can move the payment by weeks.** Add a second disqualification of 3 weeks
   from 01-04, lifted from 01-25. With the id "z", the week ending 01-31 is paid. With the id "a", it's
   served first, though it's lifted anyway, and the first week paid ends on 02-21.
3. **A cent of severance can cost a whole week.** Drop `decisions`, use `blocks_week`, and enter $1,000
   over three weeks as $333.33 a week from 01-04. The cent that's left blocks the week ending 01-31 too.
   The weeks that have ended show the cent, but a plan only says to wait.
4. **Severance with a mistyped later year vanishes.** Drop `decisions`, and enter $6,000 at $500 a week
   from 2062-01-04 for 2026-01-04. Each week is "Paid in full", and the severance is mentioned nowhere.
5. **A lifting that comes just too late brings no advice to ask for an earlier one.** Let "quit" last
   until it's lifted, from 12-27, and have one waiting week. The only step is to file a new claim. With
   a lifting a week later, the worker is told to ask for one.
6. **The next steps can ask for far more than is needed** (akin to 7 above). Set `as_of` to 12-07. Let
   "quit" need both 2 weeks and $2,000, and add a job refused on 12-07 that needs either 6 weeks or
   $300. Add a disqualification from 02-01, lifted from 12-20, that needs either 1 week or $5,000. The
   only way shown asks for $4,700 and then $300. Earning $2,000 and then $300 pays for the same week.
