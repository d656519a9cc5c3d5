#!/bin/sh
# Adds the library to a new project, and calls it from there as README.md says to.
set -eu

project=$(cd "$(dirname "$0")/.." && pwd)
user=$(mktemp -d)
trap 'rm -rf "$user"' EXIT
stet new "$user/user" tool empty
cd "$user/user"
stet add "$project/src" center/benefits
for name in part-time sooner overpaid; do cp "$project/examples/$name.json" src; done

# This names every type that a case or a statement is made of, and both ways to be refused.
cat > src/main.stet <<'END'
import json
import time { Date }
import center/benefits { EarlyEarnings, Statement, read_case, replay }
import center/benefits/account { Account, Debt, Entry }
import center/benefits/advice { cautions, next_steps, plan_cautions, plan_steps }
import center/benefits/decisions { Excuse, Excused }
import center/benefits/explain { explain_excuse, explain_standing, explain_week }
import center/benefits/history {
  AgencyRecord, Agreement, Case, Decision, Disqualification, Earning, Lifting, Mistake, RefusedJob,
  Remittance, Repayment, Reversal, WeeklyClaim,
}
import center/benefits/json_report { json_report }
import center/benefits/ledger { Facts, Filing, Ledger, Obstacle, Outcome, Week }
import center/benefits/money { Money, Multiple, Percent, PositiveMoney, dollars }
import center/benefits/outlook { Action, Outlook, Plan, Receipt, Recovery, SoonerWay, Step }
import center/benefits/payment { Reductions, SeveranceRule, Worksheet }
import center/benefits/penalty { Penalty, Standing }
import center/benefits/report { text_report }
import center/benefits/severance { Severance }
import center/benefits/terms { Award, EndsWith, Name, PenaltyRule, Rules }

const example: Str = embed "part-time.json"
const sooner: Str = embed "sooner.json"
const overpaid: Str = embed "overpaid.json"

fn day(text: Str) -> Date { Date.parse(text) else panic("that's a date") }

fn case_built_in_code() -> Case {
  from = day("2026-01-05")
  Case {
    rules: Rules {
      benefit_year_weeks: 52,
      waiting_weeks: 0,
      reductions: Reductions { deduct_percent: 100, severance: :deducted },
      penalties: Map.of_pairs([("quit", PenaltyRule { earn: 2000 })]),
    },
    award: Award { starts: day("2026-01-04"), weekly_benefit: 400, total: 10_400 },
    as_of: day("2026-01-10"),
    claims: [WeeklyClaim { week_ending: day("2026-01-10") }],
    earnings: [Earning { date: from, amount: 100 }],
    severance: [Severance { from, total: 50 }],
    refused_jobs: [RefusedJob { id: "a", date: from }],
    decisions: [
      :reversed(Reversal { id: "a" }),
      :disqualified(Disqualification { id: "b", penalty: "quit", from }),
      :lifted(Lifting { id: "b", from }),
    ],
  }
}

fn answer_to(source: [u8]) -> Text {
  text_report(replay(read_case(source))) catch e {
    match e {
      json.Error(_) => "not a case"
      Mistake(mistake) => "{mistake}"
    }
  }
}

fn main() {
  statement = replay(case_built_in_code())
  ledger = statement.ledger
  Console.print("{ledger.balance} remains until {statement.claim_ends}")
  Console.print(explain_week(ledger, ledger.weeks[0]))
  Console.print(explain_standing(ledger, ledger.standings[0]))
  Console.print(explain_excuse(statement.excused[0]))
  Console.print(next_steps(statement)[0])
  if statement.outlook is :payable(plan) and plan.steps[0].action is :collect(amount) {
    Console.print(dollars(amount))
  }

  waiting = replay(read_case(sooner))
  for way in waiting.sooner_ways {
    Console.print("{way.earn}: {plan_steps(way.plan).size}, {plan_cautions(waiting, way.plan).size}")
  }

  in_debt = replay(read_case(overpaid))
  if in_debt.account is some(account) {
    Console.print("{account.overpaid} overpaid, {account.weeks[0].too_much} of it in week 1")
  }

  if in_debt.outlook is :payable(plan) and plan.recovery?.first_money is some(money) {
    Console.print("{plan.next_payment().kept} kept, then {money.amount} for {money.week_ending}")
  }

  agreement = Agreement { per_week: 100, from: day("2026-01-11") }
  agency = AgencyRecord { earlier_debt: 900, agreement }
  Console.print(next_steps(replay(Case { ..case_built_in_code(), agency }))[0])

  earnings: List<Earning> = [Earning { date: day("2025-01-05"), amount: 100 }]
  doubtful = replay(Case { ..case_built_in_code(), agency, earnings })
  for line in cautions(doubtful).last_items(2) { Console.print(line) }

  Console.print(answer_to(""))
  Console.print(answer_to(example.replace("2026-01-17", "2026-01-10")))
  Console.print(answer_to(example).trim_end())
}
END

stet run src/main.stet > printed
cat - "$project/examples/part-time.txt" > expected <<'END'
10150.00 remains until 2027-01-02
Paid in part, after deducting $50.00 for severance of $50.00 and $100.00 for earnings of $100.00.
"b" (quit, from 2026-01-05) was lifted from week 1.
"a" was reversed, so the weeks are replayed without it.
Claim the week ending 2026-01-17 to be paid $400.00, if nothing more is earned in it.
$400.00
20.00: 3, 2
4000.00: 2, 2
1100.00 overpaid, 400.00 of it in week 1
400.00 kept, then 250.00 for 2026-02-21
Claim the week ending 2026-01-17 to be paid $400.00, if nothing more is earned in it. The agency keeps $100.00 for the debt, so the worker gets $300.00.
This supposes that the agency has kept $350.00 of weeks that its record doesn't cover. If it hasn't, that much more is owed.
Earnings of $100.00 are dated before the award starts, the earliest on 2025-01-05, so they reduce no week. Check the dates.
not a case
the week ending 2026-01-10 is claimed twice
END
diff expected printed
