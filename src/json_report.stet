// Writes a statement as JSON, for another program such as a case-management system. The types here
// are the format, so that the library's own can change without changing it.

pub module

import json { Json }
import time { Date }
import ./advice { cautions, next_steps, plan_cautions, plan_steps }
import ./benefits { Statement }
import ./decisions { Excused }
import ./explain { explain_standing, explain_week }
import ./ledger { Ledger, Week }
import ./money { Money }
import ./outlook { Plan, Recovery, SoonerWay }
import ./penalty { Standing }

// A `T?` field is left out when it's none, as those that come from the agency's record are if there
// isn't one. A `T??` field may be null instead, and `nullable` decides which.
data Report {
  as_of: Date,
  claim_ends: Date,
  award: Money,
  paid: Money,
  sent: Money?,
  overpaid: Money?,
  back_pay: Money?,
  remaining: Money,
  full_weeks_remaining: Int,
  outlook: Text,
  next_payment: NextPayment??,
  first_money: FirstMoney??,
  debt_left: Money?,
  next_steps: List<Text>,
  cautions: List<Text>,
  sooner_ways: List<WayRow>,
  penalties: List<PenaltyRow>,
  excused: List<Excused>,
  weeks: List<WeekRow>,
}

Report is Json

data NextPayment { week_ending: Date, amount: Money, kept: Money? = none }
data FirstMoney { week_ending: Date, amount: Money }

data WayRow {
  earn: Money,
  next_payment: NextPayment,
  first_money: FirstMoney?? = none,
  debt_left: Money? = none,
  collectable: Money,
  next_steps: List<Text>,
  cautions: List<Text>,
}

data PenaltyRow { id: Text, in_force: Bool, explanation: Text }

data WeekRow {
  week: Int,
  ending: Date,
  outcome: Text,
  earnings: Money,
  severance: Money,
  paid: Money,
  sent: Money??,
  kept: Money?,
  balance: Money,
  explanation: Text,
}

pub fn json_report(statement: Statement) -> Text {
  ledger = statement.ledger
  account = statement.account
  plan = if statement.outlook is :payable(found) { found } else { none }
  report = Report {
    as_of: statement.as_of,
    claim_ends: statement.claim_ends,
    award: ledger.award.total,
    paid: ledger.total_paid(),
    sent: account?.sent,
    overpaid: account?.overpaid,
    back_pay: account?.back_pay,
    remaining: ledger.balance,
    full_weeks_remaining: ledger.weeks_remaining().0,
    outlook: outlook_name(statement),
    next_payment: nullable(statement, plan.map(each => next_payment(each))),
    first_money: nullable(statement, first_money(plan?.recovery)),
    debt_left: plan?.recovery?.debt.left else account?.debt.left,
    next_steps: next_steps(statement),
    cautions: cautions(statement),
    sooner_ways: statement.sooner_ways.map(way => way_row(statement, way)),
    penalties: ledger.standings.map(standing => penalty_row(ledger, standing)),
    excused: statement.excused,
    weeks: ledger.weeks.map(week => week_row(statement, week)),
  }

  "{json.pretty(json.encode(report))}\n"
}

// A field with no value is null if the case has the agency's record, and is left out otherwise.
fn nullable<T>(statement: Statement, take value: T?) -> T?? {
  if value is none and statement.account is none { none } else { some(value) }
}

fn outlook_name(statement: Statement) -> Str {
  match statement.outlook {
    :payable(_) => "payable"
    :out_of_time => "out_of_time"
    :award_used_up => "award_used_up"
    :claim_ended => "claim_ended"
  }
}

fn next_payment(plan: Plan) -> NextPayment {
  step = plan.next_payment()
  :collect(amount) = step.action else panic("the next payment is collected")
  NextPayment {
    week_ending: step.from,
    amount,
    kept: if plan.recovery is none { none } else { step.kept },
  }
}

fn first_money(recovery: Recovery?) -> FirstMoney? {
  receipt = try recovery?.first_money
  FirstMoney { week_ending: receipt.week_ending, amount: receipt.amount }
}

fn way_row(statement: Statement, way: SoonerWay) -> WayRow {
  WayRow {
    earn: way.earn,
    next_payment: next_payment(way.plan),
    first_money: nullable(statement, first_money(way.plan.recovery)),
    debt_left: way.plan.recovery?.debt.left,
    collectable: way.plan.collectable,
    next_steps: plan_steps(way.plan),
    cautions: plan_cautions(statement, way.plan),
  }
}

fn penalty_row(ledger: Ledger, standing: Standing) -> PenaltyRow {
  PenaltyRow {
    id: standing.penalty.id,
    in_force: standing.is_in_force(ledger.next_week()),
    explanation: explain_standing(ledger, standing),
  }
}

fn week_row(statement: Statement, week: Week) -> WeekRow {
  outcome = match week.outcome {
    :paid => "paid"
    :waiting_week => "waiting_week"
    :penalty_week(_) => "penalty_week"
    :unpayable(obstacle) => obstacle.name
  }

  entry = statement.account?.entry_for(week)
  WeekRow {
    week: week.number,
    ending: week.facts.ending,
    outcome,
    earnings: week.facts.earnings,
    severance: week.facts.severance,
    paid: week.paid,
    sent: nullable(statement, entry?.sent),
    kept: entry?.kept,
    balance: week.balance,
    explanation: explain_week(statement.ledger, week, statement.account),
  }
}
