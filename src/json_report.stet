// Writes a statement as JSON, for another program such as a case-management system. The types here
// are the format, so that the library's own can change without changing it.

pub module

import json { Json }
import time { Date }
import ./advice { cautions, next_steps, plan_cautions, plan_steps }
import ./benefits { Statement }
import ./decisions { Excused }
import ./explain { explain_standing, explain_week }
import ./ledger { Ledger, Week }
import ./money { Money }
import ./outlook { Plan, SoonerWay }
import ./penalty { Standing }

data Report {
  as_of: Date,
  claim_ends: Date,
  award: Money,
  paid: Money,
  remaining: Money,
  full_weeks_remaining: Int,
  outlook: Text,
  next_payment: NextPayment?,
  next_steps: List<Text>,
  cautions: List<Text>,
  sooner_ways: List<WayRow>,
  penalties: List<PenaltyRow>,
  excused: List<Excused>,
  weeks: List<WeekRow>,
}

Report is Json

data NextPayment { week_ending: Date, amount: Money }

data WayRow {
  earn: Money,
  next_payment: NextPayment,
  collectable: Money,
  next_steps: List<Text>,
  cautions: List<Text>,
}

data PenaltyRow { id: Text, in_force: Bool, explanation: Text }

data WeekRow {
  week: Int,
  ending: Date,
  outcome: Text,
  earnings: Money,
  severance: Money,
  paid: Money,
  balance: Money,
  explanation: Text,
}

pub fn json_report(statement: Statement) -> Text {
  ledger = statement.ledger
  report = Report {
    as_of: statement.as_of,
    claim_ends: statement.claim_ends,
    award: ledger.award.total,
    paid: ledger.total_paid(),
    remaining: ledger.balance,
    full_weeks_remaining: ledger.weeks_remaining().0,
    outlook: outlook_name(statement),
    next_payment: if statement.outlook is :payable(plan) { next_payment(plan) } else { none },
    next_steps: next_steps(statement),
    cautions: cautions(statement),
    sooner_ways: statement.sooner_ways.map(way => way_row(statement, way)),
    penalties: ledger.standings.map(standing => penalty_row(ledger, standing)),
    excused: statement.excused,
    weeks: ledger.weeks.map(week => week_row(ledger, week)),
  }

  "{json.pretty(json.encode(report))}\n"
}

fn outlook_name(statement: Statement) -> Str {
  match statement.outlook {
    :payable(_) => "payable"
    :out_of_time => "out_of_time"
    :award_used_up => "award_used_up"
    :claim_ended => "claim_ended"
  }
}

fn next_payment(plan: Plan) -> NextPayment {
  step = plan.next_payment()
  :collect(amount) = step.action else panic("the next payment is collected")
  NextPayment { week_ending: step.from, amount }
}

fn way_row(statement: Statement, way: SoonerWay) -> WayRow {
  WayRow {
    earn: way.earn,
    next_payment: next_payment(way.plan),
    collectable: way.plan.collectable,
    next_steps: plan_steps(way.plan),
    cautions: plan_cautions(statement, way.plan),
  }
}

fn penalty_row(ledger: Ledger, standing: Standing) -> PenaltyRow {
  PenaltyRow {
    id: standing.penalty.id,
    in_force: standing.is_in_force(ledger.next_week()),
    explanation: explain_standing(ledger, standing),
  }
}

fn week_row(ledger: Ledger, week: Week) -> WeekRow {
  outcome = match week.outcome {
    :paid => "paid"
    :waiting_week => "waiting_week"
    :penalty_week(_) => "penalty_week"
    :unpayable(obstacle) => obstacle.name
  }

  WeekRow {
    week: week.number,
    ending: week.facts.ending,
    outcome,
    earnings: week.facts.earnings,
    severance: week.facts.severance,
    paid: week.paid,
    balance: week.balance,
    explanation: explain_week(ledger, week),
  }
}
