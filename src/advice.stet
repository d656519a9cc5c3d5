// Puts a statement's outlook into words.

pub module

import time { Date }
import ./benefits { Statement }
import ./explain { explain_kept }
import ./ledger { Ledger }
import ./money { Money, dollars }
import ./outlook { Plan, Step }

// Returns at least one step. The first is the one to take now.
pub fn next_steps(statement: Statement) -> List<Text> {
  var steps: List<Text> = match statement.outlook {
    :payable(plan) => plan_steps(plan)
    :out_of_time => out_of_time_steps(statement)
    :claim_ended => claim_ended_steps(statement)
    :award_used_up => [
      "The award is used up. Ask about an extension, or file a new claim after {statement.claim_ends}.",
    ]
  }

  back_pay = back_pay_in(statement)
  if back_pay > 0 {
    steps.push("Ask the agency for {dollars(back_pay)} of back pay.")
  }

  steps
}

fn back_pay_in(statement: Statement) -> Money { statement.account?.back_pay else 0 }

// The outlook is only about the coming weeks. A missed week or back pay may still bring money, so
// neither this nor `claim_ended_steps` tells a worker who has one that nothing more can be paid.
fn out_of_time_steps(statement: Statement) -> List<Text> {
  ledger = statement.ledger
  asks = [lifting_advice(ledger), missed_week_advice(ledger)].filter_map(ask => ask)
  opening = match asks.size {
    0 => "No"
    1 => "Without that, no"
    else => "Without either, no"
  }

  week = if back_pay_in(statement) > 0 { "coming week" } else { "week" }
  ends = statement.claim_ends
  asks + ["{opening} {week} can be paid before this claim ends. File a new claim after {ends}."]
}

fn claim_ended_steps(statement: Statement) -> List<Text> {
  asks = [missed_week_advice(statement.ledger)].filter_map(ask => ask)
  verdict = if back_pay_in(statement) > 0 {
    "This claim has ended."
  } else if asks.is_empty() {
    "This claim has ended, so nothing more can be paid on it."
  } else {
    "Without that, nothing more can be paid on this claim, which has ended."
  }

  asks + ["{verdict} File a new claim."]
}

fn lifting_advice(ledger: Ledger) -> Text? {
  ids = ledger.standings
    .filter(standing => standing.penalty.lasts_through(ledger.rules.benefit_year_weeks))
    .map(standing => "\"{standing.penalty.id}\"")
  if ids.is_empty() { return none }
  "Ask the agency to lift {ids.join(" and ")}, which would otherwise outlast this claim."
}

// Returns the steps of any plan, such as a sooner way's.
pub fn plan_steps(plan: Plan) -> List<Text> {
  var lines = plan.steps.map(step => describe_step(plan, step))
  if plan.recovery is some(recovery) and recovery.first_money is none {
    lines.push("No week will bring money on this plan, since the agency keeps every payment.")
  }

  lines
}

fn describe_weeks(count: Int, from: Date, through: Date) -> Text {
  if count == 1 { "the week ending {from}" } else { "the {count} weeks ending {from} to {through}" }
}

fn describe_step(plan: Plan, step: Step) -> Text {
  weeks = describe_weeks(step.weeks, step.from, step.through)
  match step.action {
    :earn(amount) => "Earn {dollars(amount)} more in new work, from {weeks} on."
    :wait_for_lifting => "Wait out the disqualification, which still covers {weeks}."
    :wait_for_severance => "Wait out the severance, which leaves nothing to pay for {weeks}."
    :serve_penalty(id) => "Claim {weeks}, unpaid, to serve the penalty \"{id}\"."
    :serve_waiting => "Claim {weeks}, unpaid, to serve the waiting period."
    :collect(amount) => describe_payment(plan, step, amount, weeks)
  }
}

// What's kept is mentioned only if the case has the agency's record.
fn describe_payment(plan: Plan, step: Step, amount: Money, weeks: Str) -> Text {
  has_record = plan.recovery is not none
  var text = "Claim {weeks} to be paid {dollars(amount)}"
  if step.weeks > 1 {
    text.add(" each, if nothing more is earned in them.")

    // The steps stop at the first money, so none of a run's weeks brings any.
    if has_record { text.add(" The agency keeps all of that for the debt.") }
  } else {
    text.add(", if nothing more is earned in it.")
    if has_record { text.add(" {explain_kept(amount, step.kept)}") }
  }

  text
}

// Returns what the steps depend on, and anything else that the worker should know.
pub fn cautions(statement: Statement) -> List<Text> {
  outlook_cautions(statement) + history_warnings(statement)
}

fn outlook_cautions(statement: Statement) -> List<Text> {
  if statement.outlook is :payable(plan) { return plan_cautions(statement, plan) }

  var lines = List<Text>()
  if statement.outlook is :out_of_time {
    lines.push("That's so even if each coming week is claimed, whatever new earnings are made.")
  }

  if debt_caution(statement, plan: none) is some(line) { lines.push(line) }
  lines
}

// Returns the cautions for any of a statement's plans, such as a sooner way's.
pub fn plan_cautions(statement: Statement, plan: Plan) -> List<Text> {
  var lines = List<Text>()
  earning_steps = plan.steps.filter(step => step.action is :earn(_))
  if earning_steps.size == 1 {
    lines.push(
      "These dates suppose that it's all earned in that week. Taking longer may move them back, or lose the payment."
    )
  } else if earning_steps.size > 1 {
    lines.push(
      "These dates suppose that each amount is earned in its own week. Earning it sooner or later may lose the payment."
    )
  }

  limit = plan.usual_limit.map(most => ", and earns at most {dollars(most)} in it") else ""
  lines.push("A claimed week counts only if the worker is available for work{limit}.")
  for run in plan.lower_limits {
    weeks = describe_weeks(run.weeks, run.from, run.through)
    each_week = if run.weeks == 1 { "" } else { "each of " }
    lines.push(
      "Because of severance, the limit on earnings is {dollars(run.most)} for {each_week}{weeks}."
    )
  }

  balance = statement.ledger.balance
  if plan.collectable < balance {
    lines.push(
      "On this plan, {dollars(plan.collectable)} of the remaining {dollars(balance)} can be paid before the claim ends."
    )
  }

  if debt_caution(statement, plan) is some(line) { lines.push(line) }
  if missed_week_advice(statement.ledger) is some(ask) { lines.push(ask) }
  lines
}

// Says what becomes of the debt on a plan. If there's no plan, or the weeks that have ended cleared
// the debt, it says where it stands now. Returns none if nothing was overpaid.
fn debt_caution(statement: Statement, plan: read Plan?) -> Text? {
  now = try statement.account?.debt
  if now.left == 0 {
    return now.cleared_in.map(
      date => "The week ending {date} cleared the debt, so none of it is left."
    )
  }

  if plan is none { return "{dollars(now.left)} of the debt is left." }

  at_end = try plan?.recovery?.debt
  result = if at_end.cleared_in is some(date) {
    "the week ending {date} clears the debt"
  } else {
    "{dollars(at_end.left)} of the debt is left when payments end"
  }

  "On this plan, {result}, if later weeks are claimed with no more earnings."
}

// A week is claimed after it ends, so the latest one may well be open still.
fn missed_week_advice(ledger: Ledger) -> Text? {
  if ledger.balance == 0 { return none }
  missed = ledger.missed_weeks()
  latest = try missed.last()
  if missed.size == 1 {
    return "The week ending {latest} lacks only a claim. Ask whether it can still be filed."
  }

  "{missed.size} weeks lack only a claim, the latest ending {latest}. Ask whether they can still be filed."
}

// These are about what has happened already, so they hold whatever the outlook, and no way repeats
// them.
fn history_warnings(statement: Statement) -> List<Text> {
  var lines = List<Text>()
  supposed = statement.account?.supposedly_kept() else 0
  if supposed > 0 {
    lines.push(
      "This supposes that the agency has kept {dollars(supposed)} of weeks that its record doesn't cover. If it hasn't, that much more is owed."
    )
  }

  more = statement.account?.maybe_kept_more else 0
  if more > 0 {
    lines.push(
      "Before the worker's repayment, the agency may have kept {dollars(more)} more than is shown. Ask for its record, and for any such money back."
    )
  }

  if statement.early_earnings is some(early) {
    lines.push(
      "Earnings of {dollars(early.total)} are dated before the award starts, the earliest on {early.earliest}, so they reduce no week. Check the dates."
    )
  }

  lines
}
