// Says in plain words what became of a week, and where a penalty stands.

pub module

import ./account { Account, Entry }
import ./decisions { Excused }
import ./ledger { Ledger, Obstacle, Week }
import ./money { Money, dollars }
import ./payment { Reductions }
import ./penalty { Standing }

// Given the statement's account, it also says what the agency sent and kept.
pub fn explain_week(ledger: Ledger, week: Week, account: Account? = none) -> Text {
  rules = ledger.rules.reductions
  var text = match week.outcome {
    :paid => explain_payment(rules, week)
    :waiting_week => "Served as a waiting week, with {left_to_serve(week.waiting_weeks_left)}."
    :penalty_week(position) =>
      "Served as a penalty week for \"{ledger.standings[position].penalty.id}\"."
    :unpayable(obstacle) =>
      "Not payable: {explain_obstacle(rules, week, obstacle)}{filing_too(rules, week, obstacle)}."
  }

  for standing in week.standings {
    text.add(" Penalty \"{standing.penalty.id}\" {what_is_owed(standing)}.")
  }

  if account?.entry_for(week) is some(entry) and explain_entry(week, entry) is some(more) {
    text.add(" {more}")
  }

  text
}

// Returns none if the agency had nothing to do with the week.
fn explain_entry(week: Week, entry: Entry) -> Text? {
  sent = entry.sent
    else return if entry.kept > 0 { explain_kept(week.paid, entry.kept) } else { none }
  if sent == 0 and week.paid == 0 { return none }

  var text = "The agency sent {dollars(sent)}"
  if entry.too_much > 0 { text.add(", which was {dollars(entry.too_much)} too much") }
  if entry.kept > 0 { text.add(" and kept {dollars(entry.kept)} for the debt") }
  excesses = excesses_in(entry)
  if not excesses.is_empty() { text.add(", which was {excesses.join(" and ")}") }

  if entry.too_little == 0 { return "{text}." }
  too_little = "{dollars(entry.too_little)} too little"
  if entry.kept > 0 {
    "{text}. Besides that, it sent {too_little}."
  } else {
    "{text}, which was {too_little}."
  }
}

fn excesses_in(entry: Entry) -> List<Text> {
  var parts = List<Text>()
  if entry.kept_beyond_share > 0 {
    parts.push("{dollars(entry.kept_beyond_share)} more than the rules allow")
  }

  if entry.kept_beyond_agreement > 0 {
    parts.push("{dollars(entry.kept_beyond_agreement)} more than was agreed")
  }

  parts
}

// Returns a sentence about a payment that comes after the agency's record.
internal fn explain_kept(paid: Money, kept: Money) -> Text {
  share = if kept == 0 { "none of it" } else { "{dollars(kept)} for the debt" }
  "The agency keeps {share}, so the worker gets {dollars(paid - kept)}."
}

pub fn explain_standing(ledger: Ledger, standing: Standing) -> Text {
  penalty = standing.penalty
  subject = "\"{penalty.id}\" ({penalty.rule}, from {penalty.from})"
  if standing.is_met() { return "{subject} is over." }
  lifted = penalty.lifted_in_week else return "{subject} {what_is_owed(standing)}."
  if lifted < 1 { return "{subject} was lifted before the claim began." }
  if lifted <= ledger.next_week() { return "{subject} was lifted from week {lifted}." }
  if penalty.until_lifted {
    return "{subject} {what_is_owed(standing)}, from week {lifted}."
  }

  "{subject} {what_is_owed(standing)}, but will be lifted from week {lifted} in any case."
}

pub fn explain_excuse(excused: Excused) -> Text {
  match excused.excuse {
    :good_cause => "\"{excused.id}\" carries no penalty, since the refusal had good cause."
    :reversed => "\"{excused.id}\" was reversed, so the weeks are replayed without it."
  }
}

// Returns the rest of a sentence about a penalty.
fn what_is_owed(standing: Standing) -> Text {
  if standing.is_met() { return "is over" }
  if standing.penalty.until_lifted { return "lasts until it's lifted" }
  weeks = "{standing.weeks_left.with_noun("week", "weeks")} served"
  earnings = "{dollars(standing.earnings_left)} of new earnings"
  if standing.earnings_left == 0 { return "still needs {weeks}" }
  if standing.weeks_left == 0 { return "still needs {earnings}" }
  match standing.penalty.ends_with {
    :either => "still needs {weeks} or {earnings}"
    :both => "still needs {earnings} and then {weeks}"
  }
}

fn left_to_serve(weeks: Int) -> Text {
  if weeks == 0 { "none left to serve" } else { "{weeks} left to serve" }
}

fn explain_payment(rules: Reductions, week: Week) -> Text {
  reductions = reductions_of(week)
  if week.paid < week.worksheet.due {
    reason = if reductions.is_empty() { "" } else { " after deducting {reductions}" }
    return "Paid what was left of the award, though {dollars(week.worksheet.due)} was due{reason}."
  }

  if not reductions.is_empty() { return "Paid in part, after deducting {reductions}." }
  if week.facts.earnings == 0 { return "Paid in full." }

  earnings = "earnings of {dollars(week.facts.earnings)}"
  if rules.deducts_for_earnings() { return "Paid in full: {earnings} were too low to reduce it." }
  proviso =
    rules.earnings_cutoff.map(cutoff => ", which were under the cutoff of {dollars(cutoff)}")
  "Paid in full: nothing is deducted for {earnings}{proviso else ""}."
}

fn explain_obstacle(rules: Reductions, week: Week, obstacle: Obstacle) -> Text {
  match obstacle {
    :claim_ended => "the claim had ended"
    :award_used_up => "the award was used up"
    :unclaimed => "no weekly claim was filed"
    :unavailable => "the worker wasn't available for work"
    :disqualified => "the worker was disqualified"
    :other_income =>
      explain_cutoff(rules, week) else "nothing was left after deducting {reductions_of(week)}"
  }
}

// Returns none if the cutoff took nothing, as when severance had already taken the whole benefit.
fn explain_cutoff(rules: Reductions, week: Week) -> Text? {
  cutoff = try rules.cutoff_reached_by(week.facts.earnings)
  if week.worksheet.for_earnings == 0 { return none }
  reached = "earnings of {dollars(week.facts.earnings)} reached the cutoff of {dollars(cutoff)}"
  if week.worksheet.for_severance == 0 { return reached }
  "{reached}, which took what was left after deducting {severance_deduction(week)}"
}

// Mentions a filing that would have stopped the week even without its obstacle.
fn filing_too(rules: Reductions, week: Week, obstacle: Obstacle) -> Text {
  if obstacle is :unclaimed | :unavailable { return "" }
  match week.facts.filing {
    :claimed => ""
    :unclaimed => ", and {explain_obstacle(rules, week, :unclaimed)}"
    :claimed_unavailable => ", and {explain_obstacle(rules, week, :unavailable)}"
  }
}

// Returns "" if the benefit wasn't reduced.
fn reductions_of(week: Week) -> Text {
  sheet = week.worksheet
  var parts = List<Text>()
  if sheet.for_severance > 0 { parts.push(severance_deduction(week)) }
  if sheet.for_earnings > 0 {
    parts.push("{dollars(sheet.for_earnings)} for earnings of {dollars(week.facts.earnings)}")
  }

  if sheet.for_rounding > 0 { parts.push("{dollars(sheet.for_rounding)} to round down") }
  parts.join(" and ")
}

fn severance_deduction(week: Week) -> Text {
  "{dollars(week.worksheet.for_severance)} for severance of {dollars(week.facts.severance)}"
}
