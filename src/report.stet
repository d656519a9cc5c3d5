// Lays out a statement for a person to read.

pub module

import ./account { Account }
import ./advice { cautions, next_steps, plan_cautions, plan_steps }
import ./benefits { Statement }
import ./explain { explain_excuse, explain_standing, explain_week }
import ./ledger { Ledger }
import ./money { dollars }
import ./outlook { SoonerWay }

pub fn text_report(statement: Statement) -> Text {
  sections: List<Text> = [
    summary(statement),
    section("Next steps", numbered(next_steps(statement))),
    section("Keep in mind", cautions(statement)),
    section(
      "Sooner, with more work",
      statement.sooner_ways.flat_map(way => way_lines(statement, way)),
    ),
    penalty_list(statement),
    week_table(statement.ledger, statement.account),
  ]
  sections.filter(text => not text.is_empty()).join("\n")
}

fn summary(statement: Statement) -> Text {
  ledger = statement.ledger
  award = ledger.award
  var lines: List<Text> = [
    "As of:       {statement.as_of}",
    "Award:       {dollars(award.total)}, at {dollars(award.weekly_benefit)} a week",
    "Paid:        {dollars(ledger.total_paid())}",
  ]
  if statement.account is some(account) { lines += account_lines(account) }
  lines.push("Remaining:   {balance_in_weeks(ledger)}")
  lines.push("Claim ends:  {statement.claim_ends}")
  "{lines.join("\n")}\n"
}

fn account_lines(account: Account) -> List<Text> {
  through = account.through.map(date => ", through {date}") else ""
  var lines: List<Text> = ["Sent:        {dollars(account.sent)}{through}"]
  if account.overpaid > 0 { lines.push("Overpaid:    {dollars(account.overpaid)}") }
  if account.back_pay > 0 { lines.push("Back pay:    {dollars(account.back_pay)}") }
  if account.agreement is some(agreed) {
    lines.push("Agreed:      {dollars(agreed.per_week)} a week, from {agreed.from}")
  }

  lines
}

fn balance_in_weeks(ledger: Ledger) -> Text {
  (full_weeks, left_over) = ledger.weeks_remaining()
  balance = dollars(ledger.balance)
  if full_weeks == ledger.weeks_left_in_year() and left_over > 0 {
    if full_weeks == 0 { return "{balance}, but the claim has ended" }
    return "{balance}, but the claim has only {full_weeks.with_noun("week", "weeks")} left"
  }

  if full_weeks == 0 { return balance }
  in_weeks = "{balance}, which is {full_weeks.with_noun("full week", "full weeks")}"
  if left_over == 0 { in_weeks } else { "{in_weeks} and {dollars(left_over)}" }
}

fn way_lines(statement: Statement, way: SoonerWay) -> List<Text> {
  in_all = "{dollars(way.plan.collectable)} can be paid in all before the claim ends"
  details = numbered(plan_steps(way.plan)) + plan_cautions(statement, way.plan)
  ["With {dollars(way.earn)} of new earnings, {in_all}:"] + details.map(line => "  {line}")
}

fn penalty_list(statement: Statement) -> Text {
  ledger = statement.ledger
  lines = ledger.standings.map(standing => explain_standing(ledger, standing))
    + statement.excused.map(excused => explain_excuse(excused))
  section("Penalties", lines)
}

fn numbered(lines: [Text]) -> List<Text> {
  List.filled_by(lines.size, index => "{index + 1}. {lines[index]}")
}

// Returns "" if there are no lines.
fn section(title: Str, lines: [Text]) -> Text {
  if lines.is_empty() { "" } else { "{title}\n  {lines.join("\n  ")}\n" }
}

fn week_table(ledger: Ledger, account: Account?) -> Text {
  if ledger.weeks.is_empty() { return "" }
  width = max(dollars(ledger.award.total).size, "Balance".size)
  var lines = "Week  Ending      {"Paid".pad_start(width)}  {"Balance".pad_start(width)}  Why\n"
  for week in ledger.weeks {
    // Someone who asks long after the claim ended doesn't need a line for each week since.
    is_idle = week.facts.filing is :unclaimed and (account?.entry_for(week).sent else 0) == 0
    if week.outcome == :unpayable(:claim_ended) and is_idle { continue }

    number = "{week.number}".pad_start(4)
    paid = dollars(week.paid).pad_start(width)
    balance = dollars(week.balance).pad_start(width)
    lines.add(
      "{number}  {week.facts.ending}  {paid}  {balance}  {explain_week(ledger, week, account)}\n"
    )
  }

  lines
}
