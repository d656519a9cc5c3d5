import ./benefits { read_case, replay }
import ./history { Case }
import ./model { model_account, model_weeks }
import ./random_cases { case_with_record, random_case }
import ./samples {
  a_third_recovered, agreed_long_ago, claimed_through, cleared_after_the_record, day,
  disqualification, doubtful_history, kept_beyond_half_share, no_money_by_waiting, overpaid,
  overpaid_with_severance, owed_back_pay, sent_beyond_the_award, two_sooner_ways, two_weeks_paid,
  with_agreement,
}

const example: Str = embed "../examples/penalties.json"

test "the example's report has its totals, its next payment and each week's outcome" {
  report = json.decode<Report>(json_report(replay(read_case(example))))
  expect (report.paid, report.remaining, report.full_weeks_remaining) == (1079.75, 9320.25, 23)
  expect report.outlook == "payable"
  expect report.next_payment == NextPayment { week_ending: day("2026-03-28"), amount: 400 }
  expect report.penalties.map(penalty => "{penalty.id} {penalty.in_force}") == ["warehouse true"]
  expect report.weeks[1..4].map(week => week.outcome) == ["other_income", "waiting_week", "paid"]
  expect report.weeks[2].severance == 150 and report.weeks[3].earnings == 170.25
}

test "the amounts that are written add up to the award" (seed: u64) {
  case = random_case(seed)
  report = json.decode<Report>(json_report(replay(case)))
  expect report.weeks.sum(week => week.paid.units) == report.paid.units
  expect report.paid + report.remaining == case.award.total
  expect not report.next_steps.is_empty()
}

fn report_on(case: Case) -> Report { json.decode<Report>(json_report(replay(case))) }

test "each week's row has the date, the payment and the balance that the plain model gives" (
  seed: u64,
) {
  case = random_case(seed)
  rows = report_on(case).weeks
  weeks = model_weeks(case)
  expect rows.size == weeks.size

  var left = case.award.total.units
  for index, week in weeks {
    row = rows[index]
    left -= week.paid
    expect (row.week, row.ending.day_number()) == (index + 1, week.last_day)
    expect (row.paid.units, row.balance.units) == (week.paid, left)
    expect (row.outcome == "paid") == (week.paid > 0)
    expect (row.outcome == "waiting_week") == (week.served == "waiting")
    expect (row.outcome == "penalty_week") == (week.served != "" and week.served != "waiting")
  }
}

test "a report without a plan says why, and promises no payment" {
  (case, outlook) = each(
    (Case { ..claimed_through(51), claims: [] }, "out_of_time"),
    (claimed_through(27), "award_used_up"),
    (claimed_through(52), "claim_ended"),
  )
  report = report_on(case)
  expect report.outlook == outlook and report.next_payment is none
  expect (report.as_of, report.claim_ends) == (case.as_of, day("2027-01-02"))
}

test "a penalty isn't in force once its last week has been served" {
  last_week = each(3, 4)
  case = Case { ..claimed_through(last_week), decisions: [disqualification("a", "misconduct", 3)] }
  expect report_on(case).penalties[0].in_force == (last_week == 3)
}

test "the full weeks remaining are no more than the claim has left" {
  (as_of, weeks) = each(("2026-01-24", 24), ("2026-12-14", 3), ("2027-01-02", 0))
  report = report_on(two_weeks_paid(as_of))
  expect (report.remaining, report.full_weeks_remaining) == (9600, weeks)
}

test "each sooner way has its own amount, payment, total, steps and cautions" {
  var case = two_sooner_ways()
  case.award.total = 20_000
  ways = report_on(case).sooner_ways
  expect ways.map(way => way.earn) == [20, 4000]
  expect ways[1] == WayRow {
    earn: 4000,
    next_payment: NextPayment { week_ending: day("2026-02-07"), amount: 400 },
    collectable: 19_200,
    next_steps: [
      "Earn $4,000.00 more in new work, from the week ending 2026-01-31 on.",
      "Claim the week ending 2026-02-07 to be paid $400.00, if nothing more is earned in it.",
    ],
    cautions: [
      "These dates suppose that it's all earned in that week. Taking longer may move them back, or lose the payment.",
      "A claimed week counts only if the worker is available for work, and earns at most $449.99 in it.",
      "On this plan, $19,200.00 of the remaining $20,000.00 can be paid before the claim ends.",
    ],
  }
}

test "the list of sooner ways is there even when it's empty" {
  case = each(read_case(example), claimed_through(52))
  expect json_report(replay(case)).contains(`"sooner_ways": []`)
}

// Returns these members of an object as they're written, with "-" for one that's left out.
fn members(object: json.Node, names: Str) -> Text {
  names.words().map(name => object.get(name)?.json() else "-").join(" ")
}

fn written(case: Case, names: Str) -> Text {
  members(json.parse(json_report(replay(case))).root(), names)
}

const totals = "paid remaining sent overpaid back_pay"
const prospects = "next_payment first_money debt_left"

test "the account's totals are written beside what was paid" {
  expect written(overpaid(), totals) == "0.00 10400.00 1200.00 1200.00 0.00"
  expect written(a_third_recovered(), totals) == "0.00 10400.00 1200.00 1100.00 0.00"
  expect written(owed_back_pay(), totals) == "1200.00 9200.00 400.00 0.00 1200.00"
  expect written(kept_beyond_half_share(), totals) == "1200.00 9200.00 450.00 0.00 250.00"
  expect written(cleared_after_the_record(), totals) == "1100.00 9300.00 0.00 550.00 0.00"
  expect written(sent_beyond_the_award(), totals) == "1000.00 0.00 1200.00 200.00 0.00"
}

test "the first money and the debt left are written beside each next payment, null or not" {
  all_kept = `{"week_ending":"2026-01-31","amount":400.00,"kept":400.00}`
  expect written(overpaid(), prospects)
    == all_kept + ` {"week_ending":"2026-02-21","amount":400.00} 0.00`
  expect written(overpaid_with_severance(), prospects)
    == all_kept + ` {"week_ending":"2026-02-21","amount":150.00} 0.00`
  expect written(a_third_recovered(), prospects)
    == `{"week_ending":"2026-01-31","amount":400.00,"kept":133.32} {"week_ending":"2026-01-31","amount":266.68} 0.00`
  expect written(cleared_after_the_record(), prospects)
    == `{"week_ending":"2026-01-31","amount":400.00,"kept":0.00} {"week_ending":"2026-01-31","amount":400.00} 0.00`
  expect written(sent_beyond_the_award(), "outlook {prospects}")
    == `"award_used_up" null null 200.00`
  expect written(Case { ..owed_back_pay(), as_of: day("2027-01-02") }, "outlook {prospects}")
    == `"claim_ended" null null 0.00`

  report = json.parse(json_report(replay(no_money_by_waiting())))
  expect members(report.root(), prospects)
    == `{"week_ending":"2026-12-19","amount":400.00,"kept":400.00} null 300.00`
  expect members(report.at("sooner_ways").item(0), "collectable {prospects}")
    == `10400.00 {"week_ending":"2026-02-07","amount":400.00,"kept":400.00} {"week_ending":"2026-02-28","amount":100.00} 0.00`
}

test "with no plan, the debt left is what the weeks after the record leave of the overpayment" {
  var case = with_agreement(overpaid())
  case.rules.benefit_year_weeks = 4
  case.as_of = day("2026-01-31")
  case.claims = claimed_through(4).claims
  expect written(case, "outlook overpaid {prospects}") == `"claim_ended" 1200.00 null null 1100.00`
  expect report_on(case).cautions == [
    "$1,100.00 of the debt is left.",
    "This supposes that the agency has kept $100.00 of weeks that its record doesn't cover. If it hasn't, that much more is owed.",
  ]
}

test "a week's sent is null if the record doesn't cover it" {
  report = json.parse(json_report(replay(cleared_after_the_record())))
  expect List.filled_by(3, at => members(report.at("weeks").item(at), "paid sent kept"))
    == ["400.00 0.00 400.00", "300.00 null 300.00", "400.00 null 250.00"]
  expect report.at("weeks").item(2).at("explanation").text().contains("keeps $250.00")
}

test "an agreement changes the amounts that are written, and adds no field" {
  expect written(agreed_long_ago(), totals) == "1100.00 9300.00 0.00 250.00 0.00"
  expect written(agreed_long_ago(), prospects)
    == `{"week_ending":"2026-01-31","amount":400.00,"kept":50.00} {"week_ending":"2026-01-31","amount":350.00} 0.00`
  expect report_on(agreed_long_ago()).weeks.map(row => row.kept) == [400, 100, 100]

  too_late_to_matter = with_agreement(no_money_by_waiting(), from: "2027-01-03")
  expect json_report(replay(too_late_to_matter)) == json_report(replay(no_money_by_waiting()))
}

test "what's written of the account is what the plain model gives" (seed: u64) {
  case = case_with_record(seed)
  report = report_on(case)
  (debt, entries) = model_account(case)
  expect (report.overpaid?.units, report.back_pay?.units) == (max(debt, 0), max(-debt, 0))
  expect report.weeks.map(row => ((row.sent else none)?.units, row.kept?.units))
    == entries.map(entry => (entry.sent, some(entry.kept)))
}

test "nothing about the agency is written without its record, and nothing is null" (seed: u64) {
  text = json_report(replay(random_case(seed)))
  for word in "sent overpaid back_pay kept first_money debt_left null".words() {
    expect not text.contains(word)
  }
}

test "the warnings about the history end the cautions, whatever the outlook" {
  var case = doubtful_history()
  outlook = each("payable", "out_of_time", "award_used_up", "claim_ended")
  match outlook {
    "out_of_time" => case.rules.benefit_year_weeks = 7
    "award_used_up" => case.award.total = 800
    "claim_ended" => case.rules.benefit_year_weeks = 6
    else => {}
  }

  report = report_on(case)
  warnings = report.cautions.last_items(3)
  expect report.outlook == outlook
  expect warnings[0].contains("has kept $400.00")
  expect warnings[1].contains("may have kept $400.00")
  expect warnings[2].starts_with("Earnings of $900.00")
  expect report.sooner_ways.all(way => not way.cautions.any(line => warnings.has(line)))
}
