import ./benefits { read_case, replay }
import ./random_cases { random_case }
import ./samples { day }

const example: Str = embed "../examples/penalties.json"

test "the example's report has its totals, its next payment and each week's outcome" {
  report = json.decode<Report>(json_report(replay(read_case(example))))
  expect (report.paid, report.remaining, report.full_weeks_remaining) == (1079.75, 9320.25, 23)
  expect report.outlook == "payable"
  expect report.next_payment == NextPayment { week_ending: day("2026-03-28"), amount: 400 }
  expect report.penalties.map(penalty => "{penalty.id} {penalty.in_force}") == ["warehouse true"]
  expect report.weeks[1..4].map(week => week.outcome) == ["other_income", "waiting_week", "paid"]
  expect report.weeks[2].severance == 150 and report.weeks[3].earnings == 170.25
}

test "the amounts that are written add up to the award" (seed: u64) {
  case = random_case(seed)
  report = json.decode<Report>(json_report(replay(case)))
  expect report.weeks.sum(week => week.paid.units) == report.paid.units
  expect report.paid + report.remaining == case.award.total
  expect not report.next_steps.is_empty()
}
