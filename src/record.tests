import ./benefits { replay }
import ./history { Repayment }
import ./samples { record_of, three_weeks_in }

test "what was sent and the earlier debt are refused only if they can't be added up" {
  var record = record_of([most_money - 1, 1])
  _ = replay(Case { ..three_weeks_in(), agency: record })

  record.earlier_debt = 0.01
  expect replay(Case { ..three_weeks_in(), agency: record }) fails :sent_too_large
}

test "what was repaid is refused only if it can't be added to the covered weeks' benefits" {
  var case = three_weeks_in(), record = record_of([])
  case.award.total = each(1000, most_money)
  record.repaid = [Repayment { date: case.as_of, amount: most_money - min(case.award.total, 1200) }]
  _ = replay(Case { ..case, agency: record })

  record.repaid.push(Repayment { date: case.award.starts, amount: 0.01 })
  expect replay(Case { ..case, agency: record }) fails :repaid_too_large
}
