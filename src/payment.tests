fn due_of_400(rules: Reductions, earnings: Money) -> Money { rules.apply(400, earnings).due }

test "earnings above the disregard come off the benefit" {
  rules = Reductions { disregard: 50, deduct_percent: 100 }
  expect due_of_400(rules, 0) == 400
  expect due_of_400(rules, 50) == 400
  expect due_of_400(rules, 50.01) == 399.99
  expect due_of_400(rules, 449.99) == 0.01
  expect due_of_400(rules, 450) == 0
  expect due_of_400(rules, 9000) == 0
}

test "the greatest disregard applies" {
  flat = Reductions { disregard: 25, deduct_percent: 100 }
  of_earnings = Reductions { ..flat, disregard_percent_of_earnings: 25 }
  expect due_of_400(of_earnings, 80) == 345
  expect due_of_400(of_earnings, 200) == 250
  expect due_of_400(Reductions { ..of_earnings, disregard_percent_of_benefit: 30 }, 200) == 320
}

test "a fraction of a cent isn't deducted" {
  expect due_of_400(Reductions { deduct_percent: 50 }, 100.01) == 350
}

test "the cutoff stops a payment that the deduction would leave" {
  rules = Reductions { deduct_percent: 50, earnings_cutoff: 400 }
  expect due_of_400(rules, 399.99) == 200.01
  expect due_of_400(rules, 400) == 0
}

test "a cutoff of zero forbids all work, but still pays a week without any" {
  rules = Reductions { deduct_percent: 50, earnings_cutoff: 0 }
  expect due_of_400(rules, 0) == 400 and due_of_400(rules, 0.01) == 0
}

test "rounding down to a dollar can leave nothing" {
  rules = Reductions { deduct_percent: 100, round_down_to_dollar: true }
  expect rules.apply(400, 10.25) == Worksheet { for_earnings: 10.25, for_rounding: 0.75, due: 389 }
  expect due_of_400(rules, 399.01) == 0
}
