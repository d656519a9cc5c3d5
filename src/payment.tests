fn due_of_400(rules: Reductions, earnings: Money) -> Money { rules.apply(400, earnings, 0).due }

test "earnings above the disregard come off the benefit" {
  rules = Reductions { disregard: 50, deduct_percent: 100, severance: :ignored }
  expect due_of_400(rules, 0) == 400
  expect due_of_400(rules, 50) == 400
  expect due_of_400(rules, 50.01) == 399.99
  expect due_of_400(rules, 449.99) == 0.01
  expect due_of_400(rules, 450) == 0
  expect due_of_400(rules, 9000) == 0
}

test "the greatest disregard applies" {
  flat = Reductions { disregard: 25, deduct_percent: 100, severance: :ignored }
  of_earnings = Reductions { ..flat, disregard_percent_of_earnings: 25 }
  expect due_of_400(of_earnings, 80) == 345
  expect due_of_400(of_earnings, 200) == 250
  expect due_of_400(Reductions { ..of_earnings, disregard_percent_of_benefit: 30 }, 200) == 320
}

test "a fraction of a cent isn't deducted" {
  expect due_of_400(Reductions { deduct_percent: 50, severance: :ignored }, 100.01) == 350
}

test "the cutoff stops a payment that the deduction would leave" {
  rules = Reductions { deduct_percent: 50, severance: :ignored, earnings_cutoff: 400 }
  expect due_of_400(rules, 399.99) == 200.01
  expect due_of_400(rules, 400) == 0
}

test "a cutoff of zero forbids all work, but still pays a week without any" {
  rules = Reductions { deduct_percent: 50, severance: :ignored, earnings_cutoff: 0 }
  expect due_of_400(rules, 0) == 400 and due_of_400(rules, 0.01) == 0
}

test "rounding down to a dollar can leave nothing" {
  rules = Reductions { deduct_percent: 100, severance: :ignored, round_down_to_dollar: true }
  expect rules.apply(400, 10.25, 0)
    == Worksheet { for_severance: 0, for_earnings: 10.25, for_rounding: 0.75, due: 389 }
  expect due_of_400(rules, 399.01) == 0
}

test "severance is ignored, deducted with no disregard, or blocks the week" {
  ignoring = Reductions { disregard: 50, deduct_percent: 100, severance: :ignored }
  expect ignoring.apply(400, 0, 900).due == 400

  deducting = Reductions { ..ignoring, severance: :deducted }
  expect deducting.apply(400, 0, 30).due == 370
  expect deducting.apply(400, 150, 30).due == 270
  expect deducting.apply(400, 300, 300)
    == Worksheet { for_severance: 300, for_earnings: 100, for_rounding: 0, due: 0 }

  blocking = Reductions { ..ignoring, severance: :blocks_week }
  expect blocking.apply(400, 0, 0.01).due == 0 and blocking.apply(400, 0, 0).due == 400
}

test "the earnings limit is the last cent at which something is due" {
  rules = Reductions { disregard: 50, deduct_percent: 100, severance: :deducted }
  expect rules.earnings_limit(400, 0) == 449.99
  expect rules.earnings_limit(400, 150) == 299.99
  expect Reductions { ..rules, round_down_to_dollar: true }.earnings_limit(400, 0) == 449
  expect Reductions { ..rules, earnings_cutoff: 400 }.earnings_limit(400, 0) == 399.99
  expect Reductions { ..rules, deduct_percent: 0 }.earnings_limit(400, 0) is none
}
