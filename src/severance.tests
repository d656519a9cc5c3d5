import ./samples { day }

fn shares(total: Money, per_week: PositiveMoney?) -> List<Money> {
  severance = Severance { from: day("2026-01-07"), total, per_week }
  [-1, 0, 1, 2, 3].map(offset => severance.share(offset))
}

test "severance is spread at its weekly rate, and the last week gets the rest" {
  expect shares(2100.01, 900) == [0, 900, 900, 300.01, 0]
  expect shares(1800, 900) == [0, 900, 900, 0, 0]
  expect shares(100, 900) == [0, 100, 0, 0, 0]
}

test "a lump sum belongs to one week" { expect shares(2100, none) == [0, 2100, 0, 0, 0] }
