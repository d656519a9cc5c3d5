// Exact amounts of money, and the rates that a program's rules apply to them.

pub module

pub type Usd = Decimal(2)
pub type Money = Usd where it >= 0
pub type PositiveMoney = Usd where it > 0

pub const most_money: Money = Usd.units(Int.max_value())

pub type Rate = Decimal(2)
pub type Percent = Rate where 0 <= it <= 100
pub type Multiple = Rate where it > 0

// Returns what's left of an amount after a deduction, which may use all of it.
pub fn left_after(amount: Money, deduction: Money) -> Money {
  if deduction >= amount { 0 } else { amount - deduction }
}

// Drops any fraction of a cent.
pub fn percent_of(amount: Money, percent: Percent) -> Money {
  claim result.units == amount.units * percent.units / 10_000

  Usd.units(Int(i128(amount.units) * percent.units / 10_000))
}

pub fn whole_dollars(amount: Money) -> Money { Usd.units(amount.units - amount.units % 100) }

pub fn dollars(amount: Money) -> Text { "${Usd(amount).text().with_commas()}" }

expect dollars(0) == "$0.00" and dollars(10_400.5) == "$10,400.50"
expect percent_of(100.01, 50) == 50 and percent_of(300, 66.67) == 200.01
expect whole_dollars(12.99) == 12
