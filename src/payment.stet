// Works out how much of the weekly benefit is left after a week's other income.

pub module

import ./money { Money, Percent, left_after, most_money, percent_of, whole_dollars }

// Whether a week's severance is left out, comes off dollar for dollar, or leaves nothing to pay.
pub type SeveranceRule = ignored | deducted | blocks_week

// How a program reduces a week's payment.
pub data Reductions {
  // The greatest of these three is the part of a week's earnings that doesn't count.
  disregard: Money = 0,
  disregard_percent_of_benefit: Percent = 0,
  disregard_percent_of_earnings: Percent = 0,

  // The share of the other earnings that's deducted.
  deduct_percent: Percent,

  // Earnings of this much or more leave nothing to pay, whatever the deduction would be.
  earnings_cutoff: Money? = none,

  severance: SeveranceRule,
  round_down_to_dollar: Bool = false,
}

// How a week's benefit was reduced. `due` is what the week is worth if nothing else stops it.
pub data Worksheet { for_severance: Money, for_earnings: Money, for_rounding: Money, due: Money }

fn Reductions.disregarded(self, benefit: Money, earnings: Money) -> Money {
  of_benefit = percent_of(benefit, @disregard_percent_of_benefit)
  of_earnings = percent_of(earnings, @disregard_percent_of_earnings)
  max(@disregard, max(of_benefit, of_earnings))
}

// Whether any earnings would be deducted from, leaving the cutoff aside.
internal fn Reductions.deducts_for_earnings(self) -> Bool {
  @deduct_percent > 0 and @disregard_percent_of_earnings < 100
}

// Returns the cutoff, if these earnings reach it.
internal fn Reductions.cutoff_reached_by(self, earnings: Money) -> Money? {
  cutoff = try @earnings_cutoff
  if earnings > 0 and earnings >= cutoff { cutoff } else { none }
}

fn Reductions.earnings_deduction(self, benefit: Money, earnings: Money) -> Money {
  if @cutoff_reached_by(earnings) is not none { return benefit }
  counted = left_after(earnings, @disregarded(benefit, earnings))
  percent_of(counted, @deduct_percent)
}

fn Reductions.severance_deduction(self, benefit: Money, severance: Money) -> Money {
  match @severance {
    :ignored => 0
    :deducted => min(benefit, severance)
    :blocks_week => if severance > 0 { benefit } else { 0 }
  }
}

pub fn Reductions.apply(self, benefit: Money, earnings: Money, severance: Money) -> Worksheet {
  // Severance comes off first, then earnings, and then any cents, each by just what its rule says.
  claim result.for_severance.units == min(benefit.units, @cents_for_severance(benefit, severance))
  claim result.for_earnings.units
    == min(benefit.units - result.for_severance.units, @cents_for_earnings(benefit, earnings))
  claim if @round_down_to_dollar { result.due.units % 100 == 0 } else { result.for_rounding == 0 }

  // Every cent of the benefit is either due or explained.
  claim result.due + result.for_severance + result.for_earnings + result.for_rounding == benefit

  // No more is deducted than came in, except by a rule that stops the whole week.
  claim result.for_earnings <= earnings or (@earnings_cutoff is some(cutoff) and earnings >= cutoff)
  claim result.for_severance <= severance or (@severance is :blocks_week and severance > 0)
  claim result.for_rounding < 1

  // A worker with no other income loses nothing but the cents.
  claim if earnings == 0 and severance == 0 { result.due + result.for_rounding == benefit }

  for_severance = @severance_deduction(benefit, severance)
  after_severance = left_after(benefit, for_severance)
  for_earnings = min(after_severance, @earnings_deduction(benefit, earnings))
  exact = left_after(after_severance, for_earnings)
  due = if @round_down_to_dollar { whole_dollars(exact) } else { exact }
  Worksheet { for_severance, for_earnings, for_rounding: exact - due, due }
}

spec fn Reductions.cents_for_severance(self, benefit: Money, severance: Money) -> Int {
  if severance == 0 or @severance is :ignored { return 0 }
  if @severance is :blocks_week { benefit.units } else { severance.units }
}

// A percentage's units are hundredths of a percent.
spec fn Reductions.cents_for_earnings(self, benefit: Money, earnings: Money) -> Int {
  if earnings == 0 { return 0 }
  if @earnings_cutoff is some(cutoff) and earnings >= cutoff { return benefit.units }
  over_flat = earnings.units - @disregard.units
  over_benefit_share = earnings.units - benefit.units * @disregard_percent_of_benefit.units / 10_000
  over_own_share = earnings.units - earnings.units * @disregard_percent_of_earnings.units / 10_000
  max(0, min(over_flat, min(over_benefit_share, over_own_share))) * @deduct_percent.units / 10_000
}

// Returns the most that can be earned in a week that still has something due, or none if any amount
// can be. The disregards and roundings make a formula easy to get wrong, so this searches for it.
internal fn Reductions.earnings_limit(self, benefit: Money, severance: Money) -> Money? {
  require @apply(benefit, 0, severance).due > 0

  claim if result is some(limit) {
    @apply(benefit, limit, severance).due > 0 and @apply(benefit, limit + 0.01, severance).due == 0
  } else {
    @apply(benefit, most_money, severance).due > 0
  }

  if @apply(benefit, most_money, severance).due > 0 { return none }
  var payable: Money = 0, too_much = most_money
  while too_much - payable > 0.01 {
    // The limit stays between the two.
    invariant @apply(benefit, payable, severance).due > 0
      and @apply(benefit, too_much, severance).due == 0

    middle = payable + (too_much - payable).div(2, :down)
    if @apply(benefit, middle, severance).due > 0 { payable = middle } else { too_much = middle }
  }

  payable
}

pub proof fn earning_more_never_pays_more(
  rules: Reductions,
  benefit: Money,
  severance: Money,
  less: Money,
  more: Money,
) {
  require less <= more

  claim rules.apply(benefit, more, severance).due <= rules.apply(benefit, less, severance).due
}
