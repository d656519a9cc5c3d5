// Spreads a severance payment over the weeks that it covers.

pub module

import time { Date }
import ./money { Money, PositiveMoney, Usd }

// Without `per_week`, the whole payment belongs to the week of `from`.
pub data Severance { from: Date, total: Money, per_week: PositiveMoney? = none }

// Returns the share of the week that's `offset` weeks after the week of `from`.
pub fn Severance.share(self, offset: Int) -> Money {
  // Each week takes up where the one before it stopped, so each cent is counted just once.
  claim result.units == @cents_used(offset + 1) - @cents_used(offset)

  per_week = @per_week else return if offset == 0 { @total } else { 0 }
  full_weeks = @total.units / per_week.units
  if offset < 0 or offset > full_weeks { return 0 }
  if offset < full_weeks { per_week } else { Usd(@total) % per_week }
}

pub spec fn Severance.cents_used(self, weeks: Int) -> Int {
  if weeks <= 0 { 0 } else { min(@total.units, weeks * (@per_week else @total).units) }
}
