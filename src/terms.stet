// The program's rules and the worker's award, which stay the same for a whole claim.

pub module

import time { Date }
import ./money { Money, Multiple, Percent, PositiveMoney, Usd, most_money }
import ./payment { Reductions }

pub type Count = Int where it >= 0
pub type PositiveCount = Int where it >= 1

// Names are printed in reports, so they can't hold anything that would garble a terminal.
pub type Name = Text where is_printable(it), "must be printable, and can't be blank"

fn is_printable(text: Str) -> Bool {
  not text.is_blank() and not text.chars.any(char => char.is_unsafe_to_print())
}

// What ends a penalty that has both weeks to serve and an amount to earn.
pub type EndsWith = either | both

// How one kind of penalty ends: by serving weeks, by new earnings, by either or both, or only when
// it's lifted.
pub data PenaltyRule {
  weeks: PositiveCount? = none,
  earn: PositiveMoney? = none,
  earn_times_benefit: Multiple? = none,
  ends_with: EndsWith? = none,
  until_lifted: Bool = false,
}
  where until_lifted or weeks is not none or earn is not none or earn_times_benefit is not none,
    "needs weeks, earn or earn_times_benefit, unless it's until_lifted",
    not until_lifted
      or (weeks is none and earn is none and earn_times_benefit is none and ends_with is none),
    "can't have until_lifted together with weeks, earnings or ends_with",
    (ends_with is not none)
      == (weeks is not none and (earn is not none or earn_times_benefit is not none)),
    "needs ends_with if it has both weeks and earnings, and not otherwise"

// Returns the greater of the two amounts, or none if that's too large to hold.
pub fn PenaltyRule.earnings_required(self, weekly_benefit: Money) -> Money? {
  claim if result is some(amount) {
    amount.units == @cents_required(weekly_benefit)
  } else {
    @cents_required(weekly_benefit) > most_money.units
  }

  flat: Money = @earn else 0
  multiple = @earn_times_benefit else return flat
  max(flat, try Usd(weekly_benefit).mul(multiple, :up))
}

// A multiple's units are hundredths, and a fraction of a cent is rounded up.
pub spec fn PenaltyRule.cents_required(self, weekly_benefit: Money) -> Int {
  flat = if @earn is some(amount) { amount.units } else { 0 }
  hundredths = if @earn_times_benefit is some(multiple) { multiple.units } else { 0 }
  max(flat, (weekly_benefit.units * hundredths + 99) / 100)
}

pub data Rules {
  benefit_year_weeks: PositiveCount,
  waiting_weeks: Count,
  reductions: Reductions,
  penalties: Map<Name, PenaltyRule> = Map(),
  recover_percent: Percent = 100,  // how much of a week's payment the agency may keep for a debt
}

// `starts` is the first day of week 1, so it also says on which weekday each week begins.
pub data Award { starts: Date, weekly_benefit: PositiveMoney, total: Money }

// A date before the award starts is in week 0 or a negative one.
pub fn Award.week_of(self, date: Date) -> Int {
  claim @is_in_week(date, result)

  time.days_between(@starts, date).floor_div(7) + 1
}

// Returns the day number on which a week ends.
pub spec fn Award.end_of(self, week: Int) -> Int { @starts.day_number() + 7 * week - 1 }

pub spec fn Award.is_in_week(self, date: Date, week: Int) -> Bool {
  @end_of(week - 1) < date.day_number() <= @end_of(week)
}

// Returns none if the week ends outside the years 0 to 9999.
pub fn Award.last_day_of(self, week: Int) -> Date? {
  claim if result is some(date) { date.day_number() == @end_of(week) }

  days = try week.checked_mul(7)
  @starts.plus_days(days - 1)
}

// Counts the claim's weeks that have ended by the end of this day.
pub fn Award.weeks_ended_by(self, date: Date) -> Count {
  claim if date >= @starts {
    7 * result <= time.days_between(@starts, date) + 1 < 7 * (result + 1)
  }

  max(0, (time.days_between(@starts, date) + 1) / 7)
}
