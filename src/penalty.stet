// A penalty against one worker, and how far they've come toward ending it.

pub module

import time { Date }
import ./money { Money, left_after }
import ./terms { Count, EndsWith, Name }

// A penalty with only weeks, or only earnings, `ends_with` both and asks for none of the other.
// One that lasts `until_lifted` asks for neither.
pub data Penalty {
  id: Name,
  rule: Name,
  from: Date,
  first_week: Int,
  lifted_in_week: Int? = none,  // the first week to which it no longer applies
  weeks: Count,
  earnings: Money,
  ends_with: EndsWith,
  until_lifted: Bool = false,
  earned_before_claim: Money = 0,
}

pub data Standing { penalty: Penalty, weeks_left: Count, earnings_left: Money }

pub fn Standing.new(take penalty: Penalty) -> Standing {
  weeks_left = penalty.weeks
  earnings_left = left_after(penalty.earnings, penalty.earned_before_claim)
  Standing { penalty, weeks_left, earnings_left }
}

// Earnings in a penalty's first week aren't new, since they may be from the job that was lost.
pub fn Penalty.counts_earnings_in(self, week: Int) -> Bool { week > @first_week }

pub fn Penalty.is_lifted_by(self, week: Int) -> Bool {
  @lifted_in_week is some(lifted) and lifted <= week
}

// Whether nothing that the worker can do would end it by this week.
pub fn Penalty.lasts_through(self, week: Int) -> Bool { @until_lifted and not @is_lifted_by(week) }

pub fn Standing.is_met(self) -> Bool {
  if @penalty.until_lifted { return false }
  match @penalty.ends_with {
    :either => @weeks_left == 0 or @earnings_left == 0
    :both => @weeks_left == 0 and @earnings_left == 0
  }
}

pub fn Standing.is_in_force(self, week: Int) -> Bool {
  @penalty.first_week <= week and not @penalty.is_lifted_by(week) and not @is_met()
}

// Whether the worker is disqualified until they earn more or the penalty is lifted, so that the
// week can't even be served.
pub fn Standing.disqualifies(self, week: Int) -> Bool {
  @is_in_force(week)
    and (@penalty.until_lifted or (@penalty.ends_with is :both and @earnings_left > 0))
}

pub fn Standing.add_earnings(edit self, week: Int, earnings: Money) {
  if @penalty.counts_earnings_in(week) { @earnings_left = left_after(@earnings_left, earnings) }
}
