// Takes a claim forward one week at a time, and records what became of each week. Only this module
// can change a balance or count a week as served.
import time { Date }
import ./money { Money }
import ./payment { Worksheet }
import ./terms { Award, Count, Rules }

pub type Filing = claimed | claimed_unavailable | unclaimed

// What the history says about one week.
pub data Facts { ending: Date, filing: Filing, earnings: Money = 0, severance: Money = 0 }

// Why a week could neither be paid nor served.
pub type Obstacle = claim_ended | award_used_up | unclaimed | unavailable | other_income

pub type Outcome = paid | waiting_week | unpayable(Obstacle)

// `balance` and `waiting_weeks_left` are as they stood at the end of the week.
pub data Week {
  number: Int,
  facts: Facts,
  worksheet: Worksheet,
  outcome: Outcome,
  paid: Money,
  balance: Money,
  waiting_weeks_left: Count,
}

pub type Ledger {
  pub readonly rules: Rules,
  pub readonly award: Award,
  pub readonly weeks: List<Week>,
  pub readonly balance: Money,
  pub readonly waiting_weeks_left: Count,
}
  // A balance is never negative, so payments never exceed the award.
  claim @weeks.sum(week => week.paid.units) + @balance.units == @award.total.units
  claim every week in @weeks { week.paid <= @award.weekly_benefit }

  // No more waiting weeks are served than the rules ask for, and all of them before any payment.
  claim @weeks.count(week => week.outcome is :waiting_week) + @waiting_weeks_left
    == @rules.waiting_weeks
  claim @waiting_weeks_left == 0 or @balance == @award.total

  // A week is served or paid exactly when it's payable in every other way.
  claim every week in @weeks {
    is_otherwise_payable(@rules, week) == (week.outcome is not :unpayable(_))
  }

  // A paid week gets all that's due, or else all that's left. No other week gets anything.
  claim every week in @weeks {
    if week.outcome is :paid {
      week.paid == min(week.worksheet.due, week.balance + week.paid)
    } else {
      week.paid == 0
    }
  }

spec fn is_otherwise_payable(rules: Rules, week: Week) -> Bool {
  week.number <= rules.benefit_year_weeks
    and week.facts.filing is :claimed
    and week.worksheet.due > 0
    and (week.balance > 0 or week.paid > 0)
}

pub fn Ledger.new(take rules: Rules, award: Award) -> Ledger {
  waiting_weeks_left = rules.waiting_weeks
  Ledger { rules, award, weeks: [], balance: award.total, waiting_weeks_left }
}

pub fn Ledger.total_paid(self) -> Money {
  claim result.units == @weeks.sum(week => week.paid.units)

  @award.total - @balance
}

// Returns how many weeks the balance covers in full, and what's left over for one more.
pub fn Ledger.weeks_remaining(self) -> (Count, Money) {
  claim result.0 * @award.weekly_benefit.units + result.1.units == @balance.units
  claim result.1 < @award.weekly_benefit

  (@balance.units / @award.weekly_benefit.units, @balance % @award.weekly_benefit)
}

pub fn Ledger.next_week(self) -> Int { @weeks.size + 1 }

// If several things stand in a week's way, the first one here is the one that's reported.
fn Ledger.obstacle(self, facts: Facts, worksheet: Worksheet) -> Obstacle? {
  if @next_week() > @rules.benefit_year_weeks { return :claim_ended }
  if @balance == 0 { return :award_used_up }
  if facts.filing is :unclaimed { return :unclaimed }
  if facts.filing is :claimed_unavailable { return :unavailable }
  if worksheet.due == 0 { return :other_income }
  none
}

fn Ledger.outcome(self, facts: Facts, worksheet: Worksheet) -> Outcome {
  if @obstacle(facts, worksheet) is some(obstacle) { return :unpayable(obstacle) }
  if @waiting_weeks_left > 0 { :waiting_week } else { :paid }
}

pub fn Ledger.add_week(edit self, facts: Facts) {
  worksheet = @rules.reductions.apply(@award.weekly_benefit, facts.earnings, facts.severance)
  outcome = @outcome(facts, worksheet)
  number = @next_week()

  paid: Money = if outcome is :paid { min(worksheet.due, @balance) } else { 0 }
  @balance -= paid
  if outcome is :waiting_week { @waiting_weeks_left -= 1 }

  @weeks.push(Week {
    number,
    facts,
    worksheet,
    outcome,
    paid,
    balance: @balance,
    waiting_weeks_left: @waiting_weeks_left,
  })
}
