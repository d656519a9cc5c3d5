// A slow, plain version of the replay, written from README.md. It works in cents and day numbers,
// and calls none of the library's functions.
import time { Date }
import ./history { AgencyRecord, Case, Earning }
import ./money { Money, Usd }
import ./terms { PenaltyRule }

// `served` is "waiting", a penalty's id, or "" if the week served nothing.
pub data ModelWeek { last_day: Int, served: Text = "", paid: Int = 0 }

data Imposed { from: Date, id: Text, rule: PenaltyRule }

pub fn model_weeks(case: Case) -> List<ModelWeek> {
  var weeks = List<ModelWeek>()
  var last_day: Int = case.award.starts.day_number() + 6
  while last_day <= case.as_of.day_number() {
    week = decide(case, weeks, last_day)
    weeks.push(week)
    last_day += 7
  }

  weeks
}

fn decide(case: Case, before: [ModelWeek], last_day: Int) -> ModelWeek {
  left = case.award.total.units - before.sum(week => week.paid)
  amount = min(left, cents_due(case, last_day))
  is_claimed = case.claims.any(each => each.week_ending.day_number() == last_day and each.available)
  if not is_claimed or amount <= 0 or before.size >= case.rules.benefit_year_weeks {
    return ModelWeek { last_day }
  }

  var to_serve = List<Text>()
  for penalty in imposed_in(case, last_day) {
    if penalty.rule.until_lifted { return ModelWeek { last_day } }
    lacks_weeks = before.count(week => week.served == penalty.id) < (penalty.rule.weeks else 0)
    lacks_earnings = not has_requalified(case, penalty, last_day)
    is_either = penalty.rule.ends_with == :either
    if lacks_earnings and not is_either { return ModelWeek { last_day } }
    if lacks_weeks and (lacks_earnings or not is_either) { to_serve.push(penalty.id) }
  }

  if before.count(week => week.served == "waiting") < case.rules.waiting_weeks {
    to_serve.push("waiting")
  }

  if to_serve.first() is some(served) { return ModelWeek { last_day, served } }
  ModelWeek { last_day, paid: amount }
}

fn end_of_week(case: Case, date: Date) -> Int {
  var day: Int = date.day_number()
  while (day - case.award.starts.day_number() + 1) % 7 != 0 { day += 1 }
  day
}

fn cents_earned(case: Case, first_day: Int, last_day: Int) -> Int {
  case.earnings
    .filter(each => first_day <= each.date.day_number() <= last_day)
    .sum(each => each.amount.units)
}

fn cents_of_severance(case: Case, last_day: Int) -> Int {
  var cents = 0
  for payment in case.severance {
    var left = payment.total.units
    for day in end_of_week(case, payment.from)..=last_day by 7 {
      share = min(left, (payment.per_week else payment.total).units)
      left -= share
      if day == last_day { cents += share }
    }
  }

  cents
}

fn cents_due(case: Case, last_day: Int) -> Int {
  rules = case.rules.reductions
  benefit = case.award.weekly_benefit.units
  earned = cents_earned(case, last_day - 6, last_day)
  severance = cents_of_severance(case, last_day)
  if severance > 0 and rules.severance is :blocks_week { return 0 }
  if earned > 0 and rules.earnings_cutoff is some(cutoff) and earned >= cutoff.units { return 0 }

  var counted = earned - rules.disregard.units
  counted = min(counted, earned - benefit * rules.disregard_percent_of_benefit.units / 10_000)
  counted = min(counted, earned - earned * rules.disregard_percent_of_earnings.units / 10_000)

  var due = benefit - max(0, counted) * rules.deduct_percent.units / 10_000
  if rules.severance is :deducted { due -= severance }
  if rules.round_down_to_dollar { due / 100 * 100 } else { due }
}

// Returns the most that can be added to a week's earnings, up to a ceiling, with something still
// due. If nothing is due as it is, that's 0.
pub fn room_to_earn(case: Case, week_ending: Date, ceiling: Money) -> Money {
  var trial = case, room = 0, stride = ceiling.units
  trial.earnings.push(Earning { date: week_ending, amount: 0 })
  while stride > 0 and room < ceiling.units {
    trial.earnings[case.earnings.size].amount = Usd.units(room + stride)
    if cents_due(trial, week_ending.day_number()) > 0 { room += stride } else { stride /= 2 }
  }

  Usd.units(room)
}

// Lists the penalties that have begun by this week and that no decision has ended, oldest first.
fn imposed_in(case: Case, last_day: Int) -> List<Imposed> {
  var imposed = List<Imposed>()
  for decision in case.decisions {
    if decision is :disqualified(ruling) {
      imposed.push(Imposed {
        from: ruling.from,
        id: ruling.id,
        rule: rule_named(case, ruling.penalty),
      })
    }
  }

  for job in case.refused_jobs {
    if job.good_cause or imposed.any(penalty => penalty.id == job.id) { continue }
    imposed.push(Imposed { from: job.date, id: job.id, rule: rule_named(case, "refused_job") })
  }

  imposed.retain(penalty => penalty.from.day_number() <= last_day)
  for decision in case.decisions {
    if decision is :reversed(reversal) { imposed.retain(penalty => penalty.id != reversal.id) }
    if decision is :lifted(lifting) and lifting.from.day_number() <= last_day {
      imposed.retain(penalty => penalty.id != lifting.id)
    }
  }

  imposed.sorted_by(penalty => (penalty.from, penalty.id[..]))
}

fn rule_named(case: Case, name: Str) -> PenaltyRule {
  case.rules.penalties.get(name) else panic("a generated case has each rule")
}

// Returns 0, and the cents that each penalty on the unfinished week still needs, smallest first.
pub fn cents_needed(case: Case) -> List<Int> {
  before = model_weeks(case)
  last_day = case.award.starts.day_number() + 7 * before.size + 6
  var amounts: List<Int> = [0]
  for penalty in imposed_in(case, last_day) {
    rule = penalty.rule
    has_served = before.count(week => week.served == penalty.id) >= (rule.weeks else 0)
    if has_served and rule.ends_with == :either { continue }

    hundredths = case.award.weekly_benefit.units * (rule.earn_times_benefit?.units else 0)
    required = max(rule.earn?.units else 0, hundredths.ceil_div(100))
    earned = cents_earned(case, end_of_week(case, penalty.from) + 1, last_day)
    amounts.push_unique(max(0, required - earned))
  }

  amounts.sorted()
}

fn has_requalified(case: Case, penalty: Imposed, last_day: Int) -> Bool {
  earned = cents_earned(case, end_of_week(case, penalty.from) + 1, last_day - 7)
  if penalty.rule.earn is some(amount) and earned < amount.units { return false }
  multiple = penalty.rule.earn_times_benefit else return true
  earned * 100 >= case.award.weekly_benefit.units * multiple.units
}

// `sent` is none if the record doesn't cover the week, and `debt` is what's owed at the week's end.
pub data ModelEntry { last_day: Int, paid: Int, sent: Int?, kept: Int, debt: Int }

// Returns the debt at the end of the record, which is negative for back pay, and each week's entry.
pub fn model_account(case: Case) -> (Int, List<ModelEntry>) {
  record = case.agency else AgencyRecord {}
  through = record.through?.day_number() else case.award.starts.day_number() - 1
  weeks = model_weeks(case)
  var debt = record.earlier_debt.units, entries = List<ModelEntry>()
  for week in weeks.filter(week => week.last_day <= through) {
    debt -= cents_repaid(record, week.last_day - 6, week.last_day)
    sent = record.sent
      .filter(each => each.week_ending.day_number() == week.last_day)
      .sum(each => each.amount.units)
    kept = max(0, min(week.paid - sent, debt))
    debt += sent - week.paid
    entries.push(ModelEntry { last_day: week.last_day, paid: week.paid, sent, kept, debt })
  }

  debt -= cents_repaid(record, through + 1, case.as_of.day_number())
  var owed = max(debt, 0)
  for week in weeks.filter(week => week.last_day > through) {
    kept = min(owed, cents_allowed(case, week.last_day, week.paid))
    owed -= kept
    entries.push(ModelEntry {
      last_day: week.last_day,
      paid: week.paid,
      sent: none,
      kept,
      debt: owed,
    })
  }

  (debt, entries)
}

// Returns what the agency sends for each week after the record, if it keeps all that it may, and
// learns of each repayment just before the week it's dated in.
pub fn least_cents_sent(case: Case) -> List<Int> {
  record = case.agency else AgencyRecord {}
  var debt = record.earlier_debt.units, amounts = List<Int>()
  for entry in model_account(case).1 {
    debt -= cents_repaid(record, entry.last_day - 6, entry.last_day)
    sent = entry.sent
      else entry.paid - min(max(debt, 0), cents_allowed(case, entry.last_day, entry.paid))
    if entry.sent is none { amounts.push(sent) }
    debt += sent - entry.paid
  }

  amounts
}

fn cents_allowed(case: Case, last_day: Int, paid: Int) -> Int {
  share = paid * case.rules.recover_percent.units / 10_000
  agreement = case.agency?.agreement else return share
  if last_day >= end_of_week(case, agreement.from) {
    min(share, agreement.per_week.units)
  } else {
    share
  }
}

fn cents_repaid(record: AgencyRecord, first_day: Int, last_day: Int) -> Int {
  record.repaid
    .filter(each => first_day <= each.date.day_number() <= last_day)
    .sum(each => each.amount.units)
}
