// Checks the agency's record of what it sent and what the worker paid back.
import time { Date }
import ./history { AgencyRecord, Case, Mistake }
import ./money { most_money }
import ./terms { Award, Count }

// Whether the record's dates are within their limits, and its amounts can be added up.
pub spec fn has_sound_record(case: Case) -> Bool {
  record = case.agency else return true
  is_sound_record(case, record)
}

spec fn is_sound_record(case: Case, record: AgencyRecord) -> Bool {
  award = case.award
  most_paid = min(award.total.units, award.weekly_benefit.units * weeks_covered(award, record))
  (if record.through is some(through) { is_week_end_by(award, through, case.as_of) })
    and (every entry in record.sent {
      record.through is some(through) and is_week_end_by(award, entry.week_ending, through)
    })
    and (every entry in record.repaid { award.starts <= entry.date <= case.as_of })
    and record.earlier_debt.units + record.sent.sum(entry => entry.amount.units) <= most_money.units
    and most_paid + record.repaid.sum(entry => entry.amount.units) <= most_money.units
}

spec fn is_week_end_by(award: Award, date: Date, latest: Date) -> Bool {
  award.starts <= date <= latest and (date.day_number() - award.end_of(0)) % 7 == 0
}

pub fn weeks_covered(award: Award, record: AgencyRecord) -> Count {
  // These are just the weeks that end by `through`.
  claim every week: Int {
    if week >= 1 {
      (week <= result)
        == (record.through is some(through) and award.end_of(week) <= through.day_number())
    }
  }

  if record.through is some(through) { award.weeks_ended_by(through) } else { 0 }
}

pub fn check_record(case: Case, record: AgencyRecord) {
  claim succeeds == is_sound_record(case, record)

  award = case.award
  if record.through is some(through) and (through > case.as_of or not ends_a_week(award, through)) {
    fail Mistake.through_not_ended(through)
  }

  covered = weeks_covered(award, record)
  for entry in record.sent {
    date = entry.week_ending
    if award.week_of(date) > covered or not ends_a_week(award, date) {
      fail Mistake.sent_not_covered(date)
    }
  }

  for entry in record.repaid {
    if not (award.starts <= entry.date <= case.as_of) {
      fail Mistake.repaid_out_of_range(entry.date)
    }
  }

  // The debt never rises above the first of these sums, or falls further below 0 than the second.
  sent = record.sent.sum(entry => i128(entry.amount.units))
  if sent + record.earlier_debt.units > most_money.units { fail Mistake.sent_too_large }

  most_paid = min(i128(award.total.units), i128(award.weekly_benefit.units) * covered)
  repaid = record.repaid.sum(entry => i128(entry.amount.units))
  if repaid + most_paid > most_money.units { fail Mistake.repaid_too_large }
}

fn ends_a_week(award: Award, date: Date) -> Bool {
  week = award.week_of(date)
  week >= 1 and award.last_day_of(week) == date
}
