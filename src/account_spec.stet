// Says what an account has to be, for the claims. None of this is ever run, and it's kept apart
// from the code in account.stet so that one slip can't change both.
part of account

// Whether every cent of the record, and of what the rules pay for its weeks, is accounted for.
pub spec fn Account.adds_up(self, record: AgencyRecord, ledger: Ledger) -> Bool {
  covered = weeks_covered(ledger.award, record)
  repaid = record.repaid.sum(entry => entry.amount.units)
  covered <= ledger.weeks.size
    and @sent.units == record.sent.sum(entry => entry.amount.units)
    and cents_paid(ledger.weeks[..covered]) + repaid - @sent.units - record.earlier_debt.units
      == @back_pay.units - @overpaid.units
    and (@back_pay == 0 or @overpaid == 0)
}

// Whether each covered week is set against just what was sent for it, and the debt at that point.
pub spec fn Account.follows_the_record(self, record: AgencyRecord, ledger: Ledger) -> Bool {
  covered = weeks_covered(ledger.award, record)
  covered <= ledger.weeks.size
    and @weeks.size == ledger.weeks.size
    and @through == record.through
    and every at in 0..covered { is_covered_entry(record, ledger, at, @weeks[at]) }
}

spec fn is_covered_entry(record: AgencyRecord, ledger: Ledger, at: Int, entry: Entry) -> Bool {
  week = ledger.weeks.get(at) else return false
  sent = cents_sent_for(ledger.award, record.sent, at + 1)
  debt = debt_after(record, ledger, at) - cents_repaid_in(ledger.award, record.repaid, at + 1)
  shortfall = max(0, week.paid.units - sent)
  agreed = cents_agreed_for(week.facts.ending, record.agreement) else entry.kept.units
  entry.sent is some(amount)
    and amount.units == sent
    and entry.too_much.units == max(0, sent - week.paid.units)
    and entry.kept.units == min(shortfall, max(0, debt))
    and entry.too_little.units == shortfall - entry.kept.units
    and entry.kept_beyond_share.units
      == max(0, entry.kept.units - share_of(week.paid, ledger.rules.recover_percent))
    and entry.kept_beyond_agreement.units == max(0, entry.kept.units - agreed)
}

// Returns the cents that were owed at the end of a covered week.
spec fn debt_after(record: AgencyRecord, ledger: Ledger, week: Int) -> Int {
  if week < 1 or week > ledger.weeks.size { return record.earlier_debt.units }
  debt_after(record, ledger, week - 1)
    - cents_repaid_in(ledger.award, record.repaid, week)
    + cents_sent_for(ledger.award, record.sent, week)
    - ledger.weeks[week - 1].paid.units
}

spec fn cents_sent_for(award: Award, sent: [Remittance], week: Int) -> Int {
  sent.sum(entry => if award.is_in_week(entry.week_ending, week) { entry.amount.units } else { 0 })
}

spec fn cents_repaid_in(award: Award, repaid: [Repayment], week: Int) -> Int {
  repaid.sum(entry => if award.is_in_week(entry.date, week) { entry.amount.units } else { 0 })
}

// Whether these begin with what was repaid in each of the ledger's weeks.
spec fn are_repaid_by_week(record: AgencyRecord, ledger: Ledger, totals: [Money]) -> Bool {
  ledger.weeks.size < totals.size and every at in 0..ledger.weeks.size {
    totals[at].units == cents_repaid_in(ledger.award, record.repaid, at + 1)
  }
}

// Returns the cents that the agency may keep of a payment. A percentage's units are hundredths.
pub spec fn share_of(paid: Money, percent: Percent) -> Int { paid.units * percent.units / 10_000 }

// Whether each week after the record gives up the least of its share, what's still owed, and any
// amount that's agreed for it.
pub spec fn Account.recovers_the_debt(self, record: AgencyRecord, ledger: Ledger) -> Bool {
  covered = weeks_covered(ledger.award, record)
  covered <= @weeks.size
    and @weeks.size == ledger.weeks.size
    and @agreement == record.agreement
    and (every entry in @weeks[covered..] { entry == Entry { kept: entry.kept } })
    and is_recovery(
      @overpaid,
      ledger.weeks[covered..],
      keep_limit_of(record, ledger),
      @weeks[covered..].map(entry => entry.kept),
      @debt.left,
    )
}

spec fn keep_limit_of(record: AgencyRecord, ledger: Ledger) -> KeepLimit {
  KeepLimit { percent: ledger.rules.recover_percent, agreement: record.agreement }
}

spec fn is_recovery(
  owed: Money,
  weeks: [Week],
  limit: KeepLimit,
  kept: [Money],
  left: Money,
) -> Bool {
  kept.size == weeks.size
    and cents_in(kept) + left.units == owed.units
    and every at, week in weeks {
      still_owed = owed.units - cents_in(kept[..at])
      agreed = cents_agreed_for(week.facts.ending, limit.agreement) else still_owed
      kept[at].units == min(share_of(week.paid, limit.percent), min(still_owed, agreed))
    }
}

// Returns none if the week that ends on this date comes before any agreement.
spec fn cents_agreed_for(ending: Date, agreement: Agreement?) -> Int? {
  agreed = try agreement
  if ending.day_number() < agreed.from.day_number() { none } else { agreed.per_week.units }
}

// Whether keeping this much of the week that ends on this date is within any agreement.
pub spec fn honors(agreement: Agreement?, ending: Date, kept: Money) -> Bool {
  if agreement is some(agreed) and ending >= agreed.from { kept <= agreed.per_week }
}

// Whether what's shown as kept after the record, and what more may have been, reach the most that
// the agency could have kept by any week, and go no further.
pub spec fn Account.allows_for_repayments(self, record: AgencyRecord, ledger: Ledger) -> Bool {
  covered = weeks_covered(ledger.award, record)
  most = @overpaid.units - @debt.left.units + @maybe_kept_more.units
  (every week in covered..=ledger.weeks.size { cents_keepable(record, ledger, week) <= most })
    and if @maybe_kept_more > 0 {
      any week in covered..=ledger.weeks.size { cents_keepable(record, ledger, week) == most }
    }
}

// Whether this is the most that the agency could have kept by any week up to the last one given.
spec fn is_most_keepable(record: AgencyRecord, ledger: Ledger, last: Int, kept: Money) -> Bool {
  covered = weeks_covered(ledger.award, record)
  (every week in covered..=last { cents_keepable(record, ledger, week) <= kept.units })
    and if kept > 0 {
      any week in covered..=last { cents_keepable(record, ledger, week) == kept.units }
    }
}

// Whether `owed` is what's left after a week, if the agency has kept `kept` since its record. As
// long as anything is left, it has kept all that those weeks allow.
spec fn is_owed_at_the_time(
  record: AgencyRecord,
  ledger: Ledger,
  week: Int,
  kept: Money,
  owed: Money,
) -> Bool {
  covered = weeks_covered(ledger.award, record)
  if not (covered <= week <= ledger.weeks.size) { return false }
  allowed = cents_allowed(ledger.weeks[covered..week], keep_limit_of(record, ledger))
  owed.units == max(0, cents_to_recover(record, ledger, week) - kept.units)
    and kept.units <= allowed
    and if owed > 0 { kept.units == allowed }
}

// From the record's end through a week, the agency could keep all that those weeks allow, unless
// the repayments by then had left it less to recover.
spec fn cents_keepable(record: AgencyRecord, ledger: Ledger, week: Int) -> Int {
  covered = weeks_covered(ledger.award, record)
  if not (covered <= week <= ledger.weeks.size) { return 0 }
  min(
    cents_allowed(ledger.weeks[covered..week], keep_limit_of(record, ledger)),
    cents_to_recover(record, ledger, week),
  )
}

// Returns the debt at the record's end, less what was repaid from then through a later week.
spec fn cents_to_recover(record: AgencyRecord, ledger: Ledger, week: Int) -> Int {
  covered = weeks_covered(ledger.award, record)
  repaid = range_list(covered, week).sum(at => cents_repaid_in(ledger.award, record.repaid, at + 1))
  debt_after(record, ledger, covered) - repaid
}

spec fn cents_allowed(weeks: [Week], limit: KeepLimit) -> Int {
  weeks.sum(week => {
    share = share_of(week.paid, limit.percent)
    min(share, cents_agreed_for(week.facts.ending, limit.agreement) else share)
  })
}

spec fn cents_in(amounts: [Money]) -> Int { amounts.sum(amount => amount.units) }
