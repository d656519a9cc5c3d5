// Sets what the agency sent against what the rules pay. It only reads the ledger, so the agency's
// record can't change a week's outcome, payment or balance.

pub module

part account_spec

import time { Date }
import ./history { AgencyRecord, Agreement, Remittance, Repayment }
import ./ledger { Ledger, Week, cents_paid }
import ./money { Money, Percent, Usd, left_after, percent_of }
import ./record { weeks_covered }
import ./terms { Award }

// `overpaid` and `back_pay` are as they stood at the end of the record. At most one isn't 0. Later
// repayments are taken off then too, though the agency couldn't have known of them yet. So it may
// have kept more of the weeks after the record than `weeks` shows, by up to `maybe_kept_more`.
pub data Account {
  through: Date?,
  sent: Money,
  overpaid: Money,
  back_pay: Money,
  agreement: Agreement? = none,
  weeks: List<Entry>,  // one for each of the ledger's weeks
  debt: Debt,          // as it stands after those weeks
  maybe_kept_more: Money = 0,
}

// What's still owed of an overpayment. `cleared_in` is the end of the week that took the last of
// it.
pub data Debt { left: Money = 0, cleared_in: Date? = none }

// What became of one week's payment.
pub data Entry {
  sent: Money? = none,  // none if the record doesn't cover the week
  too_much: Money = 0,
  too_little: Money = 0,
  kept: Money = 0,
  kept_beyond_share: Money = 0,      // the part of `kept` that the rules didn't allow
  kept_beyond_agreement: Money = 0,  // and the part that the worker hadn't agreed to
}

// The limit on what the agency may keep of a week's payment: the share that the rules allow, and
// any amount that the worker has agreed to.
internal data KeepLimit { percent: Percent, agreement: Agreement? }

pub fn Account.entry_for(self, week: Week) -> Entry { @weeks[week.number - 1] }

// Returns all that's shown as kept of the ended weeks after the record, which nothing confirms.
pub fn Account.supposedly_kept(self) -> Money { @overpaid - @debt.left }

// An agreement can lower the share that the rules allow, but never raise it.
fn KeepLimit.most_of(self, week: Week) -> Money {
  share = @share_of(week)
  min(share, @agreed_for(week) else share)
}

fn KeepLimit.share_of(self, week: Week) -> Money { percent_of(week.paid, @percent) }

// Returns none if the week comes before any agreement.
fn KeepLimit.agreed_for(self, week: Week) -> Money? {
  agreed = try @agreement
  if agreed.from <= week.facts.ending { agreed.per_week } else { none }
}

// The record has to have been checked, and the ledger has to have each week that it covers.
internal fn account_for(record: AgencyRecord, ledger: Ledger) -> Account {
  claim result.adds_up(record, ledger)
  claim result.follows_the_record(record, ledger)
  claim result.recovers_the_debt(record, ledger)
  claim result.allows_for_repayments(record, ledger)

  covered = weeks_covered(ledger.award, record)
  repaid = repaid_by_week(ledger.award, record.repaid, ledger.weeks.size)
  limit = KeepLimit { percent: ledger.rules.recover_percent, agreement: record.agreement }
  on_record = reconcile(record, ledger, repaid, limit)

  net_debt = on_record.debt - repaid[covered..].sum()
  overpaid: Money = max(net_debt, 0)
  (kept_later, debt_now) = recover(Debt { left: overpaid }, ledger.weeks[covered..], limit)
  most_kept = kept_at_the_time(max(on_record.debt, 0), record, ledger, repaid, limit)
  Account {
    through: record.through,
    sent: on_record.sent,
    overpaid,
    back_pay: max(-net_debt, 0),
    agreement: record.agreement,
    weeks: on_record.entries + kept_later.map(kept => Entry { kept }),
    debt: debt_now,
    maybe_kept_more: left_after(most_kept, kept_later.sum()),
  }
}

// What the covered weeks come to. `debt` is as it stood at their end, before any later repayment,
// and is negative if the worker was owed money.
data Reconciled { entries: List<Entry>, sent: Money, debt: Usd }

// Sets each covered week against what was sent for it.
fn reconcile(
  record: AgencyRecord,
  ledger: Ledger,
  repaid: [Money],
  limit: KeepLimit,
) -> Reconciled {
  proved require are_repaid_by_week(record, ledger, repaid)
    and limit == keep_limit_of(record, ledger)

  covered = weeks_covered(ledger.award, record)
  sent = sent_by_week(ledger.award, record.sent, covered)
  var debt: Usd = record.earlier_debt, entries = List<Entry>()
  for at, week in ledger.weeks[..covered] {
    invariant debt.units == debt_after(record, ledger, at)
    invariant entries.size == at
      and every earlier in 0..at { is_covered_entry(record, ledger, earlier, entries[earlier]) }

    debt -= repaid[at]
    entries.push(covered_entry(week, sent[at], max(debt, 0), limit))
    debt += Usd(sent[at]) - week.paid
  }

  Reconciled { entries, sent: sent.sum(), debt }
}

fn covered_entry(week: Week, sent: Money, debt: Money, limit: KeepLimit) -> Entry {
  paid = week.paid
  shortfall = left_after(paid, sent)
  kept = min(shortfall, debt)
  Entry {
    sent,
    too_much: left_after(sent, paid),
    too_little: shortfall - kept,
    kept,
    kept_beyond_share: left_after(kept, limit.share_of(week)),
    kept_beyond_agreement: left_after(kept, limit.agreed_for(week) else kept),
  }
}

// Returns what the agency keeps of each of these weeks after the record, and the debt after them.
internal fn recover(take debt: Debt, weeks: [Week], limit: KeepLimit) -> (List<Money>, Debt) {
  claim is_recovery((old debt).left, weeks, limit, result.0, result.1.left)

  // No week gives up more than is owed, or than the rules allow.
  claim every at, kept in result.0 {
    kept <= (old debt).left and kept.units * 10_000 <= weeks[at].paid.units * limit.percent.units
  }

  // Nor does it give up more than the worker has agreed to.
  claim every at, kept in result.0 { honors(limit.agreement, weeks[at].facts.ending, kept) }

  var amounts = List<Money>()
  for week in weeks { amounts.push(debt.recover_from(week, limit)) }

  (amounts, debt)
}

// Keeps all that may be kept of a week after the record, and returns that amount.
fn Debt.recover_from(edit self, week: Week, limit: KeepLimit) -> Money {
  kept = min(@left, limit.most_of(week))
  @left -= kept
  if kept > 0 and @left == 0 { @cleared_in = week.facts.ending }
  kept
}

// Returns what the agency would keep in all of the ended weeks after the record, if it learned of
// each week's repayments just before that week. `owed` is the debt as it knew it at the record's
// end.
fn kept_at_the_time(
  owed: Money,
  record: AgencyRecord,
  ledger: Ledger,
  repaid: [Money],
  limit: KeepLimit,
) -> Money {
  proved require are_repaid_by_week(record, ledger, repaid)
    and limit == keep_limit_of(record, ledger)
  proved require is_owed_at_the_time(record, ledger, weeks_covered(ledger.award, record), 0, owed)

  claim is_most_keepable(record, ledger, ledger.weeks.size, result)

  var debt = Debt { left: owed }, total: Money = 0
  for at in weeks_covered(ledger.award, record)..ledger.weeks.size {
    invariant is_most_keepable(record, ledger, at, total)
    invariant is_owed_at_the_time(record, ledger, at, total, debt.left)

    debt.left = left_after(debt.left, repaid[at])
    kept = debt.recover_from(ledger.weeks[at], limit)
    total += kept
    prove if kept > 0 { cents_keepable(record, ledger, at + 1) == total.units }
  }

  total
}

fn sent_by_week(award: Award, sent: [Remittance], covered: Size) -> List<Money> {
  claim result.size == covered and cents_in(result) == sent.sum(entry => entry.amount.units)
  claim every at, total in result { total.units == cents_sent_for(award, sent, at + 1) }

  var totals = List.filled(covered, Money(0))
  for done, entry in sent {
    invariant cents_in(totals) == sent[..done].sum(each => each.amount.units)

    totals[award.week_of(entry.week_ending) - 1] += entry.amount
  }

  totals
}

// Returns a total for each week that has ended, and then one for all that was repaid later.
fn repaid_by_week(award: Award, repaid: [Repayment], ended: Size) -> List<Money> {
  claim result.size == ended + 1 and cents_in(result) == repaid.sum(entry => entry.amount.units)
  claim every at in 0..ended { result[at].units == cents_repaid_in(award, repaid, at + 1) }

  var totals = List.filled(ended + 1, Money(0))
  for done, entry in repaid {
    invariant cents_in(totals) == repaid[..done].sum(each => each.amount.units)

    totals[min(award.week_of(entry.date) - 1, ended)] += entry.amount
  }

  totals
}
