// Sets what the agency sent against what the rules pay. It only reads the ledger, so the agency's
// record can't change a week's outcome, payment or balance.

pub module

import time { Date }
import ./history { AgencyRecord }
import ./ledger { Ledger, Week }
import ./money { Money, Percent, Usd, left_after, percent_of }
import ./record { weeks_covered }

// `overpaid` and `back_pay` are as they stood at the end of the record. At most one isn't 0.
pub data Account {
  through: Date?,
  sent: Money,
  overpaid: Money,
  back_pay: Money,
  weeks: List<Entry>,  // one for each of the ledger's weeks
  debt: Debt,          // as it stands after those weeks
}

// What's still owed of an overpayment. `cleared_in` is the end of the week that took the last of
// it.
pub data Debt { left: Money = 0, cleared_in: Date? = none }

// What became of one week's payment.
pub data Entry {
  sent: Money? = none,  // none if the record doesn't cover the week
  too_much: Money = 0,
  too_little: Money = 0,
  kept: Money = 0,
  kept_beyond_share: Money = 0,  // the part of `kept` that the rules didn't allow
}

pub fn Account.entry_for(self, week: Week) -> Entry { @weeks[week.number - 1] }

// The record has to have been checked, and the ledger has to have each week that it covers.
internal fn account_for(record: AgencyRecord, ledger: Ledger) -> Account {
  award = ledger.award
  covered = weeks_covered(award, record)
  var sent = List.filled(covered, Money(0))
  for entry in record.sent { sent[award.week_of(entry.week_ending) - 1] += entry.amount }

  // The last of these is for all that was repaid after the covered weeks.
  var repaid = List.filled(covered + 1, Money(0))
  for entry in record.repaid {
    repaid[min(award.week_of(entry.date) - 1, covered)] += entry.amount
  }

  percent = ledger.rules.recover_percent
  var debt: Usd = record.earlier_debt, weeks = List<Entry>()
  for at, week in ledger.weeks[..covered] {
    debt -= repaid[at]
    weeks.push(covered_entry(week.paid, sent[at], max(debt, 0), percent))
    debt += Usd(sent[at]) - week.paid
  }

  debt -= repaid[covered]
  overpaid: Money = max(debt, 0)
  (kept_later, debt_now) = recover(Debt { left: overpaid }, ledger.weeks[covered..], percent)
  Account {
    through: record.through,
    sent: sent.sum(),
    overpaid,
    back_pay: max(-debt, 0),
    weeks: weeks + kept_later.map(kept => Entry { kept }),
    debt: debt_now,
  }
}

fn covered_entry(paid: Money, sent: Money, debt: Money, percent: Percent) -> Entry {
  shortfall = left_after(paid, sent)
  kept = min(shortfall, debt)
  Entry {
    sent,
    too_much: left_after(sent, paid),
    too_little: shortfall - kept,
    kept,
    kept_beyond_share: left_after(kept, percent_of(paid, percent)),
  }
}

// Returns what the agency keeps of each of these weeks after the record, and the debt after them.
internal fn recover(take debt: Debt, weeks: [Week], percent: Percent) -> (List<Money>, Debt) {
  var amounts = List<Money>()
  for week in weeks {
    kept = min(debt.left, percent_of(week.paid, percent))
    debt.left -= kept
    if kept > 0 and debt.left == 0 { debt.cleared_in = week.facts.ending }
    amounts.push(kept)
  }

  (amounts, debt)
}
