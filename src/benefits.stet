// The library's entry point: replays a worker's case, and says where the claim stands.

pub module

import json
import time { Date }
import ./account { Account, account_for }
import ./decisions { Excused, are_all_excused, rulings_in }
import ./history { Case, Mistake }
import ./imposed { are_penalties_of, has_sound_decisions }
import ./ledger { Ledger, penalties_in }
import ./money { Money }
import ./outlook { Outlook, SoonerWay, are_sound_ways, outlook_for }
import ./record { check_record, has_sound_record }
import ./timeline { Timeline, are_facts_of, has_sound_history }

// The ledger has each week that had ended by `as_of`.
pub data Statement {
  as_of: Date,
  claim_ends: Date,
  ledger: Ledger,
  excused: List<Excused>,
  outlook: Outlook,
  sooner_ways: List<SoonerWay>,  // each asks for more than the one before, and pays sooner
  account: Account? = none,      // if the case has the agency's record
  early_earnings: EarlyEarnings? = none,
}

// The earnings above zero that are dated before the award starts, and so are in no week.
pub data EarlyEarnings { total: Money, earliest: Date }

// An unknown field is refused, since a misspelled rule would otherwise change the answer unnoticed.
pub fn read_case(source: [u8]) -> Case fails json.Error { json.decode_strict<Case>(source) }

// Fails if the case contradicts itself.
pub fn replay(case: Case) -> Statement fails Mistake {
  claim succeeds
    == (has_sound_history(case) and has_sound_decisions(case) and has_sound_record(case))

  // So all that's proved of a ledger is about this case's award and rules.
  claim if succeeds {
    result.ledger.award == case.award and identical(result.ledger.rules, case.rules)
  }

  // No week that has ended is left out.
  claim if succeeds {
    result.ledger.weeks.size == case.award.weeks_ended_by(case.as_of)
  }

  // Each week has the claim, the earnings and the severance that the case dates in it.
  claim if succeeds {
    every at, week in result.ledger.weeks { are_facts_of(case, at + 1, week.facts) }
  }

  // The penalties are the ones that its refused jobs and decisions leave standing.
  claim if succeeds {
    are_penalties_of(case, penalties_in(result.ledger.standings))
  }

  claim if succeeds {
    every excused in result.excused { excused.is_right_for(case) }
  }

  claim if succeeds { are_all_excused(case, result.excused) }

  claim if succeeds {
    result.as_of == case.as_of
      and result.claim_ends.day_number() == case.award.end_of(case.rules.benefit_year_weeks)
  }

  // Nobody is paid for a week that they didn't claim, or one after the end date that they're given.
  claim if succeeds {
    every week in result.ledger.weeks {
      if week.paid > 0 {
        week.facts.ending <= result.claim_ends and any filed in case.claims {
          filed.week_ending == week.facts.ending and filed.available
        }
      }
    }
  }

  // Whatever is claimed or earned, nothing is paid or served under a penalty that lasts until it's
  // lifted.
  claim if succeeds {
    every standing in result.ledger.standings {
      every week in result.ledger.weeks {
        if standing.penalty.until_lifted
            and standing.penalty.first_week <= week.number
            and not standing.penalty.is_lifted_by(week.number) {
          week.outcome is :unpayable(_) and week.paid == 0
        }
      }
    }
  }

  // The outlook is this ledger's, so it neither ends the claim early nor promises more than is
  // left.
  claim if succeeds {
    (result.outlook is :claim_ended) == (case.as_of >= result.claim_ends)
  }

  claim if succeeds {
    (result.outlook is :award_used_up)
      == (case.as_of < result.claim_ends and result.ledger.balance == 0)
  }

  claim if succeeds {
    are_sound_ways(result.outlook, result.sooner_ways, result.ledger, result.account)
  }

  // There's an account just if the case has the agency's record, and it's that record's.
  claim if succeeds { (result.account is none) == (case.agency is none) }
  claim if succeeds {
    if result.account is some(account) and case.agency is some(record) {
      account.adds_up(record, result.ledger)
        and account.follows_the_record(record, result.ledger)
        and account.recovers_the_debt(record, result.ledger)
        and account.allows_for_repayments(record, result.ledger)
    }
  }

  // No cent that's dated before the first week goes unreported, and no other is said to be.
  claim if succeeds {
    (result.early_earnings?.total.units else 0)
      == case.earnings.sum(earning => if earning.date < case.award.starts {
        earning.amount.units
      } else {
        0
      })
  }

  claim if succeeds {
    if result.early_earnings is some(early) {
      early.earliest < case.award.starts
        and (any earning in case.earnings { earning.amount > 0 and earning.date == early.earliest })
        and every earning in case.earnings { earning.amount == 0 or earning.date >= early.earliest }
    }
  }

  timeline = Timeline(case)
  rulings = rulings_in(case)
  if case.agency is some(record) { check_record(case, record) }
  var ledger = Ledger(case.rules, case.award, rulings.penalties)
  for _ in 0..case.award.weeks_ended_by(case.as_of) {
    invariant penalties_in(ledger.standings) == rulings.penalties

    ledger.add_week(timeline.facts(ledger.next_week()))
  }

  account = case.agency.map(record => account_for(record, ledger))
  (outlook, sooner_ways) = outlook_for(ledger, timeline, account)
  Statement {
    as_of: case.as_of,
    claim_ends: timeline.claim_ends,
    ledger,
    excused: rulings.excused,
    outlook,
    sooner_ways,
    account,
    early_earnings: early_earnings_in(case),
  }
}

// The earnings have to have been checked, so that they can be added up.
fn early_earnings_in(case: Case) -> EarlyEarnings? {
  early = case.earnings.filter(earning => earning.amount > 0 and earning.date < case.award.starts)
  first = try early.min_by(earning => earning.date)
  EarlyEarnings { total: early.sum(earning => earning.amount), earliest: first.date }
}
