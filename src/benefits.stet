// The library's entry point: replays a worker's case, and says where the claim stands.

pub module

part benefits_spec

import json
import time { Date }
import ./account { Account, account_for }
import ./decisions { Excused, are_all_excused, rulings_in }
import ./history { Case, Mistake }
import ./imposed { are_penalties_of, has_sound_decisions }
import ./ledger { Ledger, penalties_in }
import ./money { Money }
import ./outlook { Outlook, SoonerWay, are_sound_ways, outlook_for }
import ./record { check_record, has_sound_record }
import ./timeline { Timeline, are_facts_of, has_sound_history }

// The ledger has each week that had ended by `as_of`.
pub data Statement {
  as_of: Date,
  claim_ends: Date,
  ledger: Ledger,
  excused: List<Excused>,
  outlook: Outlook,
  sooner_ways: List<SoonerWay>,  // each asks for more than the one before, and pays sooner
  account: Account? = none,      // if the case has the agency's record
  early_earnings: EarlyEarnings? = none,
}

// The earnings above zero that are dated before the award starts, and so are in no week.
pub data EarlyEarnings { total: Money, earliest: Date }

// An unknown field is refused, since a misspelled rule would otherwise change the answer unnoticed.
pub fn read_case(source: [u8]) -> Case fails json.Error { json.decode_strict<Case>(source) }

// Fails if the case contradicts itself. benefits_spec.stet spells out what each promise means.
pub fn replay(case: Case) -> Statement fails Mistake {
  claim succeeds
    == (has_sound_history(case) and has_sound_decisions(case) and has_sound_record(case))

  claim if succeeds { result.has_the_terms_of(case) }
  claim if succeeds { result.has_the_weeks_of(case) }
  claim if succeeds { result.has_the_penalties_of(case) }
  claim if succeeds { result.has_the_account_of(case) }
  claim if succeeds { result.has_the_early_earnings_of(case) }
  claim if succeeds { result.pays_only_claimed_weeks(case) }
  claim if succeeds { result.counts_no_week_that_awaits_a_lifting() }
  claim if succeeds { result.says_just_when_it_is_over(case) }
  claim if succeeds { result.offers_only_sound_ways() }

  timeline = Timeline(case)
  rulings = rulings_in(case)
  if case.agency is some(record) { check_record(case, record) }
  var ledger = Ledger(case.rules, case.award, rulings.penalties)
  for _ in 0..case.award.weeks_ended_by(case.as_of) {
    invariant penalties_in(ledger.standings) == rulings.penalties

    ledger.add_week(timeline.facts(ledger.next_week()))
  }

  account = case.agency.map(record => account_for(record, ledger))
  (outlook, sooner_ways) = outlook_for(ledger, timeline, account)
  Statement {
    as_of: case.as_of,
    claim_ends: timeline.claim_ends,
    ledger,
    excused: rulings.excused,
    outlook,
    sooner_ways,
    account,
    early_earnings: early_earnings_in(case),
  }
}

// The earnings have to have been checked, so that they can be added up.
fn early_earnings_in(case: Case) -> EarlyEarnings? {
  early = case.earnings.filter(earning => earning.amount > 0 and earning.date < case.award.starts)
  first = try early.min_by(earning => earning.date)
  EarlyEarnings { total: early.sum(earning => earning.amount), earliest: first.date }
}
