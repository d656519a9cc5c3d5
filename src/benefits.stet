// The library's entry point: replays a worker's case, and says where the claim stands.
import json
import time { Date }
import ./decisions { Excused, rulings_in }
import ./history { Case }
import ./ledger { Ledger }
import ./outlook { Outlook, outlook_for }
import ./timeline { Timeline }

// The ledger has each week that had ended by `as_of`.
pub data Statement {
  as_of: Date,
  claim_ends: Date,
  ledger: Ledger,
  excused: List<Excused>,
  outlook: Outlook,
}

// An unknown field is refused, since a misspelled rule would otherwise change the answer unnoticed.
pub fn read_case(source: [u8]) -> Case { json.decode_strict<Case>(source) }

// Fails with a `history.Mistake` if the case contradicts itself.
pub fn replay(case: Case) -> Statement {
  // So all that's proved of a ledger is about this case's award and rules.
  claim if succeeds {
    result.ledger.award == case.award and identical(result.ledger.rules, case.rules)
  }

  // No week that has ended is left out.
  claim if succeeds {
    result.ledger.weeks.size == case.award.weeks_ended_by(case.as_of)
  }

  timeline = Timeline(case)
  rulings = rulings_in(case)
  var ledger = Ledger(case.rules, case.award, rulings.penalties)
  for _ in 0..case.award.weeks_ended_by(case.as_of) {
    ledger.add_week(timeline.facts(ledger.next_week()))
  }

  outlook = outlook_for(ledger, timeline)
  Statement {
    as_of: case.as_of,
    claim_ends: timeline.claim_ends,
    ledger,
    excused: rulings.excused,
    outlook,
  }
}
