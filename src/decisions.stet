// Works out which penalties stand, once all the refused jobs and decisions are taken together.
import time { Date }
import ./history { Case, Mistake }
import ./penalty { Penalty }
import ./terms { Name }

// The name of the rule that applies to a refused job.
const refused_job_rule = "refused_job"

pub type Excuse = good_cause | reversed

// A refused job or a disqualification that carries no penalty.
pub data Excused { id: Name, excuse: Excuse }

// Both lists are oldest first, with ties in order of id.
pub data Rulings { penalties: List<Penalty>, excused: List<Excused> }

// One refused job or disqualification, with what has been decided about it.
data Matter { id: Name, rule: Name, from: Date, excuse: Excuse? = none, lifted: Date? = none }

// The earnings have to have been checked, so that they can be added up.
pub fn rulings_in(case: Case) -> Rulings {
  var matters = matters_raised(case)
  apply_appeals(case, edit matters)

  var rulings = Rulings { penalties: [], excused: [] }
  for matter in matters.values().sorted_by(matter => (matter.from, matter.id[..])) {
    if matter.excuse is some(excuse) {
      rulings.excused.push(Excused { id: matter.id, excuse })
    } else {
      rulings.penalties.push(penalty_for(case, matter))
    }
  }

  rulings
}

fn matters_raised(case: Case) -> Map<Name, Matter> {
  var matters = Map<Name, Matter>()
  for refusal in case.refused_jobs {
    case.check_has_happened(refusal.date)
    if matters.has(refusal.id) { fail Mistake.refused_twice(refusal.id) }
    excuse: Excuse? = if refusal.good_cause { :good_cause } else { none }
    matters[refusal.id] = Matter {
      id: refusal.id,
      rule: refused_job_rule,
      from: refusal.date,
      excuse,
    }
  }

  // A decision about a refused job takes its place, so that one refusal is never penalized twice.
  var decided = Set<Name>()
  for decision in case.decisions {
    :disqualified(ruling) = decision else continue
    case.check_has_happened(ruling.from)
    if decided.has(ruling.id) { fail Mistake.disqualified_twice(ruling.id) }
    decided.add(ruling.id)
    matters[ruling.id] = Matter { id: ruling.id, rule: ruling.penalty, from: ruling.from }
  }

  matters
}

fn apply_appeals(case: Case, edit matters: Map<Name, Matter>) {
  for decision in case.decisions {
    match decision {
      :disqualified(_) => {}
      :reversed(reversal) => {
        edit matter = matters.get(reversal.id) else fail Mistake.unknown_id(reversal.id)
        matter.excuse = :reversed
      }
      :lifted(lifting) => {
        edit matter = matters.get(lifting.id) else fail Mistake.unknown_id(lifting.id)
        if matter.lifted is not none { fail Mistake.lifted_twice(lifting.id) }
        if lifting.from < matter.from { fail Mistake.lifted_before_it_began(lifting.id) }
        matter.lifted = lifting.from
      }
    }
  }
}

fn penalty_for(case: Case, matter: Matter) -> Penalty {
  rule = case.rules.penalties.get(matter.rule) else fail Mistake.unknown_penalty(matter.rule)
  earnings = rule.earnings_required(case.award.weekly_benefit)
    else fail Mistake.penalty_too_large(matter.rule)
  penalty = Penalty {
    id: matter.id,
    rule: matter.rule,
    from: matter.from,
    first_week: case.award.week_of(matter.from),
    lifted_in_week: matter.lifted.map(date => case.award.week_of(date)),
    weeks: rule.weeks else 0,
    earnings,
    ends_with: rule.ends_with else :both,
  }

  earned_before_claim = case.earnings.sum(earning => {
    week = case.award.week_of(earning.date)
    if week < 1 and penalty.counts_earnings_in(week) { earning.amount } else { 0 }
  })

  Penalty { ..penalty, earned_before_claim }
}
