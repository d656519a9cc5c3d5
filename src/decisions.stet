// Works out which penalties stand, once all the refused jobs and decisions are taken together.

pub module

import time { Date }
import ./history { Case, Decision, Mistake, RefusedJob }
import ./imposed {
  are_penalties_of, are_sound_appeals, are_sound_disqualifications, are_sound_refusals,
  has_begun_by, has_no_ids_alike, has_sound_decisions, is_known, is_usable_rule, comes_before,
  has_terms_of_its_rule, is_disqualified, is_imposed, is_lifted, is_penalized, is_raised,
  is_reversed,
}
import ./penalty { Penalty }
import ./terms { Name }

// The name of the rule that applies to a refused job.
const refused_job_rule = "refused_job"

pub type Excuse = good_cause | reversed

// A refused job or a disqualification that carries no penalty.
pub data Excused { id: Name, excuse: Excuse }

// Both lists are oldest first, with ties in order of id.
internal data Rulings { penalties: List<Penalty>, excused: List<Excused> }

// One refused job or disqualification, with what has been decided about it.
data Matter { id: Name, rule: Name, from: Date, excuse: Excuse? = none, lifted: Date? = none }

// The earnings have to have been checked, so that they can be added up.
internal fn rulings_in(case: Case) -> Rulings {
  claim succeeds == has_sound_decisions(case)
  claim if succeeds { are_penalties_of(case, result.penalties) }

  // Nothing that's listed as excused has a penalty, or is given the wrong excuse.
  claim if succeeds {
    every excused in result.excused { excused.is_right_for(case) }
  }

  // No refused job or disqualification goes unmentioned.
  claim if succeeds { are_all_excused(case, result.excused) }

  check_spelling_of_ids(case)
  matters = matters_in_order(case)
  var rulings = Rulings { penalties: [], excused: [] }
  for at, matter in matters {
    invariant every done in matters[..at] {
      if done.excuse is none { is_usable_rule(case, done.rule) }
    }

    invariant every done in matters[..at] {
      if done.excuse is none {
        any penalty in rulings.penalties { penalty.id == done.id }
      }
    }

    invariant every done in matters[..at] {
      if done.excuse is not none {
        any excused in rulings.excused { excused.id == done.id }
      }
    }

    invariant every penalty in rulings.penalties {
      every next in matters[at..] { comes_before(penalty.from, penalty.id, next.from, next.id) }
    }

    if matter.excuse is some(excuse) {
      rulings.excused.push(Excused { id: matter.id, excuse })
    } else {
      rulings.penalties.push(penalty_for(case, matter))
    }
  }

  rulings
}

// Ids match by their exact spelling, so a retyped one would make two penalties of one matter.
fn check_spelling_of_ids(case: Case) {
  claim succeeds == has_no_ids_alike(case)

  ids = case.refused_jobs.map(job => job.id) + case.decisions.map(decision => decision.id())
  var spellings = Map<Text, Name>()
  for at, id in ids {
    invariant every seen in ids[..at] { spellings.get(seen.trim().lower_ascii()) == seen }
    invariant every key, seen in spellings { ids.has(seen) and key == seen.trim().lower_ascii() }

    first = spellings.get_or_insert(id.trim().lower_ascii(), id)
    if first != id { fail Mistake.ids_alike(first, id) }
  }
}

fn matters_in_order(case: Case) -> List<Matter> {
  claim succeeds
    == (are_sound_refusals(case, case.refused_jobs)
      and are_sound_disqualifications(case, case.decisions)
      and are_sound_appeals(case, case.decisions))
  claim if succeeds {
    every matter in result { matter.is_settled_by(case) }
  }

  claim if succeeds {
    every id: Name {
      if is_known(case, id) {
        any matter in result { matter.id == id }
      }
    }
  }

  claim if succeeds {
    every later, second in result {
      every first in result[..later] { comes_before(first.from, first.id, second.from, second.id) }
    }
  }

  var matters = matters_raised(case)
  apply_appeals(case, edit matters)
  matters.values().sorted_by(matter => (matter.from, matter.id[..]))
}

fn matters_raised(case: Case) -> Map<Name, Matter> {
  claim succeeds
    == (are_sound_refusals(case, case.refused_jobs)
      and are_sound_disqualifications(case, case.decisions))
  claim if succeeds {
    every id, matter in result {
      matter.id == id and matter.is_raised_by(case.refused_jobs, case.decisions)
    }
  }

  claim if succeeds {
    every job in case.refused_jobs { result.has(job.id) }
  }

  claim if succeeds {
    every job in case.refused_jobs {
      if not job.good_cause { result[job.id].excuse is none }
    }
  }

  claim if succeeds {
    every id: Name {
      if is_disqualified(case.decisions, id) { result.has(id) }
    }
  }

  var matters = Map<Name, Matter>()
  for at, refusal in case.refused_jobs {
    invariant are_sound_refusals(case, case.refused_jobs[..at])
    invariant every id, _ in matters {
      any job in case.refused_jobs[..at] { job.id == id }
    }

    invariant every id, matter in matters {
      matter.id == id and matter.is_raised_by(case.refused_jobs, [])
    }

    invariant every job in case.refused_jobs[..at] {
      matters.has(job.id) and (job.good_cause or matters[job.id].excuse is none)
    }

    case.check_has_happened(refusal.date)
    if matters.has(refusal.id) { fail Mistake.refused_twice(refusal.id) }
    excuse: Excuse? = if refusal.good_cause { :good_cause } else { none }
    matters[refusal.id] = Matter {
      id: refusal.id,
      rule: refused_job_rule,
      from: refusal.date,
      excuse,
    }
  }

  // A decision about a refused job takes its place, so that one refusal is never penalized twice.
  var decided = Set<Name>()
  for at, decision in case.decisions {
    invariant are_sound_disqualifications(case, case.decisions[..at])
    invariant every id: Name { decided.has(id) == is_disqualified(case.decisions[..at], id) }
    invariant every id, matter in matters {
      matter.id == id and matter.is_raised_by(case.refused_jobs, case.decisions[..at])
    }

    invariant every job in case.refused_jobs {
      matters.has(job.id) and (job.good_cause or matters[job.id].excuse is none)
    }

    invariant every id: Name {
      if is_disqualified(case.decisions[..at], id) { matters.has(id) }
    }

    :disqualified(ruling) = decision else continue
    case.check_has_happened(ruling.from)
    if decided.has(ruling.id) { fail Mistake.disqualified_twice(ruling.id) }
    if not case.rules.penalties.has(ruling.penalty) { fail Mistake.unknown_penalty(ruling.penalty) }
    decided.add(ruling.id)
    matters[ruling.id] = Matter { id: ruling.id, rule: ruling.penalty, from: ruling.from }
  }

  matters
}

fn apply_appeals(case: Case, edit matters: Map<Name, Matter>) {
  proved require every id, matter in matters { matter.id == id and matter.lifted is none }
  proved require every id: Name { matters.has(id) == is_known(case, id) }
  proved require every id, matter in matters {
    every date: Date { has_begun_by(case, id, date) == (matter.from <= date) }
  }

  claim succeeds == are_sound_appeals(case, case.decisions)
  claim every id: Name { matters.has(id) == (old matters).has(id) }
  claim if succeeds {
    every id, matter in matters { matter.is_appealed_from((old matters)[id], case.decisions) }
  }

  for at, decision in case.decisions {
    invariant are_sound_appeals(case, case.decisions[..at])
    invariant every id: Name { matters.has(id) == (old matters).has(id) }
    invariant every id, matter in matters {
      matter.is_appealed_from((old matters)[id], case.decisions[..at])
    }

    match decision {
      :disqualified(_) => {}
      :reversed(reversal) => {
        edit matter = matters.get(reversal.id) else fail Mistake.unknown_id(reversal.id)
        matter.excuse = :reversed
      }
      :lifted(lifting) => {
        edit matter = matters.get(lifting.id) else fail Mistake.unknown_id(lifting.id)
        if matter.lifted is not none { fail Mistake.lifted_twice(lifting.id) }
        if lifting.from < matter.from { fail Mistake.lifted_before_it_began(lifting.id) }
        matter.lifted = lifting.from
      }
    }
  }
}

fn penalty_for(case: Case, matter: Matter) -> Penalty {
  proved require matter.is_settled_by(case) and matter.excuse is none

  claim succeeds == is_usable_rule(case, matter.rule)
  claim if succeeds { result.id == matter.id and result.from == matter.from }
  claim if succeeds {
    is_imposed(case, result) and has_terms_of_its_rule(case, result)
  }

  rule = case.rules.penalties.get(matter.rule) else fail Mistake.unknown_penalty(matter.rule)
  earnings = rule.earnings_required(case.award.weekly_benefit)
    else fail Mistake.penalty_too_large(matter.rule)
  penalty = Penalty {
    id: matter.id,
    rule: matter.rule,
    from: matter.from,
    first_week: case.award.week_of(matter.from),
    lifted_in_week: matter.lifted.map(date => case.award.week_of(date)),
    weeks: rule.weeks else 0,
    earnings,
    ends_with: rule.ends_with else :both,
    until_lifted: rule.until_lifted,
  }

  earned_before_claim = case.earnings.sum(earning => {
    week = case.award.week_of(earning.date)
    if week < 1 and penalty.counts_earnings_in(week) { earning.amount } else { 0 }
  })

  Penalty { ..penalty, earned_before_claim }
}

pub spec fn Excused.is_right_for(self, case: Case) -> Bool {
  not is_penalized(case, @id) and match @excuse {
    :reversed => is_reversed(case.decisions, @id)
    :good_cause => any job in case.refused_jobs { job.id == @id and job.good_cause }
  }
}

// Whether each refused job or disqualification that has no penalty is in this list.
pub spec fn are_all_excused(case: Case, list: [Excused]) -> Bool {
  every id: Name {
    if is_known(case, id) and not is_penalized(case, id) {
      any excused in list { excused.id == id }
    }
  }
}

// Whether a matter is as these refused jobs and disqualifications leave it, before any appeal.
spec fn Matter.is_raised_by(self, jobs: [RefusedJob], decisions: [Decision]) -> Bool {
  @lifted is none
    and @excuse != :reversed
    and is_raised(jobs, decisions, @id, @rule, @from, @excuse == :good_cause)
}

// Whether a matter is what these appeals make of the one that was raised.
spec fn Matter.is_appealed_from(self, raised: Matter, decisions: [Decision]) -> Bool {
  @id == raised.id
    and @rule == raised.rule
    and @from == raised.from
    and (if is_reversed(decisions, @id) { @excuse == :reversed } else { @excuse == raised.excuse })
    and (@lifted is not none) == is_lifted(decisions, @id)
    and every decision in decisions {
      if decision is :lifted(lifting) and lifting.id == @id { @lifted == lifting.from }
    }
}

// Whether a matter is as the whole case leaves it.
spec fn Matter.is_settled_by(self, case: Case) -> Bool {
  (@excuse == :reversed) == is_reversed(case.decisions, @id)
    and (@excuse is none) == is_penalized(case, @id)
    and (@excuse == :reversed
      or is_raised(case.refused_jobs, case.decisions, @id, @rule, @from, @excuse == :good_cause))
    and (@lifted is not none) == is_lifted(case.decisions, @id)
    and every decision in case.decisions {
      if decision is :lifted(lifting) and lifting.id == @id { @lifted == lifting.from }
    }
}
