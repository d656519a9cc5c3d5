// Says which penalties a case imposes, for the claims in other modules. None of this is ever run,
// and it's kept apart from the code in decisions.stet so that one slip can't change both.
import time { Date }
import ./history { Case, Decision, RefusedJob }
import ./money { most_money }
import ./penalty { Penalty }
import ./terms { Name }

// Whether these are all the penalties that a case imposes and no others, each once, oldest first.
pub spec fn are_penalties_of(case: Case, penalties: [Penalty]) -> Bool {
  has_no_others = every penalty in penalties {
    is_imposed(case, penalty) and has_terms_of_its_rule(case, penalty)
  }

  has_all = every id: Name {
    if is_penalized(case, id) {
      any penalty in penalties { penalty.id == id }
    }
  }

  has_no_others and has_all and every later, second in penalties {
    every first in penalties[..later] { comes_before(first.from, first.id, second.from, second.id) }
  }
}

pub spec fn comes_before(from: Date, id: Name, other_from: Date, other_id: Name) -> Bool {
  id != other_id and (from < other_from or (from == other_from and id < other_id))
}

pub spec fn is_penalized(case: Case, id: Name) -> Bool {
  not is_reversed(case.decisions, id)
    and (is_disqualified(case.decisions, id)
      or any job in case.refused_jobs { job.id == id and not job.good_cause })
}

pub spec fn is_imposed(case: Case, penalty: Penalty) -> Bool {
  not is_reversed(case.decisions, penalty.id)
    and is_raised(case.refused_jobs, case.decisions, penalty.id, penalty.rule, penalty.from, false)
    and case.award.is_in_week(penalty.from, penalty.first_week)
    and (penalty.lifted_in_week is not none) == is_lifted(case.decisions, penalty.id)
    and every decision in case.decisions {
      if decision is :lifted(lifting) and lifting.id == penalty.id {
        penalty.lifted_in_week is some(week) and case.award.is_in_week(lifting.from, week)
      }
    }
}

// A disqualification takes the place of a refused job with the same id.
pub spec fn is_raised(
  jobs: [RefusedJob],
  decisions: [Decision],
  id: Name,
  rule: Name,
  from: Date,
  good_cause: Bool,
) -> Bool {
  if is_disqualified(decisions, id) {
    not good_cause and any decision in decisions {
      decision is :disqualified(ruling)
        and ruling.id == id
        and ruling.penalty == rule
        and ruling.from == from
    }
  } else {
    rule == "refused_job" and any job in jobs {
      job.id == id and job.date == from and job.good_cause == good_cause
    }
  }
}

pub spec fn has_terms_of_its_rule(case: Case, penalty: Penalty) -> Bool {
  rule = case.rules.penalties.get(penalty.rule) else return false
  earned_before_claim = case.earnings.sum(earning => {
    day = earning.date.day_number()
    if case.award.end_of(penalty.first_week) < day <= case.award.end_of(0) {
      earning.amount.units
    } else {
      0
    }
  })

  penalty.weeks == (rule.weeks else 0)
    and penalty.earnings.units == rule.cents_required(case.award.weekly_benefit)
    and (penalty.ends_with is :either) == (rule.ends_with == :either)
    and penalty.until_lifted == rule.until_lifted
    and penalty.earned_before_claim.units == earned_before_claim
}

pub spec fn is_disqualified(decisions: [Decision], id: Name) -> Bool {
  any decision in decisions { decision is :disqualified(ruling) and ruling.id == id }
}

pub spec fn is_reversed(decisions: [Decision], id: Name) -> Bool {
  any decision in decisions { decision is :reversed(reversal) and reversal.id == id }
}

pub spec fn is_lifted(decisions: [Decision], id: Name) -> Bool {
  any decision in decisions { decision is :lifted(lifting) and lifting.id == id }
}

// Whether the refused jobs and decisions can be taken together, as NOTES.md asks.
pub spec fn has_sound_decisions(case: Case) -> Bool {
  has_no_ids_alike(case)
    and are_sound_refusals(case, case.refused_jobs)
    and are_sound_disqualifications(case, case.decisions)
    and are_sound_appeals(case, case.decisions)
    and (every job in case.refused_jobs {
      if is_penalized(case, job.id) and not is_disqualified(case.decisions, job.id) {
        is_usable_rule(case, "refused_job")
      }
    })
    and every decision in case.decisions {
      if decision is :disqualified(ruling) and is_penalized(case, ruling.id) {
        is_usable_rule(case, ruling.penalty)
      }
    }
}

// Whether no two of a case's ids differ only in capitals, or in spaces at their ends.
pub spec fn has_no_ids_alike(case: Case) -> Bool {
  ids = case.refused_jobs.map(job => job.id) + case.decisions.map(decision => match decision {
    :disqualified(ruling) => ruling.id
    :reversed(reversal) => reversal.id
    :lifted(lifting) => lifting.id
  })

  every id in ids {
    every other in ids {
      id == other or id.trim().lower_ascii() != other.trim().lower_ascii()
    }
  }
}

pub spec fn are_sound_refusals(case: Case, jobs: [RefusedJob]) -> Bool {
  every at, job in jobs {
    job.date <= case.as_of and every earlier in jobs[..at] { earlier.id != job.id }
  }
}

pub spec fn are_sound_disqualifications(case: Case, decisions: [Decision]) -> Bool {
  every at, decision in decisions {
    if decision is :disqualified(ruling) {
      ruling.from <= case.as_of
        and case.rules.penalties.has(ruling.penalty)
        and not is_disqualified(decisions[..at], ruling.id)
    }
  }
}

pub spec fn are_sound_appeals(case: Case, decisions: [Decision]) -> Bool {
  every at, decision in decisions {
    match decision {
      :disqualified(_) => true
      :reversed(reversal) => is_known(case, reversal.id)
      :lifted(lifting) =>
        has_begun_by(case, lifting.id, lifting.from) and not is_lifted(decisions[..at], lifting.id)
    }
  }
}

pub spec fn is_known(case: Case, id: Name) -> Bool {
  is_disqualified(case.decisions, id) or any job in case.refused_jobs { job.id == id }
}

pub spec fn has_begun_by(case: Case, id: Name, date: Date) -> Bool {
  if is_disqualified(case.decisions, id) {
    any decision in case.decisions {
      decision is :disqualified(ruling) and ruling.id == id and ruling.from <= date
    }
  } else {
    any job in case.refused_jobs { job.id == id and job.date <= date }
  }
}

pub spec fn is_usable_rule(case: Case, name: Str) -> Bool {
  case.rules.penalties.get(name) is some(rule)
    and rule.cents_required(case.award.weekly_benefit) <= most_money.units
}
