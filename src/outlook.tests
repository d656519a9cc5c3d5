import ./benefits { replay }
import ./history { Case, Disqualification, Earning, Lifting, RefusedJob }
import ./samples { claimed_through, day, disqualified, week_ending }
import ./severance { Severance }

fn plan_of(case: Case) -> Plan {
  :payable(plan) = replay(case).outlook else panic("this case has a plan")
  plan
}

fn step(action: Action, first: Int, last: Int) -> Step {
  Step { action, weeks: last - first + 1, from: week_ending(first), through: week_ending(last) }
}

test "with nothing in the way, the next week is paid" {
  expect plan_of(claimed_through(2))
    == Plan { steps: [step(:collect(400), 3, 3)], earnings_limit: 449.99, collectable: 10_000 }
}

test "the claim's end can leave part of the balance out of reach" {
  expect plan_of(Case { ..claimed_through(2), as_of: week_ending(49) }).collectable == 1200
}

test "severance is waited out, then penalties are served, and then the waiting week" {
  case = Case {
    ..claimed_through(1),
    severance: [Severance { from: week_ending(1), total: 2850, per_week: 900 }],
    decisions: [disqualified("a", "misconduct", 1)],
  }

  plan = plan_of(case)
  expect plan.steps == [
    step(:wait_for_severance, 2, 3),
    step(:serve_penalty("a"), 4, 5),
    step(:serve_waiting, 6, 6),
    step(:collect(400), 7, 7),
  ]
  expect plan.earnings_limit == 299.99
}

test "what was earned in the unfinished week comes off the earnings still to make" {
  case = Case {
    ..claimed_through(2),
    as_of: day("2026-01-20"),
    earnings: [Earning { date: day("2026-01-19"), amount: 500 }],
    decisions: [disqualified("a", "quit", 1)],
  }

  expect plan_of(case).steps
    == [step(:earn(1500), 3, 3), step(:serve_waiting, 4, 4), step(:collect(400), 5, 5)]
}

test "a penalty from the unfinished week can't be worked off until the next" {
  case = Case { ..claimed_through(2), as_of: day("2026-01-18") }
  quit = Disqualification { id: "a", penalty: "quit", from: case.as_of }
  expect plan_of(Case { ..case, decisions: [:disqualified(quit)] }).steps
    == [step(:earn(2000), 4, 4), step(:collect(400), 5, 5)]
}

test "a disqualification that will be lifted is waited out" {
  lifting = Lifting { id: "a", from: week_ending(6) }
  case = Case { ..claimed_through(2), decisions: [disqualified("a", "quit", 2), :lifted(lifting)] }
  expect plan_of(case).steps == [step(:wait_for_lifting, 3, 5), step(:collect(400), 6, 6)]
}

fn refused_in(week: Int) -> Case {
  refusal = RefusedJob { id: "a", date: week_ending(week) }
  Case { ..claimed_through(2), as_of: week_ending(week), refused_jobs: [refusal] }
}

test "a penalty is served if its weeks fit in the year, and otherwise worked off" {
  expect plan_of(refused_in(47)).steps
    == [step(:serve_penalty("a"), 48, 51), step(:collect(400), 52, 52)]
  expect plan_of(refused_in(48)).steps == [step(:earn(1000), 49, 49), step(:collect(400), 50, 50)]
  expect replay(refused_in(51)).outlook == :out_of_time
}

test "there's no plan once the award is used up or the claim has ended" {
  expect replay(claimed_through(27)).outlook == :award_used_up
  expect replay(Case { ..claimed_through(2), as_of: day("2027-01-01") }).outlook is :payable(_)
  expect replay(Case { ..claimed_through(2), as_of: day("2027-01-02") }).outlook == :claim_ended
}
