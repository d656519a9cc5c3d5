import ./history { Decision, Earning, Lifting, RefusedJob, Reversal }
import ./samples { claimed_through, disqualification, week_ending }
import ./terms { PenaltyRule }

fn case_with(refused_jobs: [RefusedJob], decisions: [Decision]) -> Case {
  Case { ..claimed_through(9), refused_jobs: copy refused_jobs, decisions: copy decisions }
}

fn refusal(id: Name, week: Int, good_cause: Bool = false) -> RefusedJob {
  RefusedJob { id, date: week_ending(week), good_cause }
}

fn lifted(id: Name, week: Int) -> Decision { :lifted(Lifting { id, from: week_ending(week) }) }

fn standing_rules(case: Case) -> List<Text> {
  rulings_in(case).penalties.map(penalty => "{penalty.id} {penalty.rule} {penalty.first_week}")
}

test "penalties are oldest first, and then in order of id" {
  case = case_with([refusal("c", 2), refusal("b", 2)], [disqualification("a", "quit", 3)])
  expect standing_rules(case) == ["b refused_job 2", "c refused_job 2", "a quit 3"]
}

test "good cause or a reversal leaves no penalty, even if the reversal is listed first" {
  case = case_with(
    [refusal("a", 1, good_cause: true), refusal("b", 2)],
    [
      :reversed(Reversal { id: "c" }),
      :reversed(Reversal { id: "b" }),
      disqualification("c", "quit", 3),
    ],
  )
  expect rulings_in(case).penalties == []
  expect rulings_in(case).excused.map(each => each.excuse) == [:good_cause, :reversed, :reversed]
}

test "a decision about a refused job takes its place" {
  case = case_with([refusal("a", 1, each(true, false))], [disqualification("a", "misconduct", 2)])
  expect standing_rules(case) == ["a misconduct 2"]
}

test "ids that differ by more than capitals and spaces at their ends are two penalties" {
  (id, other) = each(("shop", "shop 2"), ("my shop", "myshop"), ("a b", "a  b"), ("É", "é"))
  case = case_with([refusal(id, 1)], [disqualification(other, "quit", 2)])
  expect standing_rules(case) == ["{id} refused_job 1", "{other} quit 2"]
}

fn add_entry(edit case: Case, kind: Str, id: Name) {
  match kind {
    "refusal" => case.refused_jobs.push(refusal(id, 1))
    "ruling" => case.decisions.push(disqualification(id, "quit", 1))
    "reversal" => case.decisions.push(:reversed(Reversal { id }))
    else => case.decisions.push(lifted(id, 2))
  }
}

test "two spellings of one id are refused and both named, whichever entries have them" {
  id = each("my shop", " My shop")
  other = each("MY SHOP", "my shop  ", " my Shop ")
  var case = case_with([refusal("diner", 1)], [])
  add_entry(edit case, each("refusal", "ruling", "reversal", "lifting"), id)
  add_entry(edit case, each("refusal", "ruling", "reversal", "lifting"), other)
  message: Text = "{rulings_in(case).penalties.size} penalties" catch mistake { "{mistake}" }
  expect message.contains("\"{id}\"") and message.contains("\"{other}\"")
}

test "a penalty can be lifted from a date that's still to come" {
  case = case_with([refusal("a", 1)], [lifted("a", 20)])
  expect rulings_in(case).penalties[0].lifted_in_week == 20
}

test "earnings between a penalty's first week and the claim's count toward it" {
  earnings = [-3, -2, 0, 1].map(week => Earning { date: week_ending(week), amount: 100 })
  case = Case { ..case_with([], [disqualification("a", "quit", -3)]), earnings }
  expect rulings_in(case).penalties[0].earned_before_claim == 200
}

test "the greater of a flat amount and a multiple of the benefit has to be earned" {
  rule = PenaltyRule { earn: 1000, earn_times_benefit: 2.5 }
  expect rule.earnings_required(300) == 1000 and rule.earnings_required(400.01) == 1000.03
}

test "decisions that contradict each other or name nothing are refused" {
  quit = disqualification("a", "quit", 2)
  expect rulings_in(case_with([refusal("a", 1), refusal("a", 2)], [])) fails :refused_twice("a")
  expect rulings_in(case_with([], [quit, quit])) fails :disqualified_twice("a")
  expect rulings_in(case_with([], [quit, lifted("a", 3), lifted("a", 4)])) fails :lifted_twice("a")
  expect rulings_in(case_with([], [quit, lifted("a", 1)])) fails :lifted_before_it_began("a")
  expect rulings_in(case_with([], [quit, lifted("b", 3)])) fails :unknown_id("b")
  expect rulings_in(case_with([], [:reversed(Reversal { id: "b" })])) fails :unknown_id("b")
  expect rulings_in(case_with([], [disqualification("a", "qiut", 2)])) fails :unknown_penalty(
    "qiut"
  )
  expect rulings_in(
    case_with([], [disqualification("a", "qiut", 2), :reversed(Reversal { id: "a" })])
  ) fails :unknown_penalty("qiut")
  expect rulings_in(case_with([], [disqualification("a", "quit", 10)])) fails :after_as_of(_)
  expect rulings_in(case_with([refusal("a", 10)], [])) fails :after_as_of(_)

  var vast = case_with([], [quit])
  vast.award.weekly_benefit = 90_000_000_000_000_000
  expect rulings_in(vast) fails :penalty_too_large("quit")
}
