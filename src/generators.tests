// Checks that the generated cases reach the rarer kinds of plan, without which the tests that use
// them would pass unchallenged.
import ./benefits { replay }
import ./helpers { plans_of, without_agreement }
import ./outlook { Action }
import ./random_cases { batch, mixed_case_with_record, random_case }

test "the generated cases reach every kind of step" {
  var actions = List<Action>()
  for case in batch(random_case, seed: 0, size: 1000) {
    :payable(plan) = replay(case).outlook else continue
    actions += plan.steps.map(step => step.action)
  }

  expect actions.any(action => action is :earn(_))
  expect actions.any(action => action is :serve_penalty(_))
  expect actions.has(:wait_for_lifting) and actions.has(:wait_for_severance)
  expect actions.has(:serve_waiting)
}

test "the generated records reach every way for a plan to go on" {
  plans = batch(mixed_case_with_record, seed: 0, size: 1000).flat_map(case => plans_of(case))
  expect plans.any(plan => plan.recovery is some(recovery) and recovery.first_money is none)
  expect plans.any(plan => plan.steps.any(step => step.kept > 0 and step.weeks > 1))
  expect plans.any(
    plan => plan.steps.any(
      step => step.action is :wait_for_severance and step.from > plan.next_payment().from
    )
  )
}

test "the generated agreements reach sooner ways, and begin part of the way through a plan" {
  var has_sooner_way = false, begins_midway = false
  for case in batch(mixed_case_with_record, seed: 0, size: 1000) {
    usual_plans = plans_of(without_agreement(case))
    for at, plan in plans_of(case) {
      if plan == usual_plans[at] { continue }
      if at > 0 { has_sooner_way = true }
      if plan.steps.last() != plan.next_payment() and plan.steps != usual_plans[at].steps {
        begins_midway = true
      }
    }
  }

  expect has_sooner_way and begins_midway
}
