// Compares a case with itself, with and without the agency's record or an agreement. Those change
// what the worker gets of a payment, but not the ways to be paid.
import ./benefits { replay }
import ./helpers { plans_of, without_agreement }
import ./history { Case }
import ./outlook { Plan, Step }
import ./random_cases { batch, mixed_case_with_record }

// Returns the part of a way that neither the agency's record nor an agreement may change: its steps
// up to the next payment, without what's kept.
fn up_to_next_payment(plan: Plan) -> List<Step> {
  last = plan.steps.find_last_where(step => step.from <= plan.next_payment().from)
    else panic("the next payment is a step")
  plan.steps[..last + 1].map(step => Step { ..step, kept: 0 })
}

test "the agency's record changes no week, and no way up to its next payment" (seed: u32) {
  for case in batch(mixed_case_with_record, seed) {
    without = Case { ..case, agency: none }
    expect replay(case).ledger.weeks == replay(without).ledger.weeks

    (plans, usual_plans) = (plans_of(case), plans_of(without))
    expect plans.size == usual_plans.size
    for at, usual in usual_plans {
      expect up_to_next_payment(plans[at]) == usual.steps
      expect plans[at].collectable == usual.collectable and usual.recovery is none
    }
  }
}

// The debt lasts longer under an agreement, so it may still be there to take all of a small
// payment.
fn may_be_kept_in_full(case: Case, step: Step) -> Bool {
  case.rules.recover_percent == 100
    and case.agency?.agreement is some(agreed)
    and agreed.from < step.from
    and step.action is :collect(amount)
    and amount <= agreed.per_week
}

pub fn expect_agreement_changes_no_way(case: Case) {
  without = without_agreement(case)
  (statement, usual) = (replay(case), replay(without))
  expect statement.ledger.weeks == usual.ledger.weeks
  expect statement.account?.overpaid == usual.account?.overpaid
  expect statement.sooner_ways.map(way => way.earn) == usual.sooner_ways.map(way => way.earn)

  (plans, usual_plans) = (plans_of(case), plans_of(without))
  expect plans.map(plan => up_to_next_payment(plan))
    == usual_plans.map(plan => up_to_next_payment(plan))
  for at, plan in usual_plans {
    usual_money = plan.recovery?.first_money else continue
    if may_be_kept_in_full(case, plan.steps[plan.steps.size - 1]) { continue }
    expect plans[at].recovery?.first_money is some(money)
      and money.week_ending <= usual_money.week_ending
  }
}

test "an agreement changes no week, overpayment or way, and puts off only a small first payment" (
  seed: u32,
) {
  for case in batch(mixed_case_with_record, seed) { expect_agreement_changes_no_way(case) }
}
