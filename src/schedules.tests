// Searches the schedules of new earnings with the plain model, for a way to be paid that the
// outlook missed, or one that's better than those it shows.
import ./benefits { replay }
import ./following { expect_outlook_holds }
import ./helpers { claimed_after, coming_weeks, end_of, plans_of, with_earning, with_weeks_left }
import ./history { Case, Earning }
import ./model { cents_needed }
import ./money { Usd }
import ./outlook { Plan }
import ./random_cases { batch, penalized_case, penny_case, random_case }

// `expect_outlook_holds` tries three amounts a week. This tries the ones between them.
test "a worker who gets paid by earning any amounts at all had been given a plan" (
  seed: u32,
  weekly_cents: [u16; 6],
) {
  for penalized in batch(penalized_case, seed, 10) {
    case = with_weeks_left(penalized, 6)
    var later = claimed_after(case, case.as_of)
    for index, cents in weekly_cents {
      date = end_of(case, case.award.weeks_ended_by(case.as_of) + index + 1)
      later.earnings.push(Earning { date, amount: Usd.units(cents) })
    }

    paid_in = coming_weeks(case, later).find_where(week => week.paid > 0) else continue
    expect replay(with_weeks_left(case, paid_in + 1)).outlook is :payable(_)
  }
}

// One way to earn new money: its total, whether that's spread, and the end of the first paid week.
data Trial { cents: Int, is_spread: Bool, paid_on: Int }

// Tries every way to earn up to this many cents, from this week on, and returns those that pay.
fn trials(case: Case, later: Case, week: Int, cents: Int) -> List<Trial> {
  if cents > 0 and week < case.rules.benefit_year_weeks {
    var found = trials(case, later, week + 1, cents)
    for earned in 1..=cents {
      with_more = with_earning(later, end_of(case, week), Usd.units(earned))
      found += trials(case, with_more, week + 1, cents - earned)
    }

    return found
  }

  paid = coming_weeks(case, later).first_where(each => each.paid > 0) else return []
  earnings = later.earnings[case.earnings.size..]
  total = earnings.sum(earning => earning.amount.units)
  [Trial { cents: total, is_spread: earnings.size > 1, paid_on: paid.last_day }]
}

// Returns the best trial of each amount that pays sooner than every smaller one.
fn ways_by_trial(case: Case) -> List<Trial> {
  amounts = cents_needed(case)
  next_week = case.award.weeks_ended_by(case.as_of) + 1
  all = trials(case, claimed_after(case, case.as_of), next_week, amounts[amounts.size - 1])
  var ways = List<Trial>()
  for cents in amounts {
    best = all
        .filter(trial => trial.cents <= cents)
        .min_by(trial => (trial.paid_on, trial.is_spread))
      else continue
    if ways.all(way => best.paid_on < way.paid_on) { ways.push(Trial { ..best, cents }) }
  }

  ways
}

fn as_trial(plan: Plan) -> Trial {
  earnings = plan.steps.filter_map(step => if step.action is :earn(amount) { amount } else { none })
  Trial {
    cents: earnings.sum(amount => amount.units),
    is_spread: earnings.size > 1,
    paid_on: plan.steps[plan.steps.size - 1].from.day_number(),
  }
}

test "the plan and the sooner ways are the best of all the ways to earn each amount" (seed: u32) {
  for case in batch(penny_case, seed, 5) {
    expect_outlook_holds(case)
    best = ways_by_trial(case)
    expect replay(case).sooner_ways.size == max(0, best.size - 1)
    plans = plans_of(case)
    for at, way in best {
      // A spread stops short of its amount if no penalty would count the rest.
      var shown = as_trial(plans[at])
      if shown.is_spread
          and cents_needed(case).first_where(cents => cents >= shown.cents) is some(cents) {
        shown.cents = cents
      }

      expect shown == way
    }
  }
}

test "a worker who'd be paid by earning what a penalty needs, in any one week, is shown as much" (
  seed: u32,
) {
  for case in batch(random_case, seed, 5) + batch(penalized_case, seed, 5) {
    shown = plans_of(case).map(plan => as_trial(plan))
    claimed = claimed_after(case, case.as_of)
    for cents in cents_needed(case) {
      for week in case.award.weeks_ended_by(case.as_of) + 1..case.rules.benefit_year_weeks {
        later = with_earning(claimed, end_of(case, week), Usd.units(cents))
        paid = coming_weeks(case, later).first_where(each => each.paid > 0) else continue
        expect shown.any(way => way.cents <= cents and way.paid_on <= paid.last_day)
      }
    }
  }
}
