import ./benefits { replay }
import ./helpers { with_weeks_left }
import ./random_cases { batch, penalized_case }

test "each kind of effort is the one that's chosen in some generated case" {
  var kinds = List<(Bool, Bool, Pace)>(), has_unlimited = false
  for penalized in batch(penalized_case, seed: 0, size: 1000) {
    for weeks in 1..=5 {
      case = with_weeks_left(penalized, weeks)
      effort = efforts_to_offer(replay(case).ledger, Timeline(case)).first() else continue
      kinds.push_unique((effort.now > 0, effort.later > 0, effort.pace))
      if effort.later == most_money { has_unlimited = true }
    }
  }

  expect kinds.has((false, false, :at_once)) and kinds.has((true, false, :at_once))
  expect kinds.has((false, true, :at_once)) and kinds.has((false, true, :where_it_fits))
  expect kinds.has((false, true, :spread_out)) and kinds.has((true, true, :spread_out))
  expect has_unlimited
}
