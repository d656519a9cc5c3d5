// What several files' tests use to read a statement, and to vary a case or carry it forward.
import time { Date }
import ./account { Account }
import ./benefits { replay }
import ./history { AgencyRecord, Case, Earning, WeeklyClaim }
import ./model { ModelWeek, model_weeks }
import ./money { Money }
import ./outlook { Plan }

// This is the one caution that every plan has under the usual rules.
pub const usual_caution =
  "A claimed week counts only if the worker is available for work, and earns at most $449.99 in it."

pub fn account_of(case: Case) -> Account {
  replay(case).account else panic("this case has a record")
}

pub fn plan_of(case: Case) -> Plan {
  :payable(plan) = replay(case).outlook else panic("this case has a plan")
  plan
}

// Returns the outlook's plan, if it has one, and then each sooner way's.
pub fn plans_of(case: Case) -> List<Plan> {
  statement = replay(case)
  sooner = statement.sooner_ways.map(way => way.plan)
  if statement.outlook is :payable(plan) { [plan] + sooner } else { sooner }
}

pub fn end_of(case: Case, week: Int) -> Date {
  case.award.last_day_of(week) else panic("the year is on the calendar")
}

// Returns the case as it will be at the claim's end, if each week that ends after this date and
// lacks a claim gets one. From the award's start, that's every week.
pub fn claimed_after(case: Case, date: Date) -> Case {
  var later = case
  for week in case.award.weeks_ended_by(date) + 1..=case.rules.benefit_year_weeks {
    week_ending = end_of(case, week)
    if case.claims.any(filed => filed.week_ending == week_ending) { continue }
    later.claims.push(WeeklyClaim { week_ending })
  }

  later.as_of = max(case.as_of, end_of(case, case.rules.benefit_year_weeks))
  later
}

// Returns what the model makes of the weeks that hadn't ended in the original case.
pub fn coming_weeks(case: Case, later: Case) -> List<ModelWeek> {
  model_weeks(later).filter(week => week.last_day > case.as_of.day_number())
}

pub fn with_earning(case: Case, date: Date, amount: Money) -> Case {
  Case { ..case, earnings: case.earnings + [Earning { date, amount }] }
}

pub fn with_weeks_left(case: Case, weeks: Int) -> Case {
  var shorter = case
  shorter.rules.benefit_year_weeks = case.award.weeks_ended_by(case.as_of) + weeks
  shorter
}

pub fn without_agreement(case: Case) -> Case {
  Case { ..case, agency: case.agency.map(record => AgencyRecord { ..record, agreement: none }) }
}
