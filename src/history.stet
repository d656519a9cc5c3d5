// What an adviser supplies about one worker, and the mistakes for which it's refused. No list here
// has to be in any order.

pub module

import json { Json }
import time { Date }
import ./money { Money }
import ./severance { Severance }
import ./terms { Award, Name, Rules }

// The history is complete up to and including the day `as_of`.
pub data Case {
  rules: Rules,
  award: Award,
  as_of: Date,
  claims: List<WeeklyClaim> = [],
  earnings: List<Earning> = [],
  severance: List<Severance> = [],
  refused_jobs: List<RefusedJob> = [],
  decisions: List<Decision> = [],
  agency: AgencyRecord? = none,
}

pub Case is Json

pub data WeeklyClaim { week_ending: Date, available: Bool = true }

// `date` is when the work was done, and not when it was paid for.
pub data Earning { date: Date, amount: Money }

pub data RefusedJob { id: Name, date: Date, good_cause: Bool = false }

// A decision's `id` says which refused job or disqualification it's about.
pub type Decision = disqualified(Disqualification) | reversed(Reversal) | lifted(Lifting)

pub Decision is Json { tag = :member("type") }

internal fn Decision.id(self) -> Name {
  match self {
    :disqualified(ruling) => ruling.id
    :reversed(reversal) => reversal.id
    :lifted(lifting) => lifting.id
  }
}

// `penalty` names one of the rules' penalties.
pub data Disqualification { id: Name, penalty: Name, from: Date }

// The claim is replayed as if the penalty had never been imposed.
pub data Reversal { id: Name }

// The penalty no longer applies from the week of this date, which may still be to come.
pub data Lifting { id: Name, from: Date }

// What the agency sent and got back. It covers the weeks up to `through`, or none without that.
pub data AgencyRecord {
  through: Date? = none,
  sent: List<Remittance> = [],
  repaid: List<Repayment> = [],
  earlier_debt: Money = 0,
  agreement: Agreement? = none,
}

pub data Remittance { week_ending: Date, amount: Money }
pub data Repayment { date: Date, amount: Money }

// What the worker has agreed to give up of each paid week, from the week of any date.
pub data Agreement { per_week: Money, from: Date }

pub type Mistake =
  | year_too_long
  | as_of_before_award
  | after_as_of(Date)
  | claim_before_award(Date)
  | not_a_week_end(Date)
  | claimed_twice(Date)
  | earnings_too_large
  | severance_too_large
  | ids_alike(Name, Name)
  | refused_twice(Name)
  | disqualified_twice(Name)
  | lifted_twice(Name)
  | lifted_before_it_began(Name)
  | unknown_id(Name)
  | unknown_penalty(Name)
  | penalty_too_large(Name)
  | through_not_ended(Date)
  | sent_not_covered(Date)
  | repaid_out_of_range(Date)
  | sent_too_large
  | repaid_too_large

pub Mistake is Shown {
  fn text(self) -> Text {
    match self {
      :year_too_long => "the benefit year would end after the year 9999"
      :as_of_before_award => "as_of is before the award starts"
      :after_as_of(date) => "the history has an entry for {date}, which is after as_of"
      :claim_before_award(date) => "the claim for {date} is before the award starts"
      :not_a_week_end(date) =>
        "the claim for {date} isn't for the last day of a week, counting from the award's start"
      :claimed_twice(date) => "the week ending {date} is claimed twice"
      :earnings_too_large => "the earnings are too large to add up"
      :severance_too_large => "the severance payments are too large to add up"
      :ids_alike(id, other) =>
        "the ids \"{id}\" and \"{other}\" differ only in capitals or in spaces at their ends"
      :refused_twice(id) => "two refused jobs have the id \"{id}\""
      :disqualified_twice(id) => "two disqualifications have the id \"{id}\""
      :lifted_twice(id) => "\"{id}\" is lifted twice"
      :lifted_before_it_began(id) => "\"{id}\" is lifted from a date before it began"
      :unknown_id(id) => "no refused job or disqualification has the id \"{id}\""
      :unknown_penalty(rule) => "the rules have no penalty named \"{rule}\""
      :penalty_too_large(rule) => "the penalty \"{rule}\" requires earnings too large to work out"
      :through_not_ended(date) => "agency.through: {date} isn't the last day of a week that has ended, counting from the award's start"
      :sent_not_covered(date) => "agency.sent: the week_ending {date} isn't the last day of a week that agency.through covers"
      :repaid_out_of_range(date) =>
        "agency.repaid: the date {date} isn't between the award's start and as_of"
      :sent_too_large => "agency.sent and agency.earlier_debt are too large to add up"
      :repaid_too_large => "agency.repaid and the covered weeks' benefits are too large to add up"
    }
  }
}

// Something that hasn't happened yet is most likely a mistyped date, and would be silently ignored.
internal fn Case.check_has_happened(self, date: Date) {
  if date > @as_of { fail Mistake.after_as_of(date) }
}
