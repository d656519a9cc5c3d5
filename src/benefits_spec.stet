// Spells out the promises that `replay` makes about a statement. None of this is ever run, and it's
// kept apart from the code in benefits.stet so that one slip can't change both.
part of benefits

// The award, the rules and the dates are the case's, so all that's proved of a ledger is about
// them.
spec fn Statement.has_the_terms_of(self, case: Case) -> Bool {
  @ledger.award == case.award
    and identical(@ledger.rules, case.rules)
    and @as_of == case.as_of
    and @claim_ends.day_number() == case.award.end_of(case.rules.benefit_year_weeks)
}

// No week that has ended is left out, and each has the claim, the earnings and the severance that
// the case dates in it.
spec fn Statement.has_the_weeks_of(self, case: Case) -> Bool {
  @ledger.weeks.size == case.award.weeks_ended_by(case.as_of)
    and every at, week in @ledger.weeks { are_facts_of(case, at + 1, week.facts) }
}

// The penalties are the ones that the refused jobs and decisions leave standing, and just the rest
// are listed as excused.
spec fn Statement.has_the_penalties_of(self, case: Case) -> Bool {
  are_penalties_of(case, penalties_in(@ledger.standings))
    and are_all_excused(case, @excused)
    and every excused in @excused { excused.is_right_for(case) }
}

// There's an account just if the case has the agency's record, and it's that record's.
spec fn Statement.has_the_account_of(self, case: Case) -> Bool {
  (@account is none) == (case.agency is none)
    and if @account is some(account) and case.agency is some(record) {
      account.adds_up(record, @ledger)
        and account.follows_the_record(record, @ledger)
        and account.recovers_the_debt(record, @ledger)
        and account.allows_for_repayments(record, @ledger)
    }
}

// No cent that's dated before the first week goes unreported, and no other is said to be.
spec fn Statement.has_the_early_earnings_of(self, case: Case) -> Bool {
  starts = case.award.starts
  cents = case.earnings.sum(earning => if earning.date < starts { earning.amount.units } else { 0 })
  (@early_earnings?.total.units else 0) == cents
    and if @early_earnings is some(early) {
      early.earliest < starts
        and (any earning in case.earnings { earning.amount > 0 and earning.date == early.earliest })
        and every earning in case.earnings { earning.amount == 0 or earning.date >= early.earliest }
    }
}

// Nobody is paid for a week that they didn't claim, or one after the end date that they're given.
spec fn Statement.pays_only_claimed_weeks(self, case: Case) -> Bool {
  every week in @ledger.weeks {
    if week.paid > 0 {
      week.facts.ending <= @claim_ends
        and any filed in case.claims { filed.week_ending == week.facts.ending and filed.available }
    }
  }
}

// Whatever is claimed or earned, nothing is paid or served under a penalty that lasts until it's
// lifted.
spec fn Statement.counts_no_week_that_awaits_a_lifting(self) -> Bool {
  every standing in @ledger.standings {
    every week in @ledger.weeks {
      if standing.penalty.until_lifted
          and standing.penalty.first_week <= week.number
          and not standing.penalty.is_lifted_by(week.number) {
        week.outcome is :unpayable(_) and week.paid == 0
      }
    }
  }
}

// The outlook says that the claim has ended, or else that the award is used up, just when it's so.
spec fn Statement.says_just_when_it_is_over(self, case: Case) -> Bool {
  (@outlook is :claim_ended) == (case.as_of >= @claim_ends)
    and (@outlook is :award_used_up) == (case.as_of < @claim_ends and @ledger.balance == 0)
}

// The ways are this ledger's and this account's, so none promises or gives up more than it may.
spec fn Statement.offers_only_sound_ways(self) -> Bool {
  are_sound_ways(@outlook, @sooner_ways, @ledger, @account)
}
