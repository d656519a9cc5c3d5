// Says what a plan has to be, for the claims. None of this is ever run, and it's kept apart from
// the code in outlook.stet so that one slip can't change both.
part of outlook

// Whether the outlook's plan, if it has one, and each sooner way's are all sound.
internal spec fn are_sound_ways(
  outlook: Outlook,
  sooner_ways: [SoonerWay],
  ledger: Ledger,
  account: Account?,
) -> Bool {
  (if outlook is :payable(plan) { plan.is_sound(ledger, account) })
    and every way in sooner_ways { way.plan.is_sound(ledger, account) }
}

// These are the three promises about any plan. The first is that it offers no more than is left.
spec fn Plan.is_sound(self, ledger: Ledger, account: Account?) -> Bool {
  @collectable <= ledger.balance
    and @ends_with_a_payment(ledger)
    and @has_fair_payments(ledger, account)
}

// Whether the last step is a payment that one week could bring.
pub spec fn Plan.ends_with_a_payment(self, ledger: Ledger) -> Bool {
  @steps.last() is some(step)
    and step.action is :collect(amount)
    and 0 < amount <= min(ledger.award.weekly_benefit, ledger.balance)
}

// Whether each payment is one that a week could bring, and no more is kept of it than is owed,
// allowed or agreed.
pub spec fn Plan.has_fair_payments(self, ledger: Ledger, account: Account?) -> Bool {
  every step in @steps {
    if step.action is :collect(amount) {
      0 < amount <= min(ledger.award.weekly_benefit, ledger.balance)
        and step.kept <= (account?.debt.left else 0)
        and step.kept.units <= share_of(amount, ledger.rules.recover_percent)
        and honors(account?.agreement, step.through, step.kept)
    }
  }
}

// Whether the last step collects the last week's payment, if that week is paid.
spec fn collects_the_last_week(steps: [Step], weeks: [Week]) -> Bool {
  if weeks.last() is some(week) and week.outcome is :paid {
    steps.last() is some(step) and step.action == :collect(week.paid)
  }
}

// Whether a step ends with one of these weeks, and promises nothing but what that week pays and
// what's kept of it.
spec fn collects_from(step: Step, weeks: [Week], kept: [Money]) -> Bool {
  if step.action is :collect(amount) {
    any at, week in weeks {
      week.outcome is :paid
        and week.paid == amount
        and kept.get(at) == step.kept
        and week.facts.ending == step.through
    }
  }
}
