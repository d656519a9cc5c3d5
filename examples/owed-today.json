{
  "rules": {
    "benefit_year_weeks": 52,
    "waiting_weeks": 0,
    "reductions": { "disregard": 50, "deduct_percent": 100, "severance": "deducted" }
  },
  "award": { "starts": "2026-01-04", "weekly_benefit": 400, "total": 10400 },
  "as_of": "2026-01-24",
  "claims": [
    { "week_ending": "2026-01-10" },
    { "week_ending": "2026-01-17" },
    { "week_ending": "2026-01-24" }
  ],
  "agency": {
    "earlier_debt": 1000,
    "through": "2026-01-24",
    "sent": [
      { "week_ending": "2026-01-10", "amount": 400 },
      { "week_ending": "2026-01-17", "amount": 400 },
      { "week_ending": "2026-01-24", "amount": 400 }
    ]
  }
}
