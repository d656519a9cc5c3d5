{
  "rules": {
    "benefit_year_weeks": 52,
    "waiting_weeks": 1,
    "reductions": {
      "disregard": 50,
      "deduct_percent": 100,
      "severance": "deducted",
      "round_down_to_dollar": true
    }
  },
  "award": { "starts": "2026-01-04", "weekly_benefit": 400, "total": 10400 },
  "as_of": "2026-02-24",
  "claims": [
    { "week_ending": "2026-01-10" },
    { "week_ending": "2026-01-17" },
    { "week_ending": "2026-01-24" },
    { "week_ending": "2026-01-31" },
    { "week_ending": "2026-02-07", "available": false },
    { "week_ending": "2026-02-14" }
  ],
  "earnings": [
    { "date": "2026-01-06", "amount": 520 },
    { "date": "2026-01-28", "amount": 170.25 },
    { "date": "2026-02-12", "amount": 45 }
  ]
}
