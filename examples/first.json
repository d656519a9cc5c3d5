{
  "rules": {
    "benefit_year_weeks": 52,
    "waiting_weeks": 1,
    "reductions": { "disregard": 50, "deduct_percent": 100, "severance": "deducted" },
    "penalties": { "refused_job": { "weeks": 2 } }
  },
  "award": { "starts": "2026-01-04", "weekly_benefit": 400, "total": 10400 },
  "as_of": "2026-01-24",
  "claims": [
    { "week_ending": "2026-01-10" },
    { "week_ending": "2026-01-17" },
    { "week_ending": "2026-01-24" }
  ],
  "earnings": [{ "date": "2026-01-14", "amount": 150 }],
  "refused_jobs": [{ "id": "warehouse", "date": "2026-01-20" }]
}
