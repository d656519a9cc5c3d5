{
  "rules": {
    "benefit_year_weeks": 52,
    "waiting_weeks": 1,
    "reductions": { "disregard": 50, "deduct_percent": 100, "severance": "deducted" },
    "penalties": {
      "false_statement": { "weeks": 3 },
      "quit": { "earn_times_benefit": 5 },
      "refused_job": { "weeks": 4, "earn": 1000, "ends_with": "either" }
    }
  },
  "award": { "starts": "2026-01-04", "weekly_benefit": 400, "total": 10400 },
  "as_of": "2026-03-16",
  "claims": [
    { "week_ending": "2026-01-10" },
    { "week_ending": "2026-01-17" },
    { "week_ending": "2026-01-24" },
    { "week_ending": "2026-01-31" },
    { "week_ending": "2026-02-07" },
    { "week_ending": "2026-02-14" },
    { "week_ending": "2026-02-21" },
    { "week_ending": "2026-02-28" },
    { "week_ending": "2026-03-07" },
    { "week_ending": "2026-03-14" }
  ],
  "earnings": [
    { "date": "2026-01-29", "amount": 170.25 },
    { "date": "2026-02-26", "amount": 600 },
    { "date": "2026-03-05", "amount": 120 }
  ],
  "severance": [{ "from": "2026-01-05", "total": 1950, "per_week": 900 }],
  "refused_jobs": [
    { "id": "night shift", "date": "2026-01-21", "good_cause": true },
    { "id": "warehouse", "date": "2026-02-17" }
  ],
  "decisions": [
    { "type": "disqualified", "id": "diner", "penalty": "quit", "from": "2026-02-02" },
    { "type": "reversed", "id": "diner" }
  ]
}
