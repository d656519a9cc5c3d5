{
  "rules": {
    "benefit_year_weeks": 52,
    "waiting_weeks": 0,
    "reductions": { "disregard": 50, "deduct_percent": 100, "severance": "deducted" },
    "penalties": {
      "late": { "weeks": 1, "earn": 4000, "ends_with": "either" },
      "quit": { "earn": 2000 }
    }
  },
  "award": { "starts": "2026-01-04", "weekly_benefit": 400, "total": 10400 },
  "as_of": "2026-01-24",
  "claims": [
    { "week_ending": "2026-01-10" },
    { "week_ending": "2026-01-17" },
    { "week_ending": "2026-01-24" }
  ],
  "earnings": [{ "date": "2026-01-14", "amount": 1980 }],
  "decisions": [
    { "type": "disqualified", "id": "quit", "penalty": "quit", "from": "2026-01-04" },
    { "type": "lifted", "id": "quit", "from": "2026-12-13" },
    { "type": "disqualified", "id": "late", "penalty": "late", "from": "2026-01-18" }
  ]
}
