#!/bin/sh
# Replays the longest benefit year that the calendar allows, from the year 0 to the year 9999.
set -eu

write_case() {
  cat <<END
{
  "rules": {
    "benefit_year_weeks": 521775,
    "waiting_weeks": 1,
    "reductions": { "deduct_percent": 100, "severance": "deducted" },
    "penalties": { "quit": { "earn": 2000 } }
  },
  "award": { "starts": "0000-01-01", "weekly_benefit": 400, "total": 92233720368547758.07 },
  "as_of": "$1",
  "agency": ${2:-null},
  "decisions": [{ "type": "disqualified", "id": "a", "penalty": "quit", "from": "0000-01-01" }]
}
END
}

# All of it is still to come.
write_case 0000-01-01 | "$PROGRAM" > out
grep -qF 'Claim ends:  9999-12-31' out
grep -qF 'On this plan, $208,708,800.00 of the remaining' out

# All of it has passed.
write_case 9999-12-31 | "$PROGRAM" > out
grep -qF 'This claim has ended' out
test "$(grep -c 'Not payable' out)" = 521775

# A debt takes every payment but the last.
write_case 0000-01-01 '{ "earlier_debt": 208708400 }' | "$PROGRAM" > out
grep -qF 'Claim the week ending 9999-12-31 to be paid $400.00' out
grep -qF 'the week ending 9999-12-24 clears the debt' out

# An agreement takes a cent of every payment, and the last one clears the debt.
write_case 0000-01-01 '{
  "earlier_debt": 5217.72,
  "agreement": { "per_week": 0.01, "from": "0000-01-01" }
}' | "$PROGRAM" > out
grep -qF 'The agency keeps $0.01 for the debt, so the worker gets $399.99.' out
grep -qF 'the week ending 9999-12-31 clears the debt' out

# The agency's record covers all of it.
write_case 9999-12-31 '{
  "through": "9999-12-31",
  "sent": [{ "week_ending": "9999-12-31", "amount": 92233720368547758.07 }]
}' | "$PROGRAM" > out
grep -qF 'Overpaid:    $92,233,720,368,547,758.07' out

# Every week is claimed, and the worker repays the largest debt on the last day.
claims=$(seq -f '0000-01-07 +%.0f weeks' 0 521774 | date -u -f - '+{ "week_ending": "%F" },')
"$PROGRAM" > out <<END
{
  "rules": {
    "benefit_year_weeks": 521775,
    "waiting_weeks": 0,
    "reductions": { "deduct_percent": 100, "severance": "deducted" }
  },
  "award": { "starts": "0000-01-01", "weekly_benefit": 400, "total": 92233720368547758.07 },
  "as_of": "9999-12-31",
  "claims": [${claims%,}],
  "agency": {
    "earlier_debt": 92233720368547758.07,
    "repaid": [{ "date": "9999-12-31", "amount": 92233720368547758.07 }]
  }
}
END
grep -qF 'the agency may have kept $208,709,600.00 more' out

# A thousand penalties each need a different amount, and so give a way for nearly every week.
rules= decisions=
for n in $(seq 1000 1999); do
  rules="$rules, \"$n\": { \"weeks\": 1, \"earn\": $n, \"ends_with\": \"either\" }"
  decisions="$decisions,
    { \"type\": \"disqualified\", \"id\": \"$n\", \"penalty\": \"$n\", \"from\": \"2026-01-04\" }"
done

"$PROGRAM" > out <<END
{
  "rules": {
    "benefit_year_weeks": 52,
    "waiting_weeks": 0,
    "reductions": { "deduct_percent": 100, "severance": "deducted" },
    "penalties": { ${rules#,} }
  },
  "award": { "starts": "2026-01-04", "weekly_benefit": 400, "total": 10400 },
  "as_of": "2026-01-10",
  "decisions": [${decisions#,}]
}
END
grep -qF 'With $1,999.00 of new earnings' out
test "$(grep -c '^  With ' out)" = 49
