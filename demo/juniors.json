{
  "overs": { "innings": 30, "per_bowler": 6 },
  "time_owed": { "grace": 8, "cap": 90, "batting_counts": true, "stoppages_count": true },
  "age_rules": [
    { "max_age": 13, "spell": 4, "day": 8 },
    { "max_age": 15, "spell": 5, "day": 12 }
  ],
  "long_break": 40
}
