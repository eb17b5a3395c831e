{ "overs": { "innings": 20, "per_bowler": 4 } }
