#!/bin/sh
# Runs the built program on the largest plans, and replays one to see that every over is accepted.
set -eu

# Writes the rules for an innings of $1 overs, with $2 for each bowler and a rest of $3.
rules() {
  cat > rules.json <<END
{"overs": {"innings": $1, "per_bowler": $2}, "age_rules": [
  {"max_age": 11, "spell": 2, "day": 4, "rest": $3},
  {"max_age": 13, "spell": 4, "day": 8, "rest": $3},
  {"max_age": 15, "spell": 6, "day": 12, "rest": $3},
  {"max_age": 17, "spell": 6, "day": 16, "rest": $3},
  {"max_age": 18, "spell": 7, "day": 18, "rest": $3},
  {"max_age": 19, "spell": 8, "day": 20, "rest": $3}]}
END
}

# Writes a match that's about to start, with a bowler of each age given.
match() {
  number=0
  {
    echo 'team Hawks'
    for age in "$@"; do
      number=$((number + 1))
      echo "player $age P$number"
    done
    printf 'team Owls\nplayer adult Zoe\n10:00 play\n'
  } > match.txt
}

# Plans all $1 overs, keeping bowler $2 for the last if one is given, and replays the plan on a copy
# of the match. The time limit is loose, for a busy machine. Each takes well under a second.
covers() {
  timeout 10 "$PROGRAM" rules.json match.txt --plan ${2:+--last "$2"} > out
  grep -qxF "Overs covered: $1 of $1" out
  grep -q "^Plan: .*, $1 ${2:-P[0-9]*}\$" out
  cp match.txt played.txt
  sed -n 's/^Plan: //p' out | tr ',' '\n' | awk '{ print "10:00 over " $2 }' >> played.txt
  "$PROGRAM" rules.json played.txt > out
  grep -qF "Hawks have bowled $1.0 overs" out
}

rules 50 10 2
match 11 11 13 13 15 15 17 17 18 19 19
for kept in 1 2 3 4 5 6 7 8 9 10 11; do covers 50 "P$kept"; done
covers 50

# These eleven have no over to spare, even with all six places.
rules 50 10 2
match 11 11 13 13 15 15 17 17 18 19 19
echo '10:00 limits 50 4 6' >> match.txt
for kept in 1 2 3 4 5 6 7 8 9 10 11; do covers 50 "P$kept"; done

# P11 owes time until after the last over starts, and that's seen without trying every order.
rules 50 10 2
match 11 11 13 13 15 15 17 17 18 19 19
printf '10:00 off P11\n13:17 on P11\n' >> match.txt
timeout 10 "$PROGRAM" rules.json match.txt --plan --last P11 > out
grep -qxF 'Overs covered: 50 of 50' out
test "$(tail -n 1 out)" = 'Safe with P11 last: nobody'

# These four can only just cover the innings, which is the hardest kind of search.
rules 50 null 2
match 17 19 18 11
covers 50 P1
covers 50

rules 1000 100 2
match 13 19 adult adult adult adult adult adult adult adult adult adult
covers 1000 P1
covers 1000 P3
covers 1000

# With rests twice as long, the search is too long, and nothing is guessed.
rules 50 13 4
match 15 11 13 17 18
code=0
"$PROGRAM" rules.json match.txt --plan > out 2> err || code=$?
test "$code" = 2
grep -qF 'the search for a plan takes more than 20,000,000 steps' err
diff - out <<'END'
Day 1, 10:00, in play. Hawks have bowled 0.0 overs of innings 1.

May bowl: P1, P2, P3, P4, P5
Not until their team fields: Zoe

Overs bowled:
  P1: innings 0 of 13, day 0 of 12, spell 0 of 6
  P2: innings 0 of 13, day 0 of 4, spell 0 of 2
  P3: innings 0 of 13, day 0 of 8, spell 0 of 4
  P4: innings 0 of 13, day 0 of 16, spell 0 of 6
  P5: innings 0 of 13, day 0 of 18, spell 0 of 7
END

# Two bowlers owe hours, and only the search for --last is too long. Every other line is printed.
cat > rules.json <<'END'
{"overs": {"innings": 50, "per_bowler": 5},
 "age_rules": [{"max_age": 11, "spell": 2, "day": 4}, {"max_age": 13, "spell": 4, "day": 8}]}
END
match 13 11 adult 11 adult adult 11 11 adult 13 11
printf '10:00 off P1\n10:00 off P2\n12:30 on P1\n12:30 on P2\n' >> match.txt
code=0
"$PROGRAM" rules.json match.txt --plan --last P8 > out 2> err || code=$?
test "$code" = 2
grep -qF 'the search for a plan takes more than 20,000,000 steps' err
diff - out <<'END'
Day 1, 12:30, in play. Hawks have bowled 0.0 overs of innings 1.

May bowl: P3, P4, P5, P6, P7, P8, P9, P10, P11
May not bowl:
  P1 owes 150 minutes.
    Earliest: 15:00.
  P2 owes 150 minutes.
    Earliest: 15:00.
Not until their team fields: Zoe

Overs bowled:
  P1: innings 0 of 5, day 0 of 8, spell 0 of 4
  P2: innings 0 of 5, day 0 of 4, spell 0 of 2
  P3: innings 0 of 5
  P4: innings 0 of 5, day 0 of 4, spell 0 of 2
  P5: innings 0 of 5
  P6: innings 0 of 5
  P7: innings 0 of 5, day 0 of 4, spell 0 of 2
  P8: innings 0 of 5, day 0 of 4, spell 0 of 2
  P9: innings 0 of 5
  P10: innings 0 of 5, day 0 of 8, spell 0 of 4
  P11: innings 0 of 5, day 0 of 4, spell 0 of 2
Overs covered: 50 of 50
Safe next: P3, P4, P5, P6, P7, P8, P9, P10, P11
END
