#!/bin/sh
# Runs the built program on a match of 200 days, ball by ball, which is far longer than any real one.
set -eu

cat > rules.json <<'END'
{"overs": {"per_bowler": 30}, "age_rules": [{"max_age": 19, "spell": 7, "day": 18}]}
END

# Each day is an innings of 90 overs, in which five pairs of bowlers take turns at spells of three.
awk 'BEGIN {
  for (team = 0; team < 2; team++) {
    print "team T" team
    for (i = 0; i < 11; i++) print "player 18 P" team "-" i
  }
  for (day = 0; day < 200; day++) {
    if (day > 0) print "18:00 stumps"
    print "10:00 innings T" day % 2
    print "10:00 play"
    for (over = 0; over < 90; over++) {
      time = 600 + 4 * over
      bowler = int(over / 6) % 5 * 2 + over % 2
      for (ball = 0; ball < 6; ball++)
        printf "%d:%02d ball P%d-%d\n", time / 60, time % 60, day % 2, bowler
    }
  }
}' > match.txt

"$PROGRAM" rules.json match.txt > out
grep -qF 'Day 200, 15:56, in play. T1 have bowled 90.0 overs of innings 201.' out
grep -qxF 'May bowl: P1-0, P1-1, P1-2, P1-3, P1-4, P1-5, P1-6, P1-7, P1-8, P1-10' out

code=0
echo '16:00 ball P1-9' | cat match.txt - | "$PROGRAM" rules.json - > out 2> err || code=$?
test "$code" = 1
test ! -s out
grep -qF 'P1-9 may not bowl: bowled in the last over' err
