# Reviews

## 2027-01-09, after `--last`
I found no bug.

### What I tried
- 54,000 random scorebooks against a separate model written in Python, with split overs, absences,
  injuries, breaks, stumps, new innings and extra overs. "May bowl", "Overs covered", "Safe next",
  "Safe with NAME last" and "Plan" all agreed, in innings of up to 18 overs, with `--with`, `--pace`
  and `--at`.
- 169,000 earliest returns, by playing that model on. Each first over was right, and so was each
  "rest of this over". No return ruled out an over that the player could have had.
- 420,000 plans with `--last`, of 40 to 100 overs, and then a hunt for slow ones. With eleven
  bowlers, 50 overs and at most one who owed time, none took over 0.2 s. The slowest answer
  was 1.7 s, for 100 overs. Planning 1,000 overs after 20,000 took 0.4 s.
- Names with commas, joiners and no-break spaces, bad options, malformed rules, the largest limits,
  an empty team, a doubled scorebook, the report piped back in, and a full disk.
- README.md's library example from another project, with `last` and `max_steps` added.

### For the owner to decide
README.md or NOTES.md allows each of these, but each could hurt a user. I saw them all.

1. **A young bowler's rest can be ended too soon when an innings ends with `over`.** Give 3 overs an
   innings, a spell of 2 for Ann, and `long_break` 40. Enter `10:00 play`, `10:00 over Ann`, `10:04
   over Bea` and `10:08 over Ann`, each at its start as the demo does. Then Ann's team fields again
   by `10:12 innings Hawks`, and `10:48 play`. The break was 36 minutes, but it's timed from 10:08,
   so Ann may bowl, with no warning. With the last ball entered at 10:12, she has 4 overs of rest
   left. Should the break be timed from the `innings` line?
2. **Eleven bowlers and 50 overs can still be refused, and `--last` alone can cause it.** The ticket
   asks for under a second, and two bowlers who owe time are enough to get no answer. Give 50 overs,
   5 each, a spell of 2 and a day of 4 up to age 11, and 4 and 8 up to 13. P1 to P11 are 13, 11,
   adult, 11, adult, adult, 11, 11, adult, 13 and 11. Play starts at 10:00, and P1 and P2 are off
   from then until 12:30. `--plan` covers 50 of 50 at once. `--plan --last P8` exits with 2 at the
   step limit, and prints nothing, not even "May bowl". The answer is "nobody", since every over is
   needed, and P1's five and P2's four don't fit in overs 39 to 49. Plain plans can be refused in
   the same way. Every such case that I found had two or more bowlers who owed well over an hour.
   Should a refused plan still print the rest of the report?
3. **One ball that wasn't allowed ends the program's use for that match.** If Ann really did bowl
   two overs in a row, a true scorebook gives only "Ann may not bowl", with exit code 1, for every
   later time. The scorer has to enter something false to go on. Should a breach be recordable?
4. **Stepping on for a moment renews the grace.** With a grace of 8, `10:00 off Ann`, `10:08 on
   Ann`, `10:08 off Ann` and `10:16 on Ann` leave her owing nothing after 16 minutes away.
