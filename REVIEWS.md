# Reviews

## 2027-01-09, after `--last`
I found no bug.

### What I tried
- 54,000 random scorebooks against a separate model written in Python, with split overs, absences,
  injuries, breaks, stumps, new innings and extra overs. "May bowl", "Overs covered", "Safe next",
  "Safe with NAME last" and "Plan" all agreed, in innings of up to 18 overs, with `--with`, `--pace`
  and `--at`.
- 169,000 earliest returns, by playing that model on. Each first over was right, and so was each
  "rest of this over". No return ruled out an over that the player could have had.
- 420,000 plans with `--last`, of 40 to 100 overs, and then a hunt for slow ones. With eleven
  bowlers, 50 overs and at most one who owed time, none took over 0.2 s. The slowest answer
  was 1.7 s, for 100 overs. Planning 1,000 overs after 20,000 took 0.4 s.
- Names with commas, joiners and no-break spaces, bad options, malformed rules, the largest limits,
  an empty team, a doubled scorebook, the report piped back in, and a full disk.
- README.md's library example from another project, with `last` and `max_steps` added.

### For the owner to decide
README.md or NOTES.md allows each of these, but each could hurt a user. I saw them all.

1. **A young bowler's rest can be ended too soon when an innings ends with `over`.** Give 3 overs an
   innings, a spell of 2 for Ann, and `long_break` 40. Enter `10:00 play`, `10:00 over Ann`, `10:04
   over Bea` and `10:08 over Ann`, each at its start as the demo does. Then Ann's team fields again
   by `10:12 innings Hawks`, and `10:48 play`. The break was 36 minutes, but it's timed from 10:08,
   so Ann may bowl, with no warning. With the last ball entered at 10:12, she has 4 overs of rest
   left. Should the break be timed from the `innings` line?
2. **Eleven bowlers and 50 overs can still be refused, and `--last` alone can cause it.** The ticket
   asks for under a second, and two bowlers who owe time are enough to get no answer. Give 50 overs,
   5 each, a spell of 2 and a day of 4 up to age 11, and 4 and 8 up to 13. P1 to P11 are 13, 11,
   adult, 11, adult, adult, 11, 11, adult, 13 and 11. Play starts at 10:00, and P1 and P2 are off
   from then until 12:30. `--plan` covers 50 of 50 at once. `--plan --last P8` exits with 2 at the
   step limit, and prints nothing, not even "May bowl". The answer is "nobody", since every over is
   needed, and P1's five and P2's four don't fit in overs 39 to 49. Plain plans can be refused in
   the same way. Every such case that I found had two or more bowlers who owed well over an hour.
   Should a refused plan still print the rest of the report?
3. **One ball that wasn't allowed ends the program's use for that match.** If Ann really did bowl
   two overs in a row, a true scorebook gives only "Ann may not bowl", with exit code 1, for every
   later time. The scorer has to enter something false to go on. Should a breach be recordable?
4. **Stepping on for a moment renews the grace.** With a grace of 8, `10:00 off Ann`, `10:08 on
   Ann`, `10:08 off Ann` and `10:16 on Ann` leave her owing nothing after 16 minutes away.

## 2027-01-09, a second look
I found no bug. The four gaps above are still open.

### What I tried
- 135,000 whole reports, word for word, against a new model in Python. That adds the heading, the
  reasons and their figures, a return's time and its "but not in", the line about a long break and
  "Overs bowled". Four in five used `--at`, with or without `--day`, and some ran past midnight.
- 6,700 plans that cover 19 to 50 overs, with up to five bowlers, against a separate search that has
  no shortcuts. Half had `--last`, and about half couldn't cover the innings. All agreed. Another
  820 were too large for my search, and weren't compared.
- A hunt of 83,000 runs for a plan that's refused, with 3 to 11 bowlers and up to 50 overs under
  ordinary age rules. Nobody owed time, or one player up to two hours, or several up to 40 minutes.
  None was refused. The slowest took 0.45 s, for four young bowlers with `--last`.
- The demo's two files cut short at every byte, links, pipes, a folder, Windows line ends, UTF-16,
  a byte order mark, repeated keys in the rules, repeated options, and `stumps` entered twice.
- The library from another project: spells across a change of ends, a long break and stumps, a copy
  for "what if", no bowlers, an empty name, and a `max_steps` of 0 or less.

### For the owner to decide
README.md or NOTES.md allows each of these, but each gives a wrong answer with no warning.

5. **A shortened match goes back to its full limits in the second innings.** Give 20 overs and 4
   each, with Hawks fielding first. After a late start, enter `10:00 limits 2 1` and play those two
   overs. Then enter `10:30 innings Owls`, `10:30 play`, `10:30 over Yan` and `10:34 over Zoe`. Yan
   may bowl a second over, in a third over of the innings. The same happens if rain falls between
   the innings and `limits` comes just before the `innings` line. It's taken for the old innings and
   dropped, unless that one had more overs than the new limit. Only `--plan` shows the limits in
   force. Should `limits` be refused when no ball follows it in its innings, or the heading give
   the limits?
6. **`--at 1:30`, meant as the afternoon, clears everyone.** Give Ann a day of 2 overs, and let her
   bowl both between 13:00 and 13:12. `--at 1:30` says that she may bowl, and only the heading's
   "01:30, before play" shows why. The same slip in the scorebook, after 12:59, is refused. Should
   a time before the first entry be refused too?
7. **A comment can hide the entry after it.** Only a line feed ends a line. After `10:00 play`, put
   `# Bea is hurt`, a lone carriage return or U+2028, and `10:05 injured Bea`. Some editors show two
   lines, but the entry is skipped and Bea may bowl. That should be rare, as it needs text with
   mixed line ends. Should such a comment be refused?

## 2027-01-09, the owner's answers
Gaps 5, 6 and 7 were faults, and so was the lost report in gap 2. README.md has the new rules. The
limits on a search stay as they are, and so does the behavior in gaps 1, 3 and 4.
