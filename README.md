# Who May Bowl Next

Replays a cricket match's overs, absences and interruptions to say which players may bowl. It
explains each exclusion and gives each player's earliest return, allowing for limits on overs, time
owed for leaving the field, and young bowlers' rest. It can also share out the overs that are left.
It's a library, in src/bowling, with a small command. NOTES.md has the finer rules.

## The command

    stet build -o tmp/who-bowls
    tmp/who-bowls demo/juniors.json demo/match.txt

```text
Day 1, 10:40, in a stoppage. Hawks have bowled 9.1 overs of innings 1.

May bowl: Bea, Flo
May not bowl:
  Ann Lee has 7 overs of rest left after a spell of 4.
    Earliest: over 17.
  Cat is injured; is off the field.
    Earliest: over 12, once fit, once back on the field; or the rest of this over, if ready in time.
  Dee bowled in the last over.
    Earliest: over 11.
  Eve owes 9 minutes.
    Earliest: 10:49.
Not until their team fields: Yan, Zoe
If this break lasts until 11:20, everyone will have rested.
```

The answer is for the next ball, at the time of the last entry. In a break, it's as if play resumed
then. `--at 11:20` asks about another time, earlier or later, and `--day 2` with it names the day.

Times are on the 24-hour clock. An `--at` that's earlier than the first entry of its day is refused,
which catches `--at 1:30` meant as 13:30. That check can't catch every such slip: if the day's first
entry is at 9:00, `--at 9:30` is answered for the morning, even if you meant 21:30. Any time is
answered on a day that has no entries yet.

In a break that works nothing off, nobody knows when a player will be free, so their return has no
time of day, and says "after working off 19 minutes" instead. That's an interval or a stoppage that
the competition doesn't count, going by which it is at the time asked about, and always the time
before a day's first `play`, `interval` or `stoppage`. For a player who is off, a return's time or
minutes are as if they were back now. A return's overs are always as if play resumed now.

The scorebook may be `-`, for standard input. The exit code is 1 for a fault in the scorebook, such
as a ball that wasn't allowed, 2 for a bad option, file or rule, or a plan that's refused, and 3 if
the output was lost.

### The plan
`--plan` adds each bowler's figures, and shares out the overs that are left. It works with `--at`.

    tmp/who-bowls demo/juniors.json demo/match.txt --plan --with Bea --with Dee --with "Ann Lee"

```text
Overs bowled:
  Bea: innings 2 of 6, day 2 of 12, spell 0 of 5
  Dee: innings 3 of 6
  Ann Lee: innings 4 of 6, day 4 of 8, spell 4 of 4
Overs covered: 8 of 21
Safe next: Bea
Plan: 10 Bea, 11 Dee, 12 Bea, 13 Dee, 14 Bea, 15 Dee, 16 Bea, 17 Ann Lee
```

- The bowlers are the fielding team, in scorebook order. `--with NAME`, given once for each, chooses
  them and their order instead.
- "Overs covered" is the most overs in a row that they can bowl from now under every rule, out of
  those left, counting an unfinished one. It needs a limit on the innings.
- "Safe next" is everyone who can start such a run. "Plan" is the one such run that, over by over,
  takes the first bowler in order that it can.
- If the limits give places, "Extra overs left" says how many are free.
- A bowler who has to finish the present over does so, even if not named. Anyone who is off the
  field or injured bowls nothing.
- Play resumes now, with no more breaks. An over takes 4 minutes, or `--pace N`, from 1 to 60. The
  rest of this one takes its share by fair balls, rounded down. Time owed has to be gone when that
  bowler's over starts.

`--last NAME` keeps one of the plan's bowlers for the last over of the innings. They may bowl
earlier overs too. With four overs left, of which Ann and Bea may have one each and Cat two, `--last
Ann` gives this:

```text
Overs covered: 4 of 4
Safe next: Ann, Bea, Cat
Safe with Ann last: Cat
Plan: 17 Cat, 18 Bea, 19 Cat, 20 Ann
```

The new line is everyone who can start a run of all the overs that are left, ending with Ann, and
"Plan" is chosen from those runs. If there are none, the line says "nobody" and there's no "Plan".
The lines above those two are the same as without `--last`.

A plan is exact, or else it's refused with exit code 2. That happens if it would be longer than
1,000 overs, or if its search takes more than 20,000,000 steps, which is a second or two. A step is
one look at one bowler for one over. Eleven bowlers and 50 overs under ordinary age rules take a few
milliseconds, and the hardest such case that we found takes under a tenth of a second. A search is
longest when a few young bowlers with long rests can only just cover the overs. `--last` adds a
second search, with the same limit. It's usually as quick, but either can reach the limit when
several bowlers owe hours and there's no over to spare.

A plan that's refused for its length or its steps still prints the usual report, "Overs bowled" and
any "Extra overs left", before the message. If only the search for `--last` was refused, it prints
"Overs covered" and "Safe next" too. There's no "Safe with" line and no "Plan". A bad name or option
prints no report.

### The competition's rules
These are JSON, as in demo/juniors.json. A rule that's left out doesn't apply, except that time is
owed even with no `time_owed`. If the competition has no such rule, set `time_owed.cap` to 0.

| Field | Meaning |
|-|-|
| `overs.innings`, `overs.per_bowler` | The most overs in an innings, in all and for one bowler |
| `time_owed.grace` | An absence of up to this many minutes is free. A longer one is owed in full. 0 if left out |
| `time_owed.cap` | The most minutes that a player can owe |
| `time_owed.batting_counts`, `stoppages_count`, `intervals_count` | Whether that time works off what's owed. Fielding always does |
| `age_rules` | For each `max_age`, the most overs in a `spell` and a `day`. `rest` is the overs to miss for each over of a spell. It's 2 if left out, which is one from the bowler's own end |
| `long_break` | A break of this many minutes ends every spell and its rest |

### The scorebook
It's text, as in demo/match.txt. First come two `team NAME` lines, each followed by its
`player AGE NAME` lines, where AGE is a number or `adult`. The first team fields first. No two
players may share a name, and a line that starts with `#` is a comment. Every other line is a time,
such as `14:05`, and then one of these events. Play that runs past midnight goes on with `24:00`.

A line ends with a line feed, or with a Windows line end. Any line, comment or not, that has text on
both sides of another kind of line break is a fault, even after `--at`'s time. Those breaks are a
lone carriage return, a vertical tab, a form feed, U+0085, U+2028 and U+2029.

| Event | Meaning |
|-|-|
| `play` | Play starts or resumes |
| `ball NAME`, `wide NAME`, `no-ball NAME` | One delivery by that bowler |
| `over NAME` | All the fair balls that are left in the over. They're taken to be bowled at that time, so enter an innings' last ball separately if the minutes matter |
| `off NAME`, `off-excused NAME`, `on NAME` | A player leaves the field or comes back. An absence that the umpires excuse costs nothing |
| `injured NAME`, `fit NAME` | A player can't bowl, or can again |
| `interval`, `stoppage` | A scheduled break, or an unscheduled one such as for rain |
| `limits INNINGS BOWLER PLACES` | Revised limits on an innings' overs, from now on. The first two are each a number or `none`. PLACES is how many bowlers may have one over more than BOWLER, and is 0 if left out |
| `innings TEAM` | The innings ends, and TEAM will field in the next, which starts with `play` |
| `stumps` | The day ends, and the times that follow are the next day's |

Revised limits and their places stay in force, in later innings too, until the next `limits` line.
Every place is free again when an innings starts. A `limits` line is refused if the present innings
has already begun more overs than it allows, so enter such a line after `innings`.

After `limits 23 4 3`, anyone who has bowled any part of a fifth over holds one of the three places,
even from before the revision, and even if there are too few. A bowler's limit is 5 if they hold a
place or one is free, and otherwise 4. A return in this innings that needs a free place ends "if an
extra over is left".

## The library
Add it to your project with `stet add PATH/src/bowling cricket/bowling`, where PATH is this folder.
It uses no files and no clock. Times are minutes since midnight.

```stet
import cricket/bowling { AgeRule, Competition, Match, Member, Team }

fn main() {
  rules = Competition { age_rules: [AgeRule { max_age: 13, spell: 5, day: 10 }] }
  ann = Member { name: "Ann", age: 13 }
  hawks = Team { name: "Hawks", members: [ann, Member { name: "Bea" }] }
  owls = Team { name: "Owls", members: [Member { name: "Zoe" }] }

  var game = Match.new(rules, fielding: hawks, batting: owls)
  game.advance_to(10 * 60)
  game.record(:play)
  for _ in 0..6 { game.record(:ball("Ann", :fair)) }

  Console.print(game.eligible().join(", "))                    // Bea
  Console.print(bowling.reasons_text(game.exclusions("Ann")))  // bowled in the last over
  Console.print(game.earliest_return("Ann").text())            // over 3
  Console.print("{game.spells("Ann").size}")                   // 1
}
```

`record` and `advance_to` fail with a `Refusal` that says why. A `Match` is a value, so record on a
copy to ask "what if". In a break that works nothing off, a `Return` has the minutes in `owed`, and
its `time` is none.

`extra_overs_left()`, `figures(name)` and `plan(bowlers, pace)` give what `--plan` prints, and
`fielders()` is its usual bowlers. `plan` returns none if the innings has no limit or no overs left,
and fails with a `PlanRefusal`. Its `max_steps` changes the limit on the search. With `last: "Ann"`,
the plan has `safe_with_last`, and its `overs` end with Ann, or are empty if no whole run does. Its
`covered` and `safe_next` stay the same. `attempt_plan` takes the same arguments, and fails only for
a bad name. If a search is too long, it returns the `refusal` with as much of the `plan` as doesn't
depend on that search.

## What's proved, and what's tested
The proofs are about the library. The command is only tested, from reading the files to printing the
report. These are proved for every competition and every order of events:
- Nobody bowls any part of two consecutive overs in an innings. A match keeps every over of an
  innings, through breaks and nights, until the next innings.
- A ball is accepted exactly when play is on and its bowler is named as eligible. Any other event is
  refused only when it makes no sense, such as `fit` for a player who isn't injured. An event or a
  time that's refused changes nothing.
- No ball is accepted from a player who is batting, off the field, injured or owing time, or if it
  would start an over beyond the innings' limit or their own. Only `fit` ends an injury, and only
  `on` ends an absence.
- Only a revision changes the limits, through any number of innings and days. Every place is free
  when an innings starts.
- Nobody starts an extra over without a free place, or starts a second extra over. While the limits
  stay the same, no more bowlers have one than there are places, unless too many had one already.
- A player's figures are their overs in the innings, the day and the spell, and their limits. The
  extra overs left are the places that nobody holds.
- Each reason for an exclusion is given exactly when it applies, with the right figures, and a
  player who has none is eligible.
- Time owed is whole minutes, from 0 up to the cap. An absence adds up the minutes in which the
  player's team was fielding, and coming back charges them under the competition's grace and cap.
  What's owed goes down only as time passes, by exactly the minutes that the competition counts, and
  never while the player is off.
- Each player gets the youngest age rule that covers them. A young bowler's spell and day never go
  past its limits, and once a spell is full or broken they can't start an over until its rest is
  over.
- Changing ends never resets a spell. A spell's count starts again exactly at stumps, in a long
  break, or once the bowler has missed enough complete overs for its rest, which is at least three.
  No spell is forgotten.
- An earliest return never keeps a player waiting for nothing. If this innings goes on with no new
  break, injury, absence or limit, their next over can't be one that it rules out. That it's never
  too early is only tested.
- A return says "now" exactly when the player may bowl now. A later one in this innings says that it
  needs a place exactly when their next over would be an extra one.
- A player can't bowl until the minutes in their return have counted. If they're back now and don't
  go off again, they then owe nothing.
- A return has a time of day exactly when it's for this innings and today, the player owes time, and
  play is on or the break counts. They work off the last of it at that very minute, whether the
  break goes on or play resumes. That supposes that they're on the field from now on, that their
  team is still the one to field, and that no new break begins.
- A player who is told to wait for both tomorrow and the next innings is still told the next innings
  once stumps are called.
- When a bowler is kept for last, any plan that's given has all the overs that are left, and ends
  with that bowler. Only one of the plan's bowlers can be kept. That "nobody" is right when no plan
  is given is only tested.
- `attempt_plan` fails exactly when a name is bad, and never gives overs along with a refusal. That
  the command then prints the rest of the report is only tested.

The claims are in src/bowling, on the functions that they're about. rules.stet defines their terms,
and the proved*.stet files follow a match over any number of steps. They're about the answers that
are given, and don't prove that a call never panics, or that a plan is never refused without need.
Indexes and arithmetic that the compiler couldn't show to be safe are checked at run time.

That every ball of a plan is accepted is checked on every call. The plan is bowled on a copy of the
match, with each over's balls at its start, and the library panics sooner than give one that fails.
The check times the overs with the planner's own code, so that timing is only tested.

The rest is only tested:
- That "Overs covered" is the most possible, that "Safe next" is right, and that "Plan" prefers the
  bowlers in order and can be bowled at its pace. Plans of up to 7 overs are compared with trying
  every order on random matches, and the search alone up to 11 overs. Longer plans have example
  tests.
- That `--last` finds a plan whenever there is one, names the right bowlers as safe, prefers them in
  order, and leaves "Overs covered" and "Safe next" alone. These are compared with every order in
  the same way.
- That a player may bowl once their earliest return comes, whether a bowler who has left an over may
  still finish it, and that a return which is put off names all that it waits for: the next innings,
  the next day or both. Random matches are played on to check these.
- The order of the eligible players and of the reasons. These, and the reasons in a refused ball,
  are compared with a slow model on random matches, along with the time owed and the spells.
- Which refusal any other event gets, the wording, and all of the command: reading the rules and the
  scorebook, replaying it, `--at`, the plan's options and the report. These have example tests, and
  a replay is compared with direct calls to the library on generated scorebooks.
- That an `--at` is refused just when it's before its day's first entry, that no kind of line break
  hides a line, and that `--plan` only adds to the report. These are tried on generated cases too.
