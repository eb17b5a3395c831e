# Who May Bowl Next

This program tells a cricket scorer who may bowl the next ball. You give it the competition's rules
and the scorebook so far. It names the players who may bowl, says why each of the others may not,
and gives their earliest return. It allows for limits on overs, time owed for leaving the field, and
young bowlers' rest. It can also help a captain to share out the overs that are left.

A scorer runs it as a command. A programmer can use the same rules as a library, in src/bowling.
NOTES.md has the finer rules of play.

## Asking who may bowl
A scorebook is a text file that lists the two teams, and then what happened and when. This one is
demo/match.txt.

```text
# The first team fields first.
team Hawks
player 13 Ann Lee
player 15 Bea
player 15 Cat
player adult Dee
player adult Eve
player adult Flo
team Owls
player 14 Yan
player adult Zoe

10:00 play
10:00 over Ann Lee
10:04 over Bea
10:08 over Ann Lee
10:12 over Bea
10:16 over Dee
# Ann changes ends, and it's still the same spell.
10:20 over Ann Lee
10:21 off Eve
10:24 over Dee
10:28 over Ann Lee
10:32 over Dee
10:35 on Eve
10:36 ball Cat
10:37 wide Cat
10:38 injured Cat
10:38 off-excused Cat
10:40 stoppage
```

The competition's rules are a JSON file. These are demo/juniors.json, under which Ann Lee, who is
13, may bowl four overs in a spell and eight in a day.

```json
{
  "overs": { "innings": 30, "per_bowler": 6 },
  "time_owed": { "grace": 8, "cap": 90, "batting_counts": true, "stoppages_count": true },
  "age_rules": [
    { "max_age": 13, "spell": 4, "day": 8 },
    { "max_age": 15, "spell": 5, "day": 12 }
  ],
  "long_break": 40
}
```

From this folder, build the command, and then give it the rules and the scorebook.

    stet build -o tmp/who-bowls
    tmp/who-bowls demo/juniors.json demo/match.txt

```text
Day 1, 10:40, in a stoppage. Hawks have bowled 9.1 overs of innings 1.

May bowl: Bea, Flo
May not bowl:
  Ann Lee has 7 overs of rest left after a spell of 4.
    Earliest: over 17.
  Cat is injured; is off the field.
    Earliest: over 12, once fit, once back on the field; or the rest of this over, if ready in time.
  Dee bowled in the last over.
    Earliest: over 11.
  Eve owes 9 minutes.
    Earliest: 10:49.
Not until their team fields: Yan, Zoe
If this break lasts until 11:20, everyone will have rested.
```

The answer is for the next ball, at the time of the last entry. In a break, it's as if play resumed
then. To read the scorebook from standard input, give `-` as its name.

The exit code is 1 for a fault in the scorebook, such as a ball that wasn't allowed. It's 2 for a
bad option, file or rule, or a plan that's refused, and 3 if the output was lost.

## Writing a scorebook
First come two `team NAME` lines, each followed by its `player AGE NAME` lines, where AGE is a
number or `adult`. The first team fields first. No two players may share a name, and a line that
starts with `#` is a comment. Every other line is a time on the 24-hour clock, such as `14:05`, and
then one of these events. Play that runs past midnight goes on with `24:00`.

| Event | Meaning |
|-|-|
| `play` | Play starts or resumes |
| `ball NAME`, `wide NAME`, `no-ball NAME` | One delivery by that bowler |
| `over NAME` | All the fair balls that are left in the over. They're taken to be bowled at that time, so enter an innings' last ball separately if the minutes matter |
| `off NAME`, `off-excused NAME`, `on NAME` | A player leaves the field or comes back. An absence that the umpires excuse costs nothing |
| `injured NAME`, `fit NAME` | A player can't bowl, or can again |
| `interval`, `stoppage` | A scheduled break, or an unscheduled one such as for rain |
| `limits INNINGS BOWLER PLACES` | Revised limits on an innings' overs, from now on. The first two are each a number or `none`. PLACES is how many bowlers may have one over more than BOWLER, and is 0 if left out |
| `innings TEAM` | The innings ends, and TEAM will field in the next, which starts with `play` |
| `stumps` | The day ends, and the times that follow are the next day's |

Revised limits and their places stay in force, in later innings too, until the next `limits` line.
Every place is free again when an innings starts. A `limits` line is refused if the present innings
has already begun more overs than it allows, so enter such a line after `innings`.

After `limits 23 4 3`, anyone who has bowled any part of a fifth over holds one of the three places,
even from before the revision, and even if there are too few. A bowler's limit is 5 if they hold a
place or one is free, and otherwise 4. A return in this innings that needs a free place ends "if an
extra over is left".

## Writing the rules
A rule that's left out doesn't apply, except that time is owed even with no `time_owed`. Every
minute is then owed, with no grace and no cap. If the competition has no such rule, set
`time_owed.cap` to 0.

| Field | Meaning |
|-|-|
| `overs.innings`, `overs.per_bowler` | The most overs in an innings, in all and for one bowler |
| `time_owed.grace` | An absence of up to this many minutes is free. A longer one is owed in full. 0 if left out |
| `time_owed.cap` | The most minutes that a player can owe |
| `time_owed.batting_counts`, `stoppages_count`, `intervals_count` | Whether that time works off what's owed. Fielding always does |
| `age_rules` | For each `max_age`, the most overs in a `spell` and a `day`. `rest` is the overs to miss for each over of a spell. It's 2 if left out, which is one from the bowler's own end |
| `long_break` | A break of this many minutes ends every spell and its rest |

## Planning the overs that are left
`--plan` adds each bowler's figures, and shares out the overs that are left.

    tmp/who-bowls demo/juniors.json demo/match.txt --plan --with Bea --with Dee --with "Ann Lee"

The report then ends with these lines.

```text
Overs bowled:
  Bea: innings 2 of 6, day 2 of 12, spell 0 of 5
  Dee: innings 3 of 6
  Ann Lee: innings 4 of 6, day 4 of 8, spell 4 of 4
Overs covered: 8 of 21
Safe next: Bea
Plan: 10 Bea, 11 Dee, 12 Bea, 13 Dee, 14 Bea, 15 Dee, 16 Bea, 17 Ann Lee
```

- The bowlers are the fielding team, in scorebook order. `--with NAME`, given once for each, chooses
  them and their order instead.
- "Overs covered" is the most overs in a row that they can bowl from now under every rule, out of
  those left, counting an unfinished one. It needs a limit on the innings.
- "Safe next" is everyone who can start such a run. "Plan" is the one such run that, over by over,
  takes the first bowler in order that it can.
- If the limits give places, "Extra overs left" says how many are free.
- A bowler who has to finish the present over does so, even if not named. Anyone who is off the
  field or injured bowls nothing.
- Play resumes now, with no more breaks. An over takes 4 minutes, or `--pace N`, from 1 to 60. The
  rest of this one takes its share by fair balls, rounded down. Time owed has to be gone when that
  bowler's over starts.

### Keeping a bowler for the last over
`--last NAME` keeps one of the plan's bowlers for the last over of the innings. They may bowl
earlier overs too. In this match four overs are left, of which Ann and Bea may have one each and Cat
two.

    tmp/who-bowls demo/twenty_overs.json demo/four_left.txt --plan --last Ann

The report ends with these lines.

```text
Overs covered: 4 of 4
Safe next: Ann, Bea, Cat
Safe with Ann last: Cat
Plan: 17 Cat, 18 Bea, 19 Cat, 20 Ann
```

"Safe with Ann last" names everyone who can start a run of all the overs that are left, ending with
Ann, and "Plan" is chosen from those runs. If there are none, the line says "nobody" and there's no
"Plan". The lines above those two are the same as without `--last`.

### When a plan is refused
A plan is exact, or else it's refused with exit code 2. That happens if it would be longer than
1,000 overs, or if its search takes more than 20,000,000 steps, which is a second or two. A step is
one look at one bowler for one over. Eleven bowlers and 50 overs under ordinary age rules take a few
milliseconds, and the hardest such case that we found takes under a tenth of a second. A search is
longest when a few young bowlers with long rests can only just cover the overs. `--last` adds a
second search, with the same limit. It's usually as quick, but either can reach the limit when
several bowlers owe hours and there's no over to spare.

A plan that's refused for its length or its steps still prints the usual report, "Overs bowled" and
any "Extra overs left", before the message. If only the search for `--last` was refused, it prints
"Overs covered" and "Safe next" too. There's no "Safe with" line and no "Plan". A bad name or option
prints no report.

## The fine print
### Asking about another time
`--at 11:20` asks about another time, earlier or later, and `--day 2` with it names the day. It
works with `--plan` too.

An `--at` that's earlier than the first entry of its day is refused, which catches `--at 1:30` meant
as 13:30. That check can't catch every such slip: if the day's first entry is at 9:00, `--at 9:30`
is answered for the morning, even if you meant 21:30. Any time is answered on a day that has no
entries yet.

### Returns during a break
In a break that works nothing off, nobody knows when a player will be free, so their return has no
time of day, and says "after working off 19 minutes" instead. That's an interval or a stoppage that
the competition doesn't count, going by which it is at the time asked about, and always the time
before a day's first `play`, `interval` or `stoppage`. For a player who is off, a return's time or
minutes are as if they were back now. A return's overs are always as if play resumed now.

### Line ends
A line ends with a line feed, or with a Windows line end. Any line, comment or not, that has text on
both sides of another kind of line break is a fault, even after `--at`'s time. Those breaks are a
lone carriage return, a vertical tab, a form feed, U+0085, U+2028 and U+2029.

## The library
Add it to your project with `stet add PATH/src/bowling cricket/bowling`, where PATH is this folder.
It uses no files and no clock. Times are minutes since midnight.

```stet
import cricket/bowling { AgeRule, Competition, Match, Member, Team }

fn main() {
  rules = Competition { age_rules: [AgeRule { max_age: 13, spell: 5, day: 10 }] }
  ann = Member { name: "Ann", age: 13 }
  hawks = Team { name: "Hawks", members: [ann, Member { name: "Bea" }] }
  owls = Team { name: "Owls", members: [Member { name: "Zoe" }] }

  var game = Match.new(rules, fielding: hawks, batting: owls)
  game.advance_to(10 * 60)
  game.record(:play)
  for _ in 0..6 { game.record(:ball("Ann", :fair)) }

  Console.print(game.eligible().join(", "))                    // Bea
  Console.print(bowling.reasons_text(game.exclusions("Ann")))  // bowled in the last over
  Console.print(game.earliest_return("Ann").text())            // over 3
  Console.print("{game.spells("Ann").size}")                   // 1
}
```

`record` and `advance_to` fail with a `Refusal` that says why. A `Match` is a value, so record on a
copy to ask "what if". In a break that works nothing off, a `Return` has the minutes in `owed`, and
its `time` is none.

`extra_overs_left()`, `figures(name)` and `plan(bowlers, pace)` give what `--plan` prints, and
`fielders()` is its usual bowlers. `plan` returns none if the innings has no limit or no overs left,
and fails with a `PlanRefusal`. Its `max_steps` changes the limit on the search. With `last: "Ann"`,
the plan has `safe_with_last`, and its `overs` end with Ann, or are empty if no whole run does. Its
`covered` and `safe_next` stay the same. `attempt_plan` takes the same arguments, and fails only for
a bad name. If a search is too long, it returns the `refusal` with as much of the `plan` as doesn't
depend on that search.

## What's proved
The compiler proves these things of the library, for every competition and every order of events.

- **Consecutive overs.** Nobody bowls any part of two consecutive overs in an innings, even with a
  break or a night between them.
- **Who may bowl.** A ball is accepted exactly when play is on and its bowler is named as eligible.
  Nobody bowls while they're batting, off the field, injured or owing time. Only `fit` ends an
  injury, and only `on` ends an absence. Each reason for an exclusion is given exactly when it
  applies, with the right numbers.
- **Other events.** Any other event is refused only when it makes no sense, such as `fit` for a
  player who isn't injured. An event or a time that's refused changes nothing.
- **Limits.** Nobody starts an over beyond the innings' limit or their own, and an extra over takes
  a free place. Only a revision changes the limits, and every place is free when an innings starts.
  Each player's figures are right, and so is the number of extra overs left.
- **Time owed.** It's kept in whole minutes, and charged under the competition's grace and cap. It
  goes down by exactly the minutes that the competition counts, and never while the player is off.
- **Young bowlers.** Each gets the youngest age rule that covers them. They never go past its limits
  for a spell or a day, or start an over while a rest is due. Changing ends never resets a spell.
- **Earliest returns.** A return says "now" exactly when the player may bowl now. If the innings
  goes on with no new break, injury, absence or limit, their next over can't be one that it rules
  out. They can't bowl until its minutes have counted. If it gives a time of day, they work off the
  last minute just then, so long as they're on from now on, their team is still the one to field and
  no new break begins.
- **Plans.** When a bowler is kept for last, any plan that's given has all the overs that are left,
  and ends with that bowler. A bad name is always refused, and a search that's refused never gives
  any overs.

The proofs are about the answers that are given, and don't show that a call never panics. The claims
are in src/bowling, on the functions that they're about. rules.stet defines their terms, and the
proved*.stet files follow a match over any number of steps. `stet prove` checks them.

## What's checked on every call
Before the library gives a plan, it bowls that plan on a copy of the match, with each over's balls
at its start. It panics sooner than give a plan in which a ball is refused. Indexes and arithmetic
that the compiler couldn't show to be safe are checked at run time too.

## What's only tested
`stet test --scripts` runs these tests.

- **All of the command** is only tested, from reading the files and options to the wording of the
  report and the messages. It has example tests. Generated cases also try the replay, `--at`, line
  breaks, and that `--plan` only adds to the report.
- **That a plan is the best one** is only tested. That covers "Overs covered", who is safe, the
  order of preference, the timing of overs at a pace, and whether "nobody" is right for `--last`.
  Plans of up to 7 overs are compared with trying every order on random matches, and the search
  alone up to 11 overs. Longer plans, and the limits at which one is refused, have example tests.
- **That a return is never too early** is only tested, by playing random matches on until it comes.
  Those also check whether a bowler who has left an over may still finish it, and that a return
  which is put off names all that it waits for: the next innings, the next day or both.
- **The order of the eligible players and of the reasons** is compared with a slow model on random
  matches, as are the reasons in a refused ball. Which refusal any other event gets has example
  tests.
