# Notes

## Open questions
None.

## Rules that must always hold
1. Nobody bowls any part of two consecutive overs in an innings.
2. Nobody bowls while they're off the field, injured or owing time.
3. Time owed is kept in whole minutes, and is worked off only as the competition allows.
4. Nobody starts an over before their rest is over, or beyond their limit for the spell, the day or
   the innings. In an innings, starting an over past the plain limit takes a free place, and nobody
   ever starts a second one past it.
5. Once the limits are revised, only another revision changes them.
6. Changing ends never resets a young bowler's spell.
7. The players who are named as eligible are exactly those whose ball would be accepted, and an
   entry that's refused changes nothing.
8. An earliest return is exact. If play goes on with no new break, injury, absence or limit, the
   player may bowl when it comes, and no sooner. They still wait for an over that another bowler has
   to finish, and an extra over needs a place that's still free. Whatever else happens, they can't
   bowl until the minutes that they were told to work off have counted, and they then owe nothing,
   unless more time off the field has added to it. If they were given a time of day, they've worked
   it all off at that very minute, so long as they're on the field from now on and no new break
   begins. That's so whether the present break goes on, or play resumes at any moment.
9. Bowled at its pace, every ball of a plan is accepted. A plan that keeps a bowler for last ends
   with that bowler, in the last over of the innings.
10. No order of a plan's bowlers covers more overs than it gives as covered, and a bowler is safe
    exactly when starting with them covers as many. A search that would be too long is refused,
    never guessed.
11. With good names and options, a plan only adds to the report, even if a search is refused.
    `--plan` never loses or changes the answer to who may bowl. `--last` only adds its own line and
    chooses the "Plan", and every other answer is the same with it and without it.
12. A comment never hides an entry.

## Other rules
### Overs and limits
- Any part of an over, even one wide, counts as a whole over toward every limit.
- A bowler has to finish their over. Someone else may take it on only while that bowler is
  excluded, and then it's theirs to finish.
- Each revision of the limits replaces the last, places and all, and who holds a place is worked out
  afresh from the overs bowled in the innings. A bowler who is several overs past the plain limit
  holds one place. If the limits give no places, nobody holds one, and everyone's limit is the plain
  one.
- Only the scorebook gives places. The rules file refuses them.

### Time owed and breaks
- Going off and being injured are separate. An injured player who stays on the field owes nothing.
- An absence costs the playing minutes for which the player's team was fielding. Each gets its own
  grace, so two of 8 minutes in a row are free under a grace of 8.
- Time owed and absences carry over to later innings and days.
- An interval begins by itself when an innings ends during play. If one ends in a stoppage, that
  goes on until `play` or `interval`.

### Spells and rest
- The age rules cover everyone who is given an age, slow bowlers too. A player whom the competition
  exempts is entered as an adult.
- A spell goes on until the bowler has missed three complete overs in a row, since a change of ends
  takes two. So no rest is shorter than three overs, whatever the competition's figure. Once a spell
  is over, its rest is due in full, and a young bowler can't come back early to use up a short one.
- A spell and its rest carry on into the next innings, and overs by either team count as rest. An
  over that's left unfinished doesn't.
- Intervals and stoppages with no play between them are one break. The night always ends a spell
  and its rest.
- An over that's split by a long break counts in the spell on each side of it, and one that's split
  by stumps counts on both days.

### Earliest returns
- A return gives an over and a time separately, since nobody knows how long an over will take. A
  return in a later innings or day gives neither, and what's owed or due still applies then. Rest
  never puts a return for tomorrow off to the next innings, since the night ends it.
- A bowler who leaves an over unfinished is given a return for an over after the next, and is told
  too that they may finish this one if they're ready before anyone takes it on.
- A player who may bowl now has no return, even if their over would take a place.

### Plans
- Places that are held by bowlers whom a plan leaves out still count.
- A bowler who isn't named, and has to finish the present over, bowls no other, isn't listed under
  "Overs bowled" and can't be kept for last.
- Whoever takes on an unfinished over in a plan does so now, so they have to be eligible now. If
  that's the last over, it's the kept bowler's only if they can finish it.
- A plan goes on past 47:59, the last time that a match's clock can show.
- Where no run can end with the kept bowler, "nobody" is an answer, so the exit code is 0.
- The names after `--with` and `--last` are checked even when there's no plan.
- If a plan is refused and the output is lost too, the exit code is 3.

### The scorebook and `--at`
- A ball that wasn't allowed is refused, with the reasons, and the replay stops there.
- White space doesn't count as text beside a stray line break. Outside a comment, any such break but
  a carriage return or a form feed is still refused, as a control character.
- With `--at`, later entries have to be readable and in order, but aren't checked against the rules.
  A `limits` line that gives places without a bowler's limit counts as unreadable.
- An `--at` after stumps gives the answer for the start of the next day.
- Any line with a time is an entry, so a day's first may be `limits` or even `stumps`. If `--at` is
  too early and the scorebook has a fault too, it's the fault that's reported.
