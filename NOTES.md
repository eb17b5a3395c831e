# Notes

## Open questions
None.

## Rules that must always hold
1. Nobody bowls any part of two consecutive overs in an innings.
2. Nobody bowls while they're off the field, injured or owing time.
3. Time owed is kept in whole minutes, and is worked off only as the competition allows.
4. Nobody starts an over beyond their limit for the innings, the day or the spell, or before their
   rest is over.
5. Changing ends never resets a young bowler's spell.
6. The players who are named as eligible are exactly those whose ball would be accepted, and an
   entry that's refused changes nothing.
7. If play goes on with no new break, injury, absence or limit, a player may bowl at the earliest
   return that they were given, and no sooner. If its time comes during an over that another bowler
   has to finish, they wait for that. If it needs an extra over, a place has to be still free.
8. A player who is given a time of day has worked off all that they owe at that very minute, if
   they're on the field from now on and no new break begins. That's so whether the present break
   goes on, or play resumes at any moment.
9. A player who is told to work off some minutes can't bowl until that many have counted. They
   then owe nothing, unless more time off the field has added to it.
10. Nobody starts an over past the plain limit without a free place, or ever starts a second one
    past it.
11. Bowled at its pace, every ball of a plan is accepted.
12. No order of a plan's bowlers covers more overs than it gives as covered, and a bowler is safe
    exactly when starting with them covers as many. A search that would be too long is refused,
    never guessed.
13. A plan that keeps a bowler for last ends with that bowler, in the last over of the innings.
14. `--last` only adds its own line and chooses the "Plan". Every other answer is the same with it
    and without it, even if its search is refused.
15. Once the limits are revised, only another revision changes them.
16. A comment never hides an entry.
17. Asking for a plan with good names and options never loses or changes the answer to who may bowl.

## Other rules
- A ball that wasn't allowed is refused, with the reasons, and the replay stops there.
- Any part of an over, even one wide, counts as a whole over toward every limit.
- A bowler has to finish their over. Someone else may take it on only while that bowler is
  excluded, and then it's theirs to finish.
- Going off and being injured are separate. An injured player who stays on the field owes nothing.
- An absence costs the playing minutes for which the player's team was fielding. Nothing is worked
  off during an absence, even an excused one, or between stumps and the next day's first event of
  play, interval or stoppage.
- Each absence gets its own grace, so two of 8 minutes in a row are free under a grace of 8.
- Time is owed even if the rules don't mention it: every minute, with no grace and no cap.
- A break that counts does so for the minutes in which the player is marked as on.
- Time owed and absences carry over to later innings and days.
- An interval begins by itself when an innings ends during play. If one ends in a stoppage, that
  goes on until `play` or `interval`.
- An innings whose last over is entered with `over` ends at that entry's time.
- The age rules cover everyone who is given an age, slow bowlers too. A player whom the competition
  exempts is entered as an adult.
- A spell goes on until the bowler has missed three complete overs in a row, since a change of ends
  takes two. So no rest is shorter than three overs, whatever the competition's figure.
- A young bowler can't come back early to use up a short spell. Once it's over, its rest is due in
  full.
- A spell and its rest carry on into the next innings, and overs by either team count as rest. An
  over that's left unfinished doesn't.
- Intervals and stoppages with no play between them are one break. The night always ends a spell
  and its rest.
- An over that's split by a long break counts in the spell on each side of it, and one that's split
  by stumps counts on both days.
- An earliest return gives an over and a time separately, since nobody knows how long an over will
  take. A return in a later innings or day gives neither, and what's owed or due still applies then.
  Rest never puts a return for tomorrow off to the next innings, since the night ends it.
- A bowler who leaves an over unfinished is given a return for an over after the next, and is told
  too that they may finish this one if they're ready before anyone takes it on.
- Each revision replaces the last, places and all, and who holds a place is worked out afresh from
  the overs bowled in the innings.
- A bowler who is several overs past the plain limit holds one place. If the limits give no places,
  nobody holds one, and everyone's limit is the plain one.
- Only the scorebook gives places. The rules file refuses them.
- Places without a bowler's limit make a line unreadable, so that's a fault even after `--at`'s
  time.
- A return for tomorrow in this innings says too if it needs an extra over. A player who may bowl
  now has no return, even if their over would take a place.
- Places that are held by bowlers whom a plan leaves out still count. A bowler who isn't named, and
  has to finish the present over, bowls no other and isn't listed under "Overs bowled".
- Whoever takes on an unfinished over in a plan does so now, so they have to be eligible now.
- A plan goes on past 47:59, the last time that a match's clock can show.
- If the last over has begun, it's the kept bowler's only if they can finish it.
- Where no run can end with the kept bowler, "nobody" is an answer, so the exit code is 0.
- The name after `--last` is checked even when there's no plan, as those after `--with` are. A
  bowler who isn't named can't be kept for last, even if they have to finish the present over.
- If a plan is refused and the output is lost too, the exit code is 3.
- White space doesn't count as text beside a stray line break. Outside a comment, any such break but
  a carriage return or a form feed is still refused, as a control character.
- With `--at`, later entries have to be readable and in order, but aren't checked against the rules.
  A time after stumps gives the answer for the start of the next day.
- Any line with a time is an entry, so a day's first may be `limits` or even `stumps`. If `--at` is
  too early and the scorebook has a fault too, it's the fault that's reported.
