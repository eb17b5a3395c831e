// The terms that the claims about a Match use. They share no code with what they check.

part of bowling

spec fn is_within_cap(player: Player, rules: TimeOwed) -> Bool {
  rules.cap is not some(cap) or player.attendance.owed <= cap
}

// What has to be true of anyone whose ball is accepted.
spec fn Match.is_free_to_bowl(self, player: Player) -> Bool {
  overs_before = @innings.completed.count(over => over.bowlers.has(player.name))
  is_finishing = @innings.current.bowlers.has(player.name)
  player.team == @fielding
    and player.attendance.absence is none
    and player.attendance.owed == 0
    and not player.is_injured
    and (@innings.completed.last() is not some(last) or not last.bowlers.has(player.name))
    and (@limits.innings is not some(limit) or @innings.completed.size < limit)
    and (@limits.per_bowler is not some(limit) or is_finishing or overs_before < limit)
}

// No event lowers what a player owes. Only stumps, or an over that completes a rest, ends a spell.
spec fn is_fair_change(event: Event, before: Player, after: Player) -> Bool {
  is_rested = event is :ball(bowler, _)
    and bowler != before.name
    and workload.is_one_over_from_rested(before.workload)
  after.name == before.name
    and after.attendance.owed >= before.attendance.owed
    and (event is :stumps or is_rested or workload.keeps_spell(before.workload, after.workload))
}

// A ball is counted in its bowler's spell and day, and only stumps lowers the count for the day.
spec fn is_counted(event: Event, over: OverId, before: Player, after: Player) -> Bool {
  is_bowler = event is :ball(bowler, _) and bowler == before.name
  after.workload.rule == before.workload.rule
    and (event is :stumps or after.workload.today.size >= before.workload.today.size)
    and (not is_bowler or (after.workload.spell.has(over) and after.workload.today.has(over)))
}

// Waiting until `time` works off a minute for each one that the competition counts, and no others.
// It ends a spell only in a long break.
spec fn Match.is_fair_wait(self, time: Int, before: Player, after: Player) -> Bool {
  rules = @competition.time_owed
  counts = match @phase {
    :playing => before.team == @fielding or rules.batting_counts
    :stoppage => rules.stoppages_count
    :interval => rules.intervals_count
    :before_play => false
  }

  served = if counts and before.attendance.absence is none { time - @now } else { 0 }
  is_long_break = @phase is not :playing
    and @competition.long_break is some(length)
    and time - @last_played >= length
  after.attendance.owed == max(before.attendance.owed - served, 0)
    and after.workload.today == before.workload.today
    and (is_long_break or after.workload.spell == before.workload.spell)
}

// Only a ball adds to the overs of an innings, and only a new innings starts them afresh.
spec fn follows_overs(event: Event, before: Innings, after: Innings) -> Bool {
  match event {
    :ball(bowler, delivery) => innings.adds_ball(before, after, bowler, delivery)
    :new_innings(_) => after.number == before.number + 1 and is_unstarted(after)
    else => after == before
  }
}

spec fn is_unstarted(overs: Innings) -> Bool {
  overs.completed.is_empty() and overs.current.bowlers.is_empty() and overs.balls == 0
}

// An innings has one fielding team, and the competition's limits until they're revised.
spec fn follows_terms(event: Event, before: Match, after: Match) -> Bool {
  match event {
    :new_limits(limits) => after.limits == limits and after.fielding == before.fielding
    :new_innings(team) => after.limits == before.competition.overs and after.fielding == team
    else => after.limits == before.limits and after.fielding == before.fielding
  }
}
