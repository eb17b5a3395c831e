// The terms that the claims about a Match use. They share no code with what they check.

part of bowling

spec fn is_within_cap(player: Player, rules: TimeOwed) -> Bool {
  rules.cap is not some(cap) or player.attendance.owed <= cap
}

// Nobody is down for an over that's still to come, or has rested since the one that's being bowled.
spec fn is_up_to_date(load: workload.Workload, overs: Innings) -> Bool {
  now = (overs.number, overs.completed.size + 1)
  (load.today.last() is not some(over) or (over.innings, over.number) <= now)
    and (load.spell.last() is not some(last)
      or (last.innings, last.number) < now
      or ((last.innings, last.number) == now and load.missed == 0))
}

// The rules stay the same, time doesn't go back, and no over of an innings is forgotten before it
// ends.
spec fn keeps_past(before: Match, after: Match) -> Bool {
  after.competition == before.competition
    and (after.day > before.day or (after.day == before.day and after.now >= before.now))
    and (after.innings.number > before.innings.number or keeps_overs(before.innings, after.innings))
}

spec fn keeps_overs(before: Innings, after: Innings) -> Bool {
  count = before.completed.size
  after.number == before.number
    and before.completed.is_prefix_of(after.completed)
    and before.current.bowlers.is_prefix_of((after.completed.get(count) else after.current).bowlers)
}

// A player starts fit, on the field and owing nothing, with no overs to their name.
spec fn is_entered_as(player: Player, member: Member, team: Str, competition: Competition) -> Bool {
  (player.name, player.team, player.is_injured) == (member.name, team, false)
    and player.attendance.absence is none
    and player.attendance.owed == 0
    and player.workload.today.is_empty()
    and workload.lists_spells([], player.workload)
    and is_rule_for(player.workload.rule, member.age, competition.age_rules)
}

// A player has the rule with the lowest age that covers them, and none only if no rule does.
spec fn is_rule_for(given: AgeRule?, age: Size?, rules: [AgeRule]) -> Bool {
  years = age else return given is none
  chosen = given else return every rule in rules { rule.max_age < years }
  rules.has(chosen)
    and years <= chosen.max_age
    and every rule in rules { rule.max_age < years or chosen.max_age <= rule.max_age }
}

// What has to be true of anyone whose ball is accepted.
spec fn Match.is_free_to_bowl(self, player: Player) -> Bool {
  overs_before = @innings.completed.count(over => over.bowlers.has(player.name))
  is_finishing = @innings.current.bowlers.has(player.name)
  player.team == @fielding
    and player.attendance.absence is none
    and player.attendance.owed == 0
    and not player.is_injured
    and (@innings.completed.last() is not some(last) or not last.bowlers.has(player.name))
    and (@limits.innings is not some(limit) or @innings.completed.size < limit)
    and (@limits.per_bowler is not some(plain)
      or is_finishing
      or overs_before < plain
      or (overs_before == plain and @places_held() < @limits.places))
}

// The overs of this innings in which the player has had any part.
spec fn overs_bowled(overs: Innings, name: Str) -> Int {
  overs.completed.count(over => over.bowlers.has(name))
    + if overs.current.bowlers.has(name) { 1 } else { 0 }
}

// Everyone who is past the plain limit holds a place, even if there are too few.
spec fn Match.places_held(self) -> Int {
  plain = @limits.per_bowler else return 0
  @players.count(player => overs_bowled(@innings, player.name) > plain)
}

// A bowler's limit is one more than the plain one if they hold a place, or one is free.
spec fn Match.is_own_limit(self, name: Str, limit: Int) -> Bool {
  plain = @limits.per_bowler else return false
  holds_place = @limits.places > 0 and overs_bowled(@innings, name) > plain
  limit == if holds_place or @places_held() < @limits.places { plain + 1 } else { plain }
}

spec fn Match.are_figures_of(self, player: Player, figures: Figures) -> Bool {
  load = player.workload
  figures.innings == overs_bowled(@innings, player.name)
    and (figures.day, figures.spell, figures.rule) == (load.today.size, load.spell.size, load.rule)
    and if figures.innings_limit is some(limit) {
      @is_own_limit(player.name, limit)
    } else {
      @limits.per_bowler is none
    }
}

// Nothing but another bowler's unfinished over stands in this player's way.
spec fn Match.is_able(self, player: Player) -> Bool {
  @is_free_to_bowl(player) and not @is_done_for_day(player) and not @is_resting(player)
}

// Everyone who meets this is eligible, so nobody is excluded without cause.
spec fn Match.may_bowl(self, player: Player) -> Bool {
  @is_able(player) and (@has_to_finish() is not some(bowler) or bowler == player.name)
}

// Whoever bowled the latest ball of an unfinished over, if they're able to go on.
spec fn Match.has_to_finish(self) -> Text? {
  name = try @innings.current.bowlers.last()
  if @players.any(player => player.name == name and @is_able(player)) { name } else { none }
}

spec fn Match.ends_with_this_over(self, overs: [OverId]) -> Bool {
  overs.last() is some(last)
    and (last.innings, last.number) == (@innings.number, @innings.completed.size + 1)
}

spec fn Match.is_done_for_day(self, player: Player) -> Bool {
  player.workload.rule is some(rule)
    and player.workload.today.size >= rule.day
    and not @ends_with_this_over(player.workload.today)
}

// A young bowler rests after a spell that's full, or that three overs have broken.
spec fn Match.is_resting(self, player: Player) -> Bool {
  spell = player.workload.spell
  player.workload.rule is some(rule)
    and not spell.is_empty()
    and (spell.size >= rule.spell or player.workload.missed >= 3)
    and not @ends_with_this_over(spell)
}

// When each reason is given, and with what figures.
spec fn Match.is_reason(self, player: Player, reason: Exclusion) -> Bool {
  is_fielding = player.team == @fielding
  is_in_innings = is_fielding and not @is_out_of_overs()
  is_away = player.attendance.absence is not none
  load = player.workload
  match reason {
    :batting => not is_fielding
    :innings_complete => is_fielding and @is_out_of_overs()
    :injured => player.is_injured
    :off_field(owed) => is_away and owed == owed_on_return(player, @competition.time_owed)
    :owes_time(owed) => not is_away and owed == player.attendance.owed and owed > 0
    :bowled_last_over =>
      is_in_innings and @innings.completed.last() is some(last) and last.bowlers.has(player.name)
    :innings_limit(limit) => is_in_innings
      and @is_own_limit(player.name, limit)
      and @innings.completed.count(over => over.bowlers.has(player.name)) >= limit
      and not @innings.current.bowlers.has(player.name)
    :daily_limit(limit) => @is_done_for_day(player) and load.rule?.day == limit
    :resting(rest) => @is_resting(player)
      and rest.spell_overs == load.spell.size
      and rest.overs_left == workload.overs_of_rest(load.rule, load.spell.size) - load.missed
    :over_in_progress(bowler) =>
      is_fielding and bowler != player.name and @has_to_finish() == bowler
  }
}

// A player keeps their name, their team and their age rule.
spec fn is_same_player(before: Player, after: Player) -> Bool {
  (after.name, after.team, after.workload.rule) == (before.name, before.team, before.workload.rule)
}

// Whether the competition counts the present minute for this team's players. It isn't a spec
// function only because proved.stet adds such minutes up.
fn Match.counts_time(self, team: Str) -> Bool {
  rules = @competition.time_owed
  match @phase {
    :playing => team == @fielding or rules.batting_counts
    :stoppage => rules.stoppages_count
    :interval => rules.intervals_count
    :before_play => false
  }
}

// Waiting until `time` works off a minute for each one that the competition counts, and no others.
// It adds the minutes of fielding to an absence, and ends a spell only in a long break.
spec fn Match.is_fair_wait(self, time: Int, before: Player, after: Player) -> Bool {
  served = if @counts_time(before.team) and before.attendance.absence is none {
    time - @now
  } else {
    0
  }

  is_long_break = @phase is not :playing
    and @competition.long_break is some(length)
    and time - @last_played >= length
  missed = if @phase is :playing and before.team == @fielding { time - @now } else { 0 }
  (after.name, after.team, after.is_injured) == (before.name, before.team, before.is_injured)
    and after.attendance.owed == max(before.attendance.owed - served, 0)
    and is_longer_by(missed, before.attendance.absence, after.attendance.absence)
    and after.workload.today == before.workload.today
    and after.workload.rule == before.workload.rule
    and if is_long_break {
      workload.ends_spell(before.workload, after.workload)
    } else {
      after.workload == before.workload
    }
}

// Waiting neither begins an absence nor ends one.
spec fn is_longer_by(minutes: Int, before: Absence?, after: Absence?) -> Bool {
  earlier = before else return after is none
  after is some(later)
    and later.is_excused == earlier.is_excused
    and later.missed == earlier.missed + minutes
}

// Only balls and stumps change a player's spells, their rest and their overs today.
spec fn follows_workload(event: Event, overs: Innings, before: Player, after: Player) -> Bool {
  over = OverId { innings: overs.number, number: overs.completed.size + 1 }
  match event {
    :ball(bowler, _) if bowler == before.name =>
      workload.counts_over(before.workload, after.workload, over)
    :ball(_, :fair) if overs.balls == 5 =>
      workload.counts_rest(before.workload, after.workload, over)
    :stumps =>
      workload.ends_spell(before.workload, after.workload) and after.workload.today.is_empty()
    else => after.workload == before.workload
  }
}

// An injury begins and ends only with an event that says so, and names the player.
spec fn follows_fitness(event: Event, before: Player, after: Player) -> Bool {
  after.is_injured == match event {
    :injured(name) if name == before.name => true
    :fit(name) if name == before.name => false
    else => before.is_injured
  }
}

// So does an absence. Its end is the only event that changes what the player owes.
spec fn follows_absence(event: Event, rules: TimeOwed, before: Player, after: Player) -> Bool {
  match event {
    :off(name, is_excused) if name == before.name => after.attendance.absence
        == Absence { is_excused, missed: 0 }
      and after.attendance.owed == before.attendance.owed
    :on(name) if name == before.name =>
      after.attendance.absence is none and after.attendance.owed == owed_on_return(before, rules)
    else => after.attendance == before.attendance
  }
}

// An absence that's unexcused and longer than the grace is owed in full, as far as the cap.
spec fn owed_on_return(player: Player, rules: TimeOwed) -> Int {
  owed = player.attendance.owed
  away = player.attendance.absence else return owed
  if away.is_excused or away.missed <= rules.grace { return owed }

  total = owed + away.missed
  min(total, rules.cap else total)
}

// Only a ball adds to the overs of an innings, and only a new innings starts them afresh.
spec fn follows_overs(event: Event, before: Innings, after: Innings) -> Bool {
  match event {
    :ball(bowler, delivery) => innings.adds_ball(before, after, bowler, delivery)
    :new_innings(_) => after.number == before.number + 1 and is_unstarted(after)
    else => after == before
  }
}

spec fn is_unstarted(overs: Innings) -> Bool {
  overs.completed.is_empty() and overs.current.bowlers.is_empty() and overs.balls == 0
}

// An innings has one fielding team, and only a revision changes the limits.
spec fn follows_terms(event: Event, before: Match, after: Match) -> Bool {
  match event {
    :new_limits(limits) => after.limits == limits and after.fielding == before.fielding
    :new_innings(team) => after.limits == before.limits and after.fielding == team
    else => after.limits == before.limits and after.fielding == before.fielding
  }
}

// An event takes no time. A break is timed from the end of play, whatever happens during it.
spec fn follows_clock(event: Event, before: Match, after: Match) -> Bool {
  if event is :stumps { return after.day == before.day + 1 and after.now == 0 }

  after.day == before.day
    and after.now == before.now
    and (event is :play or after.last_played == before.last_played)
}

// Play starts and stops when an event says so. It also stops for an interval when an innings ends.
spec fn follows_phase(event: Event, before: Match, after: Match) -> Bool {
  ends_innings =
    event is :new_innings(_) or (event is :ball(_, _) | :new_limits(_) and after.is_out_of_overs())
  match event {
    :play => after.phase is :playing
    :interval => after.phase is :interval
    :stoppage => after.phase is :stoppage
    :stumps => after.phase is :before_play
    _ if before.phase is :playing and ends_innings => after.phase is :interval
    else => after.phase == before.phase
  }
}

spec fn Match.is_out_of_overs(self) -> Bool {
  @limits.innings is some(limit) and @innings.completed.size >= limit
}

spec fn Match.are_different_fielders(self, names: [Text]) -> Bool {
  every at, name in names {
    not names[..at].has(name)
      and any player in @players { player.name == name and player.team == @fielding }
  }
}

// When an event is accepted. A ball has further rules.
spec fn Match.makes_sense(self, event: Event) -> Bool {
  overs_begun = @innings.completed.size + min(@innings.current.bowlers.size, 1)
  match event {
    :ball(_, _) => @phase is :playing
    :injured(name) => any player in @players { player.name == name and not player.is_injured }
    :fit(name) => any player in @players { player.name == name and player.is_injured }
    :off(name, _) => any player in @players {
      player.name == name and player.attendance.absence is none
    }
    :on(name) => any player in @players {
      player.name == name and player.attendance.absence is not none
    }
    :play => @phase is not :playing and not @is_out_of_overs()
    :interval | :stoppage | :stumps => true
    :new_limits(limits) => limits.innings is not some(limit) or overs_begun <= limit
    :new_innings(team) => team == @teams[0] or team == @teams[1]
  }
}

// The parts of an earliest return that don't look ahead to a later over.
spec fn Match.agrees_with_now(self, player: Player, earliest: Return) -> Bool {
  owed = owed_on_return(player, @competition.time_owed)
  is_today = not earliest.next_innings and not earliest.next_day
  (earliest == Return {}) == @may_bowl(player)
    and earliest.when_back == (player.attendance.absence is not none)
    and earliest.when_fit == player.is_injured
    and earliest.owed == owed
    and (not earliest.may_finish_over or @innings.current.bowlers.has(player.name))
    and earliest.needs_place
      == (not @may_bowl(player)
        and not earliest.next_innings
        and @limits.per_bowler is some(plain)
        and overs_bowled(@innings, player.name) >= plain)
    and if is_today and owed > 0 and @counts_time(player.team) {
      earliest.time is some(time) and time == @now + owed
    } else {
      earliest.time is none
    }
}
