// Proves that an earliest return never keeps a player waiting for nothing, by playing the match on.
// That they may bowl once it comes is only tested, in model.tests.

part of bowling

// If play goes on, with others bowling, nobody bowls in an over that their earliest return rules
// out.
fn never_bowls_before_return(take start: Match, name: Text, steps: [Step], kind: Delivery) -> Bool {
  claim result

  var game = copy start
  earliest = start.earliest_return(name) catch _ { return true }
  index = start.find(name) catch _ { return true }
  _ = game.take_step(:event(:play))  // A return that's given in a break supposes this.
  for step in steps {
    invariant index < game.players.size and game.players[index].name == name
    invariant has_same_terms(start, game, index)
    invariant has_sat_out(start.innings, game.innings, name)
    invariant has_rested(start, game, index)
    invariant game.places_held() >= start.places_held()
    invariant if game.innings.completed.size == start.innings.completed.size
        and is_shut_out(start, index) {
      is_shut_out(game, index)
    }

    if game.phase is not :playing { return true }
    game.play_on(step, index)
  }

  number = game.over().number
  if earliest.may_finish_over and number == start.over().number { return true }

  // Each way in which an over can be ruled out comes down to a reason that applies in it.
  spec player = game.players[index]
  spec load = start.players[index].workload
  spec this_over = start.over()
  spec holder = start.over_holder(earliest.owed)
  spec open = start.first_open_over(name, earliest.owed)
    + if earliest.may_finish_over { 2 } else { 0 }
  spec rested = if earliest.next_day { open } else { load.first_rested_over(this_over, open) }
  prove earliest.owed == owed_on_return(start.players[index], start.competition.time_owed)
  prove if holder is some(other) and other != name { is_shut_out(start, index) }
  prove if is_shut_out(game, index) { not game.may_bowl(player) }
  prove if number < open { not game.may_bowl(player) }
  prove if open <= number < rested { game.is_resting(player) }
  prove if earliest.over is some(first) { first == rested }
  prove if earliest.next_day and number >= rested { game.is_done_for_day(player) }

  // A player at their limit stays there, since no place comes free. This also speeds up the proof.
  spec limit = start.reached_limit(name, OverId { ..this_over, number: rested })
  prove if limit is some(overs) {
    start.is_own_limit(name, overs) and overs_bowled(start.innings, name) >= overs
  }

  prove if limit is not none and number >= rested { not game.is_free_to_bowl(player) }
  prove if earliest.next_innings and number >= rested { not game.is_free_to_bowl(player) }
  prove if earliest.except is some(range) and range.first <= number <= range.last {
    game.is_resting(player)
  }

  prove if game.eligible().has(name) { game.may_bowl(player) }

  is_ruled_out = earliest.next_innings
    or earliest.next_day
    or (earliest.over is some(first) and number < first)
    or (earliest.except is some(range) and range.first <= number <= range.last)
  not (is_ruled_out and game.take_step(:event(:ball(name, kind))))
}

// A player who has to wait for tomorrow is told to wait for the next innings too only if that's
// still so in the morning. From then on, the proof above shows that they can't bowl in this one.
fn never_loses_tomorrows_overs(take start: Match, name: Text) -> Bool {
  claim result

  var game = start
  tonight = game.earliest_return(name) catch _ { return true }
  if not (tonight.next_day and tonight.next_innings) { return true }

  game.record(:stumps) catch _ { return false }
  morning = game.earliest_return(name) catch _ { return false }
  morning.next_innings
}

// Time may pass, anyone else may bowl, and anyone may come back or get fit. Other steps are
// skipped, since a return supposes that there's no new break, injury, absence or limit.
fn Match.play_on(edit self, step: Step, index: Size) {
  proved require index < @players.size and @phase is :playing

  claim has_same_terms(old self, self, index)
  claim has_sat_out(old @innings, @innings, (old @players)[index].name)
  claim has_rested(old self, self, index)
  claim @places_held() >= (old self).places_held()
  claim @innings.completed.size <= old @innings.completed.size + 1
  claim if @innings.completed.size == old @innings.completed.size and is_shut_out(old self, index) {
    is_shut_out(self, index)
  }

  name = @players[index].name
  match step {
    :wait_until(time) => @advance_to(time) catch _ {}
    :event(:ball(bowler, kind)) if bowler != name => @record(:ball(bowler, kind)) catch _ {}
    :event(:on(player)) => @record(:on(player)) catch _ {}
    :event(:fit(player)) => @record(:fit(player)) catch _ {}
    else => {}
  }

  spec bowler: Text? = if @innings != old @innings and step is :event(:ball(other, _)) {
    other
  } else {
    none
  }

  proof only_the_bowler_takes_a_place(old self, self, bowler)
}

// The limits are the same, and so are the player's rule and their overs today.
spec fn has_same_terms(start: Match, game: Match, index: Int) -> Bool {
  if not (0 <= index < start.players.size == game.players.size) { return false }

  before = start.players[index]
  after = game.players[index]
  (game.competition, game.limits, game.fielding)
      == (start.competition, start.limits, start.fielding)
    and (after.name, after.team) == (before.name, before.team)
    and (after.workload.rule, after.workload.today) == (before.workload.rule, before.workload.today)
}

// The innings has gone on, with no more balls from this player.
spec fn has_sat_out(before: Innings, after: Innings, name: Str) -> Bool {
  overs = after.completed.size - before.completed.size
  had_part = before.current.bowlers.has(name)
  after.number == before.number
    and overs >= 0
    and after.current.bowlers.has(name) == (overs == 0 and had_part)
    and (overs != 0 or after.completed == before.completed)
    and (overs != 1 or after.completed[after.completed.size - 1].bowlers.has(name) == had_part)
    and after.completed.count(over => over.bowlers.has(name))
      == before.completed.count(over => over.bowlers.has(name))
        + if overs > 0 and had_part { 1 } else { 0 }
}

// Each over since `start` has counted toward the player's rest, until that was over.
spec fn has_rested(start: Match, game: Match, index: Int) -> Bool {
  if not (0 <= index < start.players.size == game.players.size) { return false }

  before = start.players[index].workload
  after = game.players[index].workload
  overs = game.innings.completed.size - start.innings.completed.size
  missed = before.missed
    + overs
    - if overs > 0 and start.ends_with_this_over(before.spell) { 1 } else { 0 }
  before.spell.is_empty()
    or missed >= workload.overs_of_rest(before.rule, before.spell.size)
    or (after.spell == before.spell and after.missed == missed)
}

// Another bowler will be able to finish this over by the time that the player could take it on.
spec fn is_shut_out(game: Match, index: Int) -> Bool {
  if not (0 <= index < game.players.size) { return false }

  player = game.players[index]
  any holder in game.players {
    game.innings.current.bowlers.last() == holder.name
      and holder.name != player.name
      and holder.team == game.fielding
      and not game.is_out_of_overs()
      and not holder.is_injured
      and holder.attendance.absence is none
      and holder.attendance.owed <= owed_on_return(player, game.competition.time_owed)
      and not game.is_done_for_day(holder)
      and not game.is_resting(holder)
  }
}
