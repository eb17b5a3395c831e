// What must never happen over many steps of a match. Each function makes the calls that a user
// would, and is proved to return true for any match and any steps. The claims in bowling.stet say
// what one step does, and these would catch a mistake in how they add up.

part of bowling

type Step = wait_until(Time) | event(Event)

// Returns false if the step was refused.
fn Match.take_step(edit self, step: Step) -> Bool {
  match step {
    :wait_until(time) => @advance_to(time) catch _ { return false }
    :event(event) => @record(event) catch _ { return false }
  }

  true
}

// Whatever comes between two balls by one bowler, the second isn't in the over after the first's.
fn never_bowls_the_next_over(
  take start: Match,
  name: Text,
  kinds: [Delivery; 2],
  steps: [Step],
) -> Bool {
  claim result

  var game = start
  first = game.over()
  if not game.take_step(:event(:ball(name, kinds[0]))) { return true }

  for step in steps {
    invariant remembers(game.innings, first, name)

    _ = game.take_step(step)
  }

  second = game.over()
  is_next = second.innings == first.innings and second.number == first.number + 1
  not (is_next and game.take_step(:event(:ball(name, kinds[1]))))
}

spec fn remembers(overs: Innings, over: OverId, name: Str) -> Bool {
  if overs.number != over.innings { return overs.number > over.innings }
  if over.number == overs.completed.size + 1 { return overs.current.bowlers.has(name) }

  1 <= over.number <= overs.completed.size and overs.completed[over.number - 1].bowlers.has(name)
}

// Revised limits hold until the next revision that's accepted, through any number of innings and
// days.
fn never_loses_revised_limits(take start: Match, revised: Limits, steps: [Step]) -> Bool {
  claim result

  var game = start
  if not game.take_step(:event(:new_limits(revised))) { return true }

  for step in steps {
    if game.take_step(step) and step is :event(:new_limits(_)) { return true }
  }

  game.limits == revised
}

// A player who is hurt or goes off doesn't bowl until the event that says they're fit or back.
fn never_bowls_until_back(
  take start: Match,
  name: Text,
  steps: [Step],
  kind: Delivery,
  is_hurt: Bool,
  is_excused: Bool,
) -> Bool {
  claim result

  var game = start
  leaving: Event = if is_hurt { :injured(name) } else { :off(name, is_excused) }
  returning: Event = if is_hurt { :fit(name) } else { :on(name) }
  if not game.take_step(:event(leaving)) { return true }

  for step in steps {
    invariant every player in game.players {
      player.name != name
        or if is_hurt { player.is_injured } else { player.attendance.absence is not none }
    }

    if step != :event(returning) { _ = game.take_step(step) }
  }

  not game.take_step(:event(:ball(name, kind)))
}

// Nobody bowls until as many minutes have counted as their earliest return said that they owed.
fn never_bowls_before_serving(
  take start: Match,
  name: Text,
  steps: [Step],
  kind: Delivery,
) -> Bool {
  claim result

  var game = start, counted = 0
  earliest = game.earliest_return(name) catch _ { return true }
  index = game.find(name) catch _ { return true }
  for step in steps {
    invariant owed_on_return(game.players[index], game.competition.time_owed)
      >= earliest.owed - counted

    counted += game.minutes_counted(step, index)
    _ = game.take_step(step)
  }

  not (counted < earliest.owed and game.take_step(:event(:ball(name, kind))))
}

// If they're back now and don't go off again, they owe nothing once those minutes have counted.
fn never_owes_after_serving(take start: Match, name: Text, steps: [Step]) -> Bool {
  claim result

  var game = start, counted = 0
  earliest = game.earliest_return(name) catch _ { return true }
  index = game.find(name) catch _ { return true }
  _ = game.take_step(:event(:on(name)))
  for step in steps {
    invariant is_on_and_owes(game.players[index], earliest.owed - counted)

    if step is :event(:off(player, _)) and player == name { continue }
    counted += game.minutes_counted(step, index)
    _ = game.take_step(step)
  }

  game.players[index].attendance.owed == max(earliest.owed - counted, 0)
}

// A player who is given a time of day has worked off all that they owe at that very minute, if
// they're on the field from now on and no new break begins. The present break may go on for any
// time, and play may resume at any moment.
fn never_misses_a_time_given(take start: Match, name: Text, steps: [Step]) -> Bool {
  claim result

  var game = copy start
  earliest = start.earliest_return(name) catch _ { return true }
  index = start.find(name) catch _ { return true }
  time = earliest.time else return true
  _ = game.take_step(:event(:on(name)))
  for step in steps {
    invariant game.players[index].team == game.fielding == start.fielding
    invariant game.counts_time(game.fielding)
    invariant is_on_and_owes(game.players[index], time - game.now)

    if step is :event(:off(player, _)) and player == name { continue }
    phase = game.phase
    _ = game.take_step(step)
    is_new_break = game.phase != phase and game.phase is not :playing
    if is_new_break or game.fielding != start.fielding { return true }
  }

  game.players[index].attendance.owed == max(time - game.now, 0)
}

// The minutes that this step would count toward what the player owes.
fn Match.minutes_counted(self, step: Step, index: Size) -> Int {
  :wait_until(time) = step else return 0
  player = @players[index]
  counts = player.attendance.absence is none and @counts_time(player.team)
  if counts { max(time - @now, 0) } else { 0 }
}

spec fn is_on_and_owes(player: Player, minutes: Int) -> Bool {
  player.attendance.absence is none and player.attendance.owed == max(minutes, 0)
}

// A bowler who is back after missing no more than the two overs that it takes to change ends is in
// the same spell, even in a new innings, unless the day has ended or there was a long break.
fn never_gains_a_spell_by_changing_ends(
  take start: Match,
  name: Text,
  kinds: [Delivery; 2],
  steps: [Step],
) -> Bool {
  claim result

  var game = start, missed = 0
  first = game.over()
  if not game.take_step(:event(:ball(name, kinds[0]))) { return true }
  earlier = game.spells(name) catch _ { return false }

  for step in steps {
    invariant every player in game.players {
      player.name != name
        or (workload.lists_spells(earlier, player.workload)
          and player.workload.spell.last() == first
          and player.workload.missed == missed)
    }

    if step is :event(:ball(bowler, _)) and bowler == name { break }
    if step is :event(:stumps) { return true }
    if step is :wait_until(time) and game.long_break_time() is some(end) and time >= end {
      return true
    }

    over = game.over()
    _ = game.take_step(step)
    if over != first and game.over() == OverId { ..over, number: over.number + 1 } { missed += 1 }
    if missed > 2 { return true }
  }

  second = game.over()
  if not game.take_step(:event(:ball(name, kinds[1]))) { return true }
  later = game.spells(name) catch _ { return false }
  later.size == earlier.size
    and earlier.last() is some(before)
    and later.last() is some(spell)
    and spell.overs.has(first)
    and spell.overs.has(second)
    and spell.overs.size == before.overs.size + Int(second != first)
}
