// Proves that the extra overs are never overspent, however the balls add up.

part of bowling

// Until the limits or the innings change, no more bowlers go past the plain limit than there are
// places, and nobody gets two overs past it. Those who were past it already can't be helped.
fn never_overspends_places(take start: Match, name: Text, steps: [Step]) -> Match {
  claim result.places_held() <= max(start.places_held(), start.limits.places)
  claim if start.limits.per_bowler is some(plain) {
    overs_bowled(result.innings, name) <= max(overs_bowled(start.innings, name), plain + 1)
  }

  var game = copy start
  for step in steps {
    if step is :event(:new_limits(_) | :new_innings(_)) { break }
    game.take_step_within_limits(step)
  }

  game
}

// An innings starts with all the places that the limits gave before it, and nobody holds one.
fn never_starts_an_innings_short_of_places(take start: Match, team: Text) -> Bool {
  claim result

  var game = start
  places = game.limits.places
  if not game.take_step(:event(:new_innings(team))) { return true }

  (game.extra_overs_left() else 0) == places
}

fn Match.take_step_within_limits(edit self, step: Step) {
  proved require step is not :event(:new_limits(_) | :new_innings(_))

  claim @limits == old @limits
  claim @places_held() <= max((old self).places_held(), @limits.places)
  claim every name: Text {
    @limits.per_bowler is not some(plain)
      or overs_bowled(@innings, name) <= max(overs_bowled(old @innings, name), plain + 1)
  }

  spec before = self
  is_accepted = @take_step(step)
  spec bowler: Text? = if is_accepted and step is :event(:ball(name, _)) { name } else { none }
  proof only_the_bowler_takes_a_place(before, self, bowler)
}

// Nobody gives a place up, and only the bowler can take one, by going past the plain limit.
proof fn only_the_bowler_takes_a_place(before: Match, after: Match, bowler: Text?) {
  require before.limits == after.limits and before.players.size == after.players.size
  require every i, player in before.players { after.players[i].name == player.name }
  require every name: Text {
    overs_bowled(after.innings, name)
      == overs_bowled(before.innings, name)
        + if name == bowler and not before.innings.current.bowlers.has(name) { 1 } else { 0 }
  }

  spec takes_place = bowler is some(name)
    and before.limits.per_bowler is some(plain)
    and overs_bowled(before.innings, name) == plain
    and not before.innings.current.bowlers.has(name)

  claim before.places_held() <= after.places_held()
  claim after.places_held() <= before.places_held() + if takes_place { 1 } else { 0 }

  plain = before.limits.per_bowler else return
  counts_past(
    before.players,
    after.players,
    before.innings,
    after.innings,
    plain,
    if takes_place { bowler } else { none },
  )
}

proof fn counts_past(
  earlier: [Player],
  later: [Player],
  before: Innings,
  after: Innings,
  plain: Int,
  taker: Text?,
) {
  require earlier.size == later.size
  require every i, player in earlier { later[i].name == player.name }
  require every i in 0..earlier.size {
    every j in 0..i { earlier[i].name != earlier[j].name }
  }

  require every name: Text {
    (overs_bowled(after, name) > plain) == (overs_bowled(before, name) > plain or name == taker)
  }

  spec was = earlier.count(player => overs_bowled(before, player.name) > plain)
  spec now = later.count(player => overs_bowled(after, player.name) > plain)

  claim was <= now <= was + 1
  claim now == was or any player in earlier { player.name == taker }

  if earlier.is_empty() { return }
  last = earlier.size - 1
  counts_past(earlier[..last], later[..last], before, after, plain, taker)
}
