import ./bowling {
  AgeRule, BreakLength, Competition, Limits, Match, Member, OverLimit, Places, Team,
}

// Play starts at 10:00, with the Hawks in the field. Only Ann, who is 13, isn't an adult.
pub fn start(competition: Competition) -> Match {
  adults = ["Bea", "Cat", "Dee", "Eve"].map(name => Member { name })
  hawks = Team { name: "Hawks", members: [Member { name: "Ann", age: 13 }] + adults }
  owls = Team { name: "Owls", members: [Member { name: "Yan" }, Member { name: "Zoe" }] }
  var game = Match.new(competition, hawks, owls)
  game.advance_to(600)
  game.record(:play)
  game
}

// The same under these limits. `spell` and `day` are the age rule, which covers only Ann.
pub fn start_with(
  spell: OverLimit = 2,
  day: OverLimit = 10,
  long_break: BreakLength? = none,
  innings: OverLimit? = none,
  per_bowler: OverLimit? = none,
  places: Places = 0,
) -> Match {
  start(Competition {
    overs: Limits { innings, per_bowler, places },
    age_rules: [AgeRule { max_age: 13, spell, day }],
    long_break,
  })
}

pub fn wait(edit game: Match, minutes: Int) { game.advance_to(game.now + minutes) }

// The player goes off, unexcused, and comes back after that many minutes.
pub fn miss(edit game: Match, name: Str, minutes: Int) {
  game.record(:off(name, false))
  wait(edit game, minutes)
  game.record(:on(name))
}

pub fn bowl_balls(edit game: Match, name: Str, count: Int) {
  for _ in 0..count { game.record(:ball(name, :fair)) }
}

// Each name in the text bowls one whole over.
pub fn bowl_overs(edit game: Match, names: Str) {
  for name in names.words() { bowl_balls(edit game, name, 6) }
}
