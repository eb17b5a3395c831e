import ./bowling { Competition, Match, Member, Team }

// The Hawks field first. Only Ann, who is 13, isn't an adult.
pub fn start(competition: Competition) -> Match {
  adults = ["Bea", "Cat", "Dee", "Eve"].map(name => Member { name })
  hawks = Team { name: "Hawks", members: [Member { name: "Ann", age: 13 }] + adults }
  owls = Team { name: "Owls", members: [Member { name: "Yan" }, Member { name: "Zoe" }] }
  Match.new(competition, hawks, owls)
}

pub fn bowl_balls(edit game: Match, name: Str, count: Int) {
  for _ in 0..count { game.record(:ball(name, :fair)) }
}

// Each name in the text bowls one whole over.
pub fn bowl_overs(edit game: Match, names: Str) {
  for name in names.words() { bowl_balls(edit game, name, 6) }
}
