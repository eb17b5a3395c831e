import ./bowling { Match }
import ./competition { Competition }
import ./helpers { bowl_balls, bowl_overs, start, start_with, wait }

fn spells_of(game: Match, name: Str) -> List<List<Int>> {
  game.spells(name).map(spell => spell.overs.map(over => over.number))
}

fn is_resting(game: Match, spell_overs: Int, overs_left: Int) -> Bool {
  game.exclusions("Ann") == [:resting(Rest { spell_overs, overs_left })]
}

test "overs are joined into spells, across a change of ends" {
  var game = start_with(spell: 5)
  bowl_overs(edit game, "Bea Cat Bea Cat Dee Bea Dee Cat")
  expect spells_of(game, "Bea") == [[1, 3, 6]]
  expect spells_of(game, "Cat") == [[2, 4], [8]]
  expect spells_of(game, "Eve").is_empty()
}

test "spells are kept past long breaks, innings and nights" {
  var game = start_with(spell: 5, long_break: 40)
  bowl_overs(edit game, "Ann Bea Ann Bea")
  game.record(:interval)
  wait(edit game, 40)
  game.record(:play)
  bowl_overs(edit game, "Ann")
  game.record(:stumps)
  game.record(:new_innings("Hawks"))
  game.record(:play)
  bowl_overs(edit game, "Bea Ann")
  expect spells_of(game, "Ann") == [[1, 3], [5], [2]]
  expect game.spells("Ann").map(spell => spell.overs[0].innings) == [1, 1, 2]
}

test "after a full spell, as many overs have to be bowled from the same end" {
  var game = start_with(spell: 2)
  bowl_overs(edit game, "Ann Bea Ann Bea")
  expect is_resting(game, 2, 3)
  bowl_overs(edit game, "Cat Bea")
  expect is_resting(game, 2, 1)
  bowl_overs(edit game, "Cat Ann")
  expect spells_of(game, "Ann") == [[1, 3], [8]]
}

test "changing ends doesn't reset a spell" {
  var game = start_with(spell: 3)
  bowl_overs(edit game, "Ann Bea Cat Ann Cat Bea Ann Bea")
  expect spells_of(game, "Ann") == [[1, 4, 7]]
  expect is_resting(game, 3, 5)
}

test "nor does it reset a spell of one over, whose rest is as short as the change" {
  var game = start_with(spell: 1)
  bowl_overs(edit game, "Ann Bea Cat")
  expect is_resting(game, 1, 1)
}

test "a spell that's cut short has to be rested too" {
  var game = start_with(spell: 5)
  bowl_overs(edit game, "Ann Bea Ann Bea Cat")
  expect game.exclusions("Ann").is_empty()
  bowl_overs(edit game, "Bea")
  expect is_resting(game, 2, 1)
}

test "a long break ends the rest, even if it's part interval and part stoppage" {
  var game = start_with(spell: 1, long_break: 40)
  bowl_overs(edit game, "Ann Bea")
  game.record(:interval)
  wait(edit game, 20)
  game.record(:stoppage)
  wait(edit game, 19)
  expect is_resting(game, 1, 2)
  wait(edit game, 1)
  expect game.exclusions("Ann").is_empty()
}

test "short breaks don't add up, and nor does time in play" {
  var game = start_with(spell: 1, long_break: 40)
  bowl_overs(edit game, "Ann Bea")
  for _ in 0..2 {
    wait(edit game, 60)
    game.record(:stoppage)
    wait(edit game, 39)
    game.record(:play)
  }

  expect is_resting(game, 1, 2)
}

test "a spell carries on after a quick follow-on" {
  var game = start_with(spell: 2, long_break: 40)
  bowl_overs(edit game, "Ann")
  game.record(:new_innings("Hawks"))
  wait(edit game, 10)
  game.record(:play)
  bowl_overs(edit game, "Ann Bea")
  expect is_resting(game, 2, 3)
}

test "the daily limit outlasts breaks and innings, but not the night" {
  var game = start_with(spell: 5, day: 2, long_break: 40)
  bowl_overs(edit game, "Ann Bea Ann")
  game.record(:new_innings("Hawks"))
  wait(edit game, 60)
  expect game.exclusions("Ann") == [:daily_limit(2)]
  game.record(:stumps)
  expect game.exclusions("Ann").is_empty()
}

test "an over that's split by stumps counts on both days" {
  var game = start_with(spell: 5, day: 1)
  bowl_balls(edit game, "Ann", 3)
  game.record(:stumps)
  game.record(:play)
  bowl_balls(edit game, "Ann", 3)
  bowl_overs(edit game, "Bea")
  expect game.exclusions("Ann") == [:daily_limit(1)]
}

test "a player gets the youngest rule that covers them, in whatever order the rules come" {
  older = AgeRule { max_age: 15, spell: 6, day: 12 }
  younger = AgeRule { max_age: 13, spell: 5, day: 10 }
  competition = Competition { age_rules: [older, younger] }
  expect competition.rule_for(each(0, 13)) == younger
  expect competition.rule_for(14) == older
  expect competition.rule_for(16) is none
  expect competition.rule_for(none) is none
  expect start(Competition { age_rules: [older, younger, older] }) fails :repeated_age(15)
}
