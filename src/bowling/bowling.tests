import ./helpers { bowl_balls, bowl_overs, start }

test "anyone who is fielding may open the bowling" {
  game = start(Competition {})
  expect game.eligible() == ["Ann", "Bea", "Cat", "Dee", "Eve"]
  expect game.exclusions("Zoe") == [:batting]
}

test "nobody bowls two overs in a row" {
  var game = start(Competition {})
  bowl_overs(edit game, "Bea")
  expect game.record(:ball("Bea", :wide)) fails :may_not_bowl("Bea", [:bowled_last_over])

  bowl_overs(edit game, "Cat")
  expect game.eligible() == ["Ann", "Bea", "Dee", "Eve"]
}

test "a break, or the night, doesn't wipe out the overs that were bowled" {
  var game = start(Competition { overs: Limits { per_bowler: 1 } })
  bowl_overs(edit game, "Cat Bea")
  game.record(each(:interval, :stoppage, :stumps))
  game.record(:play)
  expect game.exclusions("Bea") == [:bowled_last_over, :innings_limit(1)]
  expect game.exclusions("Cat") == [:innings_limit(1)]
}

test "a bowler who is able to has to finish the over" {
  var game = start(Competition {})
  bowl_balls(edit game, "Bea", 1)
  expect game.eligible() == ["Bea"]
  expect game.exclusions("Cat") == [:over_in_progress("Bea")]
}

test "an injured bowler's over is finished by someone who had no part in the last" {
  var game = start(Competition {})
  bowl_overs(edit game, "Bea")
  bowl_balls(edit game, "Cat", 2)
  game.record(:injured("Cat"))
  expect game.eligible() == ["Ann", "Dee", "Eve"]

  bowl_balls(edit game, "Dee", 1)
  game.record(:fit("Cat"))
  expect game.eligible() == ["Dee"]

  bowl_balls(edit game, "Dee", 3)
  expect game.eligible() == ["Ann", "Bea", "Eve"]
}

test "part of an over counts toward a bowler's limit, and their last over may be finished" {
  var game = start(Competition { overs: Limits { per_bowler: 1 } })
  bowl_balls(edit game, "Bea", 1)
  game.record(:injured("Bea"))
  bowl_balls(edit game, "Cat", 5)
  game.record(:fit("Bea"))
  bowl_overs(edit game, "Dee")
  expect game.exclusions("Bea") == [:innings_limit(1)]
  expect game.eligible() == ["Ann", "Eve"]
}

test "nobody bowls once the innings has had its overs" {
  var game = start(Competition { overs: Limits { innings: 2 } })
  bowl_overs(edit game, "Bea Cat")
  expect game.eligible().is_empty()
  expect game.exclusions("Dee") == [:innings_complete]
  expect game.phase is :interval
  expect game.record(:play) fails :no_overs_left

  game.record(:new_innings("Owls"))
  expect game.eligible() == ["Yan", "Zoe"]
}

test "after a follow-on, whoever bowled last may open, with a new allowance" {
  var game = start(Competition { overs: Limits { per_bowler: 1 } })
  bowl_overs(edit game, "Bea")
  game.record(:new_innings("Hawks"))
  expect game.over() == OverId { innings: 2, number: 1 }
  expect game.exclusions("Bea").is_empty()
}

test "a bowler who is past a revised limit may finish the over, and no more" {
  var game = start(Competition { overs: Limits { innings: 20, per_bowler: 4 } })
  bowl_overs(edit game, "Bea Cat")
  bowl_balls(edit game, "Bea", 1)
  game.record(:new_limits(Limits { innings: 5, per_bowler: 1 }))
  bowl_balls(edit game, "Bea", 5)
  expect game.eligible() == ["Ann", "Dee", "Eve"]

  game.record(:new_innings("Owls"))
  game.record(:play)
  bowl_overs(edit game, "Yan Zoe")
  expect game.record(:ball("Yan", :fair)) fails :may_not_bowl("Yan", [:innings_limit(1)])

  game.record(:new_limits(Limits { innings: 20, per_bowler: 4 }))
  bowl_overs(edit game, "Yan")
}

test "each place gives one bowler one over more" {
  var game = start(Competition {})
  expect game.extra_overs_left() is none
  game.record(:new_limits(Limits { per_bowler: 1, places: 2 }))
  bowl_overs(edit game, "Bea Cat Dee Bea Eve")
  expect game.extra_overs_left() == 1
  expect game.exclusions("Bea") == [:innings_limit(2)]
  expect game.eligible() == ["Ann", "Cat", "Dee"]

  // One wide takes the last place, and its bowler may still finish the over.
  game.record(:ball("Cat", :wide))
  expect game.extra_overs_left() == 0
  expect game.exclusions("Dee") == [:innings_limit(1), :over_in_progress("Cat")]
  game.record(:injured("Cat"))
  expect game.eligible() == ["Ann"]
  game.record(:fit("Cat"))
  expect game.eligible() == ["Cat"]

  game.record(:new_innings("Hawks"))
  expect game.extra_overs_left() == 2
}

test "overs from before a revision hold places, even if there are too few" {
  var game = start(Competition {})
  bowl_overs(edit game, "Bea Cat Bea Cat Bea Dee Eve")
  places = each(0, 1, 2, 3)
  game.record(:new_limits(Limits { per_bowler: 1, places }))
  expect game.extra_overs_left() == [none, 0, 0, 1][places]
  for name in ["Bea", "Cat"] {
    expect game.exclusions(name) == [:innings_limit(if places == 0 { 1 } else { 2 })]
  }

  expect game.exclusions("Dee") == if places == 3 { [] } else { [:innings_limit(1)] }
}

test "a player's figures count part of an over, and a spell until its rest is over" {
  rule = AgeRule { max_age: 13, spell: 2, day: 8 }
  var game = start(Competition { age_rules: [rule] })
  bowl_overs(edit game, "Ann Bea")
  game.record(:new_innings("Hawks"))
  game.record(:play)
  bowl_balls(edit game, "Ann", 1)
  expect game.figures("Ann") == Figures { innings: 1, innings_limit: none, day: 2, spell: 2, rule }

  game.record(:new_limits(Limits { per_bowler: Int.max_value(), places: 1 }))
  expect game.figures("Ann").innings_limit == i128(Int.max_value()) + 1

  bowl_balls(edit game, "Ann", 5)
  bowl_overs(edit game, "Bea Cat Bea")
  expect game.figures("Ann").spell == 2
  bowl_overs(edit game, "Cat")
  expect game.figures("Ann").spell == 0
  expect game.figures("Max") fails :unknown_player("Max")
}

test "an innings can be cut to the overs that have begun, and no further" {
  var game = start(Competition {})
  bowl_overs(edit game, "Bea")
  game.record(:ball("Cat", :wide))
  expect game.record(:new_limits(Limits { innings: 1 })) fails :overs_already_begun(2)

  bowl_overs(edit game, "Cat")
  game.record(:new_limits(Limits { innings: 2 }))
  expect game.phase is :interval
  expect game.eligible().is_empty()
}

test "events that make no sense are refused" {
  var game = start(Competition {})
  expect game.record(:ball("Max", :fair)) fails :unknown_player("Max")
  expect game.record(:new_innings("Wrens")) fails :unknown_team("Wrens")
  expect game.record(:fit("Bea")) fails :not_injured("Bea")
  game.record(:injured("Bea"))
  expect game.record(:injured("Bea")) fails :already_injured("Bea")
  expect game.record(:on("Bea")) fails :already_on("Bea")
  game.record(:off("Bea", true))
  expect game.record(:off("Bea", false)) fails :already_off("Bea")
  expect game.advance_to(599) fails :time_goes_back(600, 599)
  expect game.record(:play) fails :already_playing
  game.record(each(:interval, :stoppage, :stumps))
  expect game.record(:ball("Cat", :fair)) fails :not_playing
}

test "the check on a plan refuses an over that's too soon, or out of turn" {
  var game = start(Competition {})
  helpers.miss(edit game, "Cat", 4)
  bea = PlannedOver { number: 1, bowler: "Bea" }
  cat = PlannedOver { number: 2, bowler: "Cat" }
  expect game.accepts([bea, cat], 4)
  expect not game.accepts([bea, cat], 3)
  expect not game.accepts([bea, PlannedOver { ..bea, number: 2 }], 4)
  expect not game.accepts([bea, PlannedOver { ..cat, number: 3 }], 4)
}

test "names can't be shared" {
  hawks = Team { name: "Hawks", members: [Member { name: "Ann" }] }
  expect Match.new(Competition {}, hawks, hawks) fails :repeated_name("Hawks")
  expect Match.new(Competition {}, hawks, Team { ..hawks, name: "Owls" }) fails :repeated_name(
    "Ann"
  )
}
