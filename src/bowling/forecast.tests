import ./bowling { Event, OverRange, Return }
import ./helpers { bowl_balls, bowl_overs, miss, start_with, wait }

test "a bowler is back two overs after one that they had a part in" {
  var game = start_with(spell: 5)
  bowl_overs(edit game, "Bea")
  expect game.earliest_return("Bea") == Return { over: 3 }
  expect game.earliest_return("Cat") == Return {}

  bowl_balls(edit game, "Cat", 1)
  game.record(:injured("Cat"))
  bowl_balls(edit game, "Dee", 1)
  expect game.earliest_return("Cat") == Return { when_fit: true, over: 4 }
  expect game.earliest_return("Eve") == Return { over: 3 }
}

test "time owed gives a time of day" {
  var game = start_with(spell: 5)
  game.record(:off("Bea", false))
  wait(edit game, 10)
  expect game.earliest_return("Bea") == Return { when_back: true, owed: 10, time: 620 }
  game.record(:on("Bea"))
  wait(edit game, 4)
  expect game.earliest_return("Bea") == Return { owed: 6, time: 620 }
}

test "a rest gives an over, or the next innings if this one is too short" {
  innings = each(7, 8)
  var game = start_with(spell: 2, innings: innings)
  bowl_overs(edit game, "Ann Bea Ann")
  expected = if innings == 8 { Return { over: 8 } } else { Return { next_innings: true } }
  expect game.earliest_return("Ann") == expected
}

test "a spell that will be broken when this over ends has to be rested" {
  var game = start_with(spell: 5)
  bowl_overs(edit game, "Ann Bea Ann Bea Cat")
  bowl_balls(edit game, "Bea", 1)
  expect game.earliest_return("Ann") == Return { over: 8 }
}

test "a young bowler who owes time is told when it would be too late to carry on" {
  var game = start_with(spell: 5)
  bowl_overs(edit game, "Ann Bea Ann Bea Ann")
  miss(edit game, "Ann", 10)
  expect game.earliest_return("Ann")
    == Return { owed: 10, over: 7, time: 620, except: OverRange { first: 9, last: 11 } }
}

test "limits put a return off to the next innings or day" {
  var game = start_with(spell: 5, day: 1, per_bowler: 2)
  bowl_overs(edit game, "Bea Ann Bea")
  expect game.earliest_return("Ann") == Return { next_day: true }
  expect game.earliest_return("Bea") == Return { next_innings: true }
  expect game.earliest_return("Zoe") == Return { next_innings: true }
}

test "nobody is promised an over whose bowler will be free to finish it first" {
  var game = start_with(spell: 5)
  bowl_balls(edit game, "Bea", 1)
  miss(edit game, "Cat", 10)
  miss(edit game, "Bea", 2)
  expect game.earliest_return("Cat") == Return { owed: 8, over: 2, time: 620 }
}

test "an over goes back to its bowler if they're free no later than the player who is waiting" {
  bea_owes = each(7, 8)
  var game = start_with(spell: 5)
  bowl_balls(edit game, "Bea", 1)
  miss(edit game, "Cat", 7 + bea_owes)
  miss(edit game, "Bea", bea_owes)
  expect game.exclusions("Cat") == [:owes_time(7)]
  expect game.earliest_return("Cat").over == if bea_owes == 7 { 2 } else { none }
}

test "a bowler who has handed on their last allowed over isn't promised another" {
  is_daily = each(false, true)
  var game = if is_daily {
    start_with(spell: 5, day: 1)
  } else {
    start_with(spell: 5, per_bowler: 1)
  }

  bowl_balls(edit game, "Ann", 1)
  game.record(:injured("Ann"))
  expect game.earliest_return("Ann").over is none
  bowl_balls(edit game, "Bea", 1)
  game.record(:fit("Ann"))
  expect game.earliest_return("Ann") == Return { next_day: is_daily, next_innings: not is_daily }
}

test "an injured young bowler is told if the very next over would be too late to carry on" {
  var game = start_with(spell: 5)
  bowl_overs(edit game, "Ann Bea Ann Bea Cat")
  game.record(:injured("Ann"))
  expect game.earliest_return("Ann")
    == Return { when_fit: true, except: OverRange { first: 7, last: 7 } }
}

test "a bowler who leaves in the middle of an over isn't promised the next one" {
  var game = start_with(spell: 5)
  bowl_overs(edit game, "Ann Bea")
  bowl_balls(edit game, "Ann", 1)
  miss(edit game, "Ann", 3)
  expect game.earliest_return("Ann") == Return {
    owed: 3,
    may_finish_over: true,
    over: 5,
    time: 606,
    except: OverRange { first: 7, last: 7 },
  }
}

test "nor any more of the innings or the day, if that over was their last" {
  is_daily = each(false, true)
  var game = if is_daily {
    start_with(spell: 5, day: 1)
  } else {
    start_with(spell: 5, per_bowler: 1)
  }

  bowl_balls(edit game, "Ann", 1)
  miss(edit game, "Ann", 3)
  expect game.earliest_return("Ann")
    == Return { next_day: is_daily, next_innings: not is_daily, owed: 3, may_finish_over: true }
}

test "a rest that the night will end doesn't put a return off to the next innings" {
  var game = start_with(spell: 2, day: 2, innings: 6)
  bowl_overs(edit game, "Ann Bea Ann Bea")
  expect game.earliest_return("Ann") == Return { next_day: true }

  game.record(:stumps)
  game.record(:play)
  bowl_overs(edit game, "Ann")
}

test "a break that works nothing off gives the minutes owed, and no time of day" {
  pause = each(Event.interval, Event.stoppage, Event.stumps)
  var game = start_with(spell: 5)
  miss(edit game, "Cat", 20)
  wait(edit game, 1)
  game.record(pause)
  expect game.earliest_return("Cat") == Return { owed: 19 }

  wait(edit game, 40)
  game.record(:play)
  expect game.earliest_return("Cat") == Return { owed: 19, time: game.now + 19 }
}

test "a return in this innings says if it needs a free place" {
  var game = start_with(spell: 5, day: 1, per_bowler: 1, places: 1)
  bowl_overs(edit game, "Ann Cat Dee Bea")
  game.record(:injured("Dee"))
  expect game.earliest_return("Ann") == Return { next_day: true, needs_place: true }
  expect game.earliest_return("Bea") == Return { over: 6, needs_place: true }
  expect game.earliest_return("Cat") == Return {}
  expect game.earliest_return("Dee") == Return { when_fit: true, needs_place: true }

  // An over that a bowler has left counts, though they need no place to finish it.
  bowl_balls(edit game, "Eve", 1)
  game.record(:injured("Eve"))
  expect game.earliest_return("Eve")
    == Return { when_fit: true, over: 7, may_finish_over: true, needs_place: true }

  bowl_balls(edit game, "Cat", 1)
  for name in ["Bea", "Cat"] {
    expect game.earliest_return(name) == Return { next_innings: name == "Bea" }
  }
}
