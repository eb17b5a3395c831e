import ./bowling { Competition, Event, Match }
import ./helpers { bowl_balls, miss, start, wait }

fn start_with(time_owed: TimeOwed) -> Match { start(Competition { time_owed }) }

test "a player waits for as long as they were off" {
  var game = start_with(TimeOwed {})
  game.record(:off("Bea", false))
  wait(edit game, 12)
  expect game.exclusions("Bea") == [:off_field(12)]

  game.record(:on("Bea"))
  wait(edit game, 11)
  expect game.record(:ball("Bea", :fair)) fails :may_not_bowl("Bea", [:owes_time(1)])

  wait(edit game, 1)
  bowl_balls(edit game, "Bea", 1)
}

test "an absence within the grace is free, and a longer one is owed in full" {
  var game = start_with(TimeOwed { grace: 8 })
  miss(edit game, "Bea", 8)
  expect game.exclusions("Bea").is_empty()
  miss(edit game, "Bea", 9)
  expect game.exclusions("Bea") == [:owes_time(9)]
}

test "absences add up as far as the cap" {
  var game = start_with(TimeOwed { cap: 30 })
  miss(edit game, "Bea", 20)
  wait(edit game, 5)
  miss(edit game, "Bea", 10)
  expect game.exclusions("Bea") == [:owes_time(25)]
  miss(edit game, "Bea", 10)
  expect game.exclusions("Bea") == [:owes_time(30)]
}

test "a player who goes off while they still owe is told all that they would owe" {
  var game = start_with(TimeOwed {})
  miss(edit game, "Bea", 20)
  game.record(:off("Bea", false))
  wait(edit game, 3)
  expect game.exclusions("Bea") == [:off_field(23)]
}

test "an excused absence adds nothing, and works nothing off" {
  var game = start_with(TimeOwed {})
  miss(edit game, "Bea", 10)
  game.record(:off("Bea", true))
  wait(edit game, 60)
  game.record(:on("Bea"))
  expect game.exclusions("Bea") == [:owes_time(10)]
}

test "only fielding time is missed" {
  var game = start_with(TimeOwed {})
  game.record(:off("Bea", false))
  miss(edit game, "Zoe", 5)
  game.record(each(:interval, :stoppage))
  wait(edit game, 40)
  game.record(:on("Bea"))
  expect game.exclusions("Bea") == [:owes_time(5)]
  expect game.exclusions("Zoe") == [:batting]
}

test "batting, stoppages and intervals each count only if the competition says so" {
  batting_counts = each(false, true)
  stoppages_count = each(false, true)
  intervals_count = each(false, true)
  var game = start_with(TimeOwed { batting_counts, stoppages_count, intervals_count })
  miss(edit game, "Bea", 50)

  game.record(:new_innings("Owls"))
  steps: List<(Event, Int)> = [(:interval, 1), (:stoppage, 2), (:play, 4)]
  for (event, minutes) in steps {
    game.record(event)
    wait(edit game, minutes)
  }

  var owed = 50
  if intervals_count { owed -= 1 }
  if stoppages_count { owed -= 2 }
  if batting_counts { owed -= 4 }
  expect game.exclusions("Bea") == [:batting, :owes_time(owed)]
}

test "a stoppage counts from when the player is back" {
  var game = start_with(TimeOwed { stoppages_count: true })
  game.record(:off("Bea", false))
  wait(edit game, 20)
  game.record(:stoppage)
  wait(edit game, 30)
  game.record(:on("Bea"))
  wait(edit game, 5)
  expect game.exclusions("Bea") == [:owes_time(15)]
}

test "time owed carries over to the next day" {
  var game = start_with(TimeOwed { stoppages_count: true, intervals_count: true })
  miss(edit game, "Bea", 20)
  game.record(:stumps)
  game.advance_to(600)
  expect game.day == 2
  expect game.exclusions("Bea") == [:owes_time(20)]
}

test "an injury and an absence outlast every break, innings and night" {
  var game = start_with(TimeOwed {})
  game.record(:injured("Bea"))
  game.record(:off("Bea", false))
  wait(edit game, 7)
  game.record(each(:interval, :stoppage, :stumps, :new_innings("Hawks")))
  wait(edit game, 60)
  game.record(:play)
  expect game.exclusions("Bea") == [:injured, :off_field(7)]
}

test "a minute is worked off once, however often the clock is set to it" {
  var game = start_with(TimeOwed {})
  miss(edit game, "Bea", 10)
  for _ in 0..3 { game.advance_to(613) }
  expect game.now == 613
  expect game.exclusions("Bea") == [:owes_time(7)]
}
