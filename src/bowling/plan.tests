import ./bowling { Competition, Match, Plan, PlanAttempt, PlannedOver }
import ./helpers { bowl_balls, bowl_overs, miss, start, start_with, wait }

fn names(text: Str) -> List<Text> { text.words().map(word => copy word) }

// The bowler of each over in the plan.
fn order(game: Match, bowlers: Str, pace: Int = 4) -> Text {
  plan = game.plan(names(bowlers), pace) else panic("the innings has overs left")
  plan.overs.map(over => over.bowler).join(" ")
}

test "a bowler who is eligible may not be safe" {
  var game = start_with(innings: 6, per_bowler: 2)
  bowl_overs(edit game, "Dee Bea Dee")
  overs =
    [(4, "Cat"), (5, "Bea"), (6, "Cat")].map(((number, bowler)) => PlannedOver { number, bowler })
  expect game.plan(names("Dee Bea Cat"))
    == Plan { overs_left: 3, covered: 3, safe_next: ["Cat"], overs }
}

test "there's no plan without overs to share out, but the names are still checked" {
  var finished = start_with(innings: 1)
  bowl_overs(edit finished, "Bea")
  for game in [finished, start(Competition {})] {
    expect game.plan(game.fielders()) is none
    expect game.plan(names("Bea Cat Bea")) fails :repeated_bowler("Bea")
    expect game.plan(names("Bea Zoe")) fails :not_fielding("Zoe")
    expect game.plan(names("Max")) fails :not_fielding("Max")
  }
}

test "a bowler who isn't named finishes their over, and bowls no other" {
  var game = start_with(innings: 6)
  bowl_balls(edit game, "Eve", 1)
  expect order(game, "Bea") == "Eve Bea"
  expect order(game, "") == "Eve"

  game.record(each(:injured("Eve"), :off("Eve", true)))
  expect order(game, "Eve Bea") == "Bea"
  expect game.plan(names("Eve")) == Plan { overs_left: 6, covered: 0, safe_next: [], overs: [] }
}

test "time owed has to be gone when the over starts, and part of an over is rounded down" {
  var game = start_with(innings: 4)
  miss(edit game, "Bea", 3)
  bowl_balls(edit game, "Eve", 2)
  expect order(game, "Bea Cat Dee", pace: 5) == "Eve Bea Cat Bea"
  expect order(game, "Bea Cat Dee", pace: 4) == "Eve Cat Bea Cat"
  expect order(game, "Bea Cat Dee", pace: 1) == "Eve Cat Dee Cat"
}

test "an over that's split by stumps counts in the new day and spell" {
  var game = start_with(spell: 2, day: 4, innings: 20)
  bowl_balls(edit game, "Ann", 1)
  game.record(:stumps)
  wait(edit game, 600)
  expect order(game, "Ann Bea Cat").starts_with("Ann Bea Ann Bea Cat Bea Cat Ann Bea Ann Bea")
  expect order(game, "Ann Bea Cat").count("Ann") == 4
}

test "a slow plan goes on past the end of the day's clock" {
  expect order(start_with(innings: 50), "Bea Cat", pace: 60) == "Bea Cat ".repeat(25).trim()
}

test "a plan that's too long is refused, but not a short one in a long innings" {
  expect order(start_with(innings: 1000), "Bea Cat") == "Bea Cat ".repeat(500).trim()
  expect start_with(innings: 1001).plan(names("Bea Cat")) fails :too_many_overs(1000)
  expect order(start_with(innings: Int.max_value(), per_bowler: 2), "Bea Cat") == "Bea Cat Bea Cat"
  expect start_with(spell: 2, day: 4, innings: 20)
    .plan(names("Ann Bea Cat"), max_steps: 50) fails :too_many_steps(50)
}

fn plan_with_last(game: Match, bowlers: Str, last: Str) -> Plan {
  game.plan(names(bowlers), last: last) else panic("the innings has overs left")
}

fn order_with_last(game: Match, bowlers: Str, last: Str) -> Text {
  plan_with_last(game, bowlers, last).overs.map(over => over.bowler).join(" ")
}

test "a bowler who is safe may not be safe with another kept for last" {
  var game = start_with(innings: 6, per_bowler: 2)
  bowl_overs(edit game, "Bea Dee")
  plan = plan_with_last(game, "Bea Dee Cat", "Bea")
  expect (plan.covered, plan.safe_next) == (4, names("Bea Cat"))
  expect plan.safe_with_last == names("Cat")
  expect order_with_last(game, "Bea Dee Cat", "Bea") == "Cat Dee Cat Bea"
}

test "a bowler who can't have the last over gets no plan, though the overs can be covered" {
  var injured = start_with(innings: 3)
  var owing = start_with(innings: 3)
  var needed_sooner = start_with(innings: 5, per_bowler: 2)
  injured.record(:injured("Bea"))
  miss(edit owing, "Bea", 9)
  bowl_overs(edit needed_sooner, "Bea Eve")

  cases = [(injured, "Bea Cat Dee"), (owing, "Bea Cat Dee"), (needed_sooner, "Bea Cat")]
  for (game, bowlers) in cases {
    plain = game.plan(names(bowlers)) else panic("the innings has overs left")
    expect plain.covered == 3
    expect plan_with_last(game, bowlers, "Bea") == Plan { ..plain, safe_with_last: [], overs: [] }
  }
}

test "a run that stops short doesn't count, even if it ends with the kept bowler" {
  overs_left = each(5, 1001, Int.max_value())
  expect plan_with_last(start_with(innings: overs_left, per_bowler: 2), "Bea Cat", "Cat")
    == Plan { overs_left, covered: 4, safe_next: names("Bea Cat"), safe_with_last: [], overs: [] }
}

test "a last over that has begun goes to whoever can finish it" {
  var game = start_with(innings: 1)
  bowl_balls(edit game, "Eve", 2)
  expect order_with_last(game, "Bea Eve", "Eve") == "Eve"
  expect order_with_last(game, "Bea Eve", "Bea") == ""

  game.record(:injured("Eve"))
  expect order_with_last(game, "Cat Bea Eve", "Eve") == ""
  expect order_with_last(game, "Cat Bea Eve", "Bea") == "Bea"
}

test "only one of the plan's bowlers can be kept for last, even if there's no plan" {
  var begun = start_with(innings: 6), finished = start_with(innings: 1)
  bowl_balls(edit begun, "Eve", 1)
  bowl_overs(edit finished, "Bea")
  name = each("Eve", "Zoe", "Max", "")
  for game in [begun, finished, start(Competition {})] {
    expect game.plan(names("Bea Cat"), last: name) fails :last_not_named(name)
  }

  expect finished.plan(names("Bea Cat"), last: "Bea") is none
  expect start(Competition {}).plan(names("Bea Cat"), last: "Bea") is none
}

test "a plan that keeps a bowler for last has the same limit on its length" {
  expect order_with_last(start_with(innings: 1000), "Bea Cat", "Bea")
    == "Cat Bea ".repeat(500).trim()
  expect start_with(innings: 1001).plan(names("Bea Cat"), last: "Bea") fails :too_many_overs(1000)
}

test "wherever the steps run out, an attempt keeps what doesn't depend on that search" {
  game = start_with(spell: 2, day: 4, innings: 9, per_bowler: 3)
  bowlers = names("Ann Bea Cat Dee")
  whole = plan_with_last(game, "Ann Bea Cat Dee", "Ann")
  var outcomes = Set<Text>()
  for max_steps in 0..1000 {
    refusal = bowling.PlanRefusal.too_many_steps(max_steps)
    plain = game.attempt_plan(bowlers, max_steps: max_steps)
    kept = game.attempt_plan(bowlers, max_steps: max_steps, last: "Ann")
    if plain.refusal is not none {
      outcomes.add("nothing")
      expect plain == PlanAttempt { refusal } and kept == plain
    } else if kept.refusal is not none {
      outcomes.add("part")
      expect kept
        == PlanAttempt { plan: Plan { ..whole, safe_with_last: none, overs: [] }, refusal }
      expect game.plan(bowlers, max_steps: max_steps, last: "Ann") fails :too_many_steps(max_steps)
    } else {
      outcomes.add("all")
      expect kept == PlanAttempt { plan: whole }
    }
  }

  expect outcomes.keys() == names("nothing part all")
}

// A change to the search that moves these counts also changes which plans are refused.
test "a search takes just so many steps" {
  var owing = start_with(spell: 2, day: 4, innings: 12, per_bowler: 3)
  miss(edit owing, "Bea", 25)
  cases: List<(Match, Text?, Int)> = [
    (start_with(spell: 2, day: 4, innings: 12, per_bowler: 3), none, 455),
    (start_with(spell: 2, day: 4, innings: 12, per_bowler: 3), "Ann", 477),
    (start_with(spell: 3, day: 5, innings: 15, per_bowler: 3, places: 3), none, 845),
    (start_with(spell: 3, day: 5, innings: 15, per_bowler: 3, places: 3), "Cat", 886),
    (owing, none, 504),
  ]

  bowlers = names("Ann Bea Cat Dee")
  for (game, last, steps) in cases {
    expect game.attempt_plan(bowlers, max_steps: steps, last: last).refusal is none
    expect game.attempt_plan(bowlers, max_steps: steps - 1, last: last).refusal is not none
  }
}
