import random
import ./competition { AgeRule }

const enough = 1_000_000

fn candidate(bowler: Allowance) -> Candidate {
  Candidate {
    if_bowling: bowler.after_bowling(),
    if_missing: bowler.after_missing(),
    takes_place: bowler.takes_place(),
  }
}

fn adults(overs: [Int]) -> List<Candidate> { overs.map(left => candidate(Allowance { left })) }

test "a bowler with many overs left can't be kept for the end" {
  expect longest_run(adults([1, 1, 3]), 0, 5, enough) == Run { safe: [2], order: [2, 0, 2, 1, 2] }
}

test "a run stops where the bowlers give out" {
  expect longest_run(adults([1, 9]), 0, 20, enough) == Run { safe: [1], order: [1, 0, 1] }
  expect longest_run(adults([0, 0]), 0, 20, enough) == Run { safe: [], order: [] }
  expect longest_run([], 0, 20, enough) == Run { safe: [], order: [] }
}

test "there are only as many extra overs as places" {
  bowlers = List.filled(3, candidate(Allowance { left: 1, needs_place: true }))
  expect longest_run(bowlers, 2, 20, enough) == Run { safe: [0, 1, 2], order: [0, 1] }
  expect longest_run(bowlers, Int.max_value(), 3, enough).order == [0, 1, 2]
}

test "a search that runs out of steps gives no answer" {
  whole = longest_run(adults([2, 2, 3]), 0, 7, enough)
  expect longest_run(adults([2, 2, 3]), 0, 7, 10) fails OutOfSteps {}
  for max_steps in 0..300 {
    expect (longest_run(adults([2, 2, 3]), 0, 7, max_steps) catch _ { whole }) == whole
  }
}

test "a bowler who is kept for last may bowl earlier too, but holds an over back" {
  expect longest_run(adults([1, 1, 2]), 0, 4, enough, last: 0)
    == Run { safe: [2], order: [2, 1, 2, 0] }
  expect longest_run(adults([2, 2, 2]), 0, 5, enough, last: 0)
    == Run { safe: [0, 1, 2], order: [0, 1, 2, 1, 0] }
}

test "a run that ends with a bowler is whole, or there's none" {
  expect longest_run(adults([1, 1, 3]), 0, 5, enough, last: 0) == no_run
  expect longest_run(adults([0, 9, 9]), 0, 5, enough, last: 0) == no_run
  expect longest_run(adults([1, 9]), 0, 4, enough, last: 1) == no_run
  expect longest_run(adults([1, 1]), 0, 1, enough, last: 1) == Run { safe: [1], order: [1] }
}

test "a place is held back for the last over" {
  bowlers = List.filled(2, candidate(Allowance { left: 1, needs_place: true })) + adults([1])
  expect longest_run(bowlers, 1, 2, enough, last: 1) == Run { safe: [2], order: [2, 1] }
  expect longest_run(bowlers, 0, 2, enough, last: 1) == no_run
}

test "a young bowler may have to keep a spell going to have the last over" {
  rule = AgeRule { max_age: 13, spell: 5, day: 9 }
  bowlers = adults([9, 9]) + [candidate(Allowance { left: 9, rule, spell: 3, missed: 2 })]
  expect longest_run(bowlers, 0, 4, enough, last: 2) == Run { safe: [2], order: [2, 0, 1, 2] }
}

test "a search for a last over that runs out of steps gives no answer" {
  whole = longest_run(adults([2, 2, 3]), 0, 7, enough, last: 0)
  expect longest_run(adults([2, 2, 3]), 0, 7, 10, last: 0) fails OutOfSteps {}
  for max_steps in 0..300 {
    expect (longest_run(adults([2, 2, 3]), 0, 7, max_steps, last: 0) catch _ { whole }) == whole
  }
}

// Tries every order, with nothing remembered and nothing ruled out.
fn slow_run(bowlers: [Allowance], places: Int, overs: Int) -> Run {
  var best = Run { safe: [], order: [] }
  for index, bowler in bowlers {
    left = if bowler.takes_place() { places - 1 } else { places }
    if overs == 0 or left < 0 { continue }

    var later = bowlers.map(each => each.after_missing())
    later[index] = bowler.after_bowling() else continue
    order = [index] + slow_run(later, left, overs - 1).order
    if order.size > best.order.size { best = Run { safe: [], order } }
    if order.size == best.order.size { best.safe.push(index) }
  }

  best
}

fn random_bowler(edit rng: random.Rng) -> Allowance {
  rule = AgeRule { max_age: 13, spell: 1 + rng.below(3), day: 9, rest: u8(rng.below(5)) }
  Allowance {
    left: rng.below(6),
    needs_place: rng.below(3) == 0,
    wait: max(rng.below(12) - 7, 0),
    rule: if rng.below(4) == 0 { none } else { rule },
    spell: rng.below(3),
    missed: rng.below(3),
  }
}

test "the run is the one that trying every order finds" (seed: u64) {
  var rng = random.new(seed)
  for _ in 0..10 {
    bowlers = List.filled_by(2 + rng.below(4), _ => random_bowler(edit rng))
    places = rng.below(3)
    overs = 4 + rng.below(8)
    expect longest_run(bowlers.map(bowler => candidate(bowler)), places, u16(overs), enough)
      == slow_run(bowlers, places, overs)
  }
}

// Tries every order of all the overs, and only looks at who has the last when it gets there.
fn slow_run_ending_with(last: Int, bowlers: [Allowance], places: Int, overs: Int) -> Run {
  var run = no_run
  for index, bowler in bowlers {
    left = if bowler.takes_place() { places - 1 } else { places }
    if left < 0 or (overs == 1 and index != last) { continue }

    var later = bowlers.map(each => each.after_missing())
    later[index] = bowler.after_bowling() else continue
    var order: List<Int> = [index]
    if overs > 1 {
      order += slow_run_ending_with(last, later, left, overs - 1).order
    }

    if order.size < overs { continue }

    if run.safe.is_empty() { run.order = order }
    run.safe.push(index)
  }

  run
}

test "the run that ends with a bowler is the one that trying every order finds" (seed: u64) {
  var rng = random.new(seed)
  for _ in 0..10 {
    var bowlers = List.filled_by(2 + rng.below(4), _ => random_bowler(edit rng))
    last = rng.below(bowlers.size)

    // The search treats bowlers who are alike as one, which mustn't go for the kept one.
    if rng.below(2) == 0 { bowlers[rng.below(bowlers.size)] = bowlers[last] }
    places = rng.below(3)
    overs = 1 + rng.below(11)
    candidates = bowlers.map(bowler => candidate(bowler))
    expect longest_run(candidates, places, u16(overs), enough, last: u32(last))
      == slow_run_ending_with(last, bowlers, places, overs)
  }
}
