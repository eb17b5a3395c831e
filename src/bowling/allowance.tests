import ./workload { Workload }
import ./innings { OverId }

// Whether the bowler may bowl in just the overs that are marked x.
fn allows(start: Allowance, overs: Str) -> Bool {
  var now = start
  for over in overs.bytes {
    now = if over == 'x' { now.after_bowling() else return false } else { now.after_missing() }
  }

  true
}

const junior = Allowance { left: 9, rule: AgeRule { max_age: 13, spell: 3, day: 9 } }

test "a bowler waits, never bowls twice running, and runs out" {
  adult = Allowance { left: 2, wait: 2 }
  expect allows(adult, "..x.x")
  expect not allows(adult, each(".x", "..xx", "..x.x.x"))
}

test "a spell that's full or broken has to be rested" {
  expect allows(junior, each("x.x..x......x", "x.x....x", "x...x"))
  expect not allows(junior, each("x.x.x.x", "x.x.x.....x", "x.x...x"))
}

test "a wait can break a spell" {
  owing = Allowance { ..junior, spell: 2, missed: 1, wait: 2 }
  expect not allows(owing, "..x")
  expect allows(owing, "...x")
}

test "only the last over takes a place, and none does if it's out of reach" {
  bowler = Allowance { left: 2, needs_place: true }
  expect not bowler.takes_place()
  expect bowler.after_bowling() is some(later) and later.takes_place()
  expect bowler.within(3) == bowler
  expect bowler.within(2) == Allowance { left: 1 }
}

test "every pattern of ten overs is allowed just when a Workload allows it" {
  rule = AgeRule { max_age: 13, spell: each(1, 2, 3), day: 4, rest: each(0, 2, 3) }
  for pattern in 0..1024 {
    var now = Allowance { left: rule.day, rule }.within(10), load = Workload.new(rule)
    for number in 0..10 {
      over = OverId { innings: 1, number }
      is_next = number > 0 and ((pattern >> (number - 1)) & 1) == 1
      expect (now.after_bowling() is not none) == (load.allows(over) and not is_next)
      if ((pattern >> number) & 1) == 1 {
        now = now.after_bowling() else break
        if load.allows(over) { load.bowl(over) }
      } else {
        now = now.after_missing()
      }

      load.complete_over(over)
    }
  }
}
