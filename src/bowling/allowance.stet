// What one bowler may still bowl, reduced to the few numbers that a search needs. It moves on by a
// whole over at a time.

import ./competition { AgeRule }
import ./workload { overs_to_break_spell }

pub data Allowance {
  left: Int,                  // The overs that the limits for the innings and the day leave them.
  needs_place: Bool = false,  // The last of those is an extra over.
  wait: Int = 0,              // The overs that they have to miss before their next.
  rule: AgeRule? = none,
  spell: Int = 0,
  missed: Int = 0,  // The overs since their last one in that spell.
}

pub const spent = Allowance { left: 0 }

pub fn Allowance.takes_place(self) -> Bool { @needs_place and @left == 1 }

// Returns none if they may not bowl the next over, even with a place free.
pub fn Allowance.after_bowling(self) -> Allowance? {
  now = @settled()
  if now.left == 0 or now.wait > 0 { return none }

  Allowance { ..now, left: now.left - 1, wait: 1, spell: now.spell + 1, missed: 0 }.settled()
}

pub fn Allowance.after_missing(self) -> Allowance {
  Allowance { ..self, wait: max(@wait - 1, 0), missed: @missed + 1 }.settled()
}

// Leaves out what can't matter in the next `overs`, so that large limits make few allowances.
pub fn Allowance.within(self, overs: Int) -> Allowance {
  now = @settled()
  most = overs.ceil_div(2)
  Allowance {
    ..now,
    left: min(now.left, most),
    needs_place: now.needs_place and now.left <= most,
    wait: min(now.wait, overs),
  }
}

// Turns a spell that can't go on into a wait for its rest, and forgets what no longer matters.
fn Allowance.settled(self) -> Allowance {
  if @left == 0 { return spent }

  fresh = Allowance { ..self, spell: 0, missed: 0 }
  rule = @rule else return fresh
  if @spell == 0 { return fresh }
  if @spell < rule.spell and @missed + @wait < overs_to_break_spell { return self }

  rest = max(@spell * rule.rest, overs_to_break_spell)
  Allowance { ..fresh, wait: max(@wait, rest - @missed) }
}
