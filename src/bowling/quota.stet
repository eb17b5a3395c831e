// One bowler's overs in an innings, set against their limit. No other code compares the two, so the
// rule for an extra over is all here.

import ./competition { OverLimit }

// `plain` is the limit without an extra over. Any part of an over counts as a whole one.
pub data Quota { overs: Int, plain: OverLimit }

pub fn Quota.after_another_over(self) -> Quota { Quota { ..self, overs: @overs + 1 } }

// Everyone who is past the plain limit holds a place, even if there are too few.
pub fn Quota.holds_place(self) -> Bool { @overs > @plain }

// Whether the last of this many more overs would be past the plain limit.
pub fn Quota.needs_place_for(self, more: Int) -> Bool { more > 0 and more > @plain - @overs }

// A bowler has one over more if they hold a place or one is free. `places_left` is none if the
// limits give no places. With an extra over, the largest limit doesn't fit in an Int.
pub fn Quota.limit(self, places_left: Int?) -> i128 {
  has_extra_over = places_left is some(free) and (free > 0 or @holds_place())
  i128(@plain) + i128(Int(has_extra_over))
}

// The overs that they may still start. A revision may have left them past their limit already.
pub fn Quota.overs_left(self, places_left: Int?) -> i128 {
  max(@limit(places_left) - i128(@overs), 0)
}
