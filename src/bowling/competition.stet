// The playing conditions that a competition supplies.

pub type OverLimit = Int where it >= 1
pub type Minutes = Int where it >= 0

// A limit that's none doesn't apply.
pub data Limits { innings: OverLimit? = none, per_bowler: OverLimit? = none }

// The wait that's owed for leaving the field. Time spent fielding always works it off.
pub data TimeOwed {
  grace: Minutes = 0,    // An absence of up to this long is free. A longer one is owed in full.
  cap: Minutes? = none,  // The most that a player can owe at once.
  batting_counts: Bool = false,
  stoppages_count: Bool = false,
  intervals_count: Bool = false,
}

pub data Competition { overs: Limits = Limits {}, time_owed: TimeOwed = TimeOwed {} }
