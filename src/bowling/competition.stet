// The playing conditions that a competition supplies.

pub type OverLimit = Int where it >= 1

// A limit that's none doesn't apply.
pub data Limits { innings: OverLimit? = none, per_bowler: OverLimit? = none }

pub data Competition { overs: Limits = Limits {} }
