// The playing conditions that a competition supplies.

import json { Json }

pub type OverLimit = Int where it >= 1
pub type Places = Int where it >= 0
pub type Minutes = Int where it >= 0

// A limit that's none doesn't apply. Each place lets one bowler have one over more than
// `per_bowler`.
pub data Limits { innings: OverLimit? = none, per_bowler: OverLimit? = none, places: Places = 0 }
  where places == 0 or per_bowler is not none

// Places come with a shortened match, so a competition's file doesn't have them.
pub Limits is Json { skip places }

// The wait that's owed for leaving the field. Time spent fielding always works it off.
pub data TimeOwed {
  grace: Minutes = 0,    // An absence of up to this long is free. A longer one is owed in full.
  cap: Minutes? = none,  // The most that a player can owe at once.
  batting_counts: Bool = false,
  stoppages_count: Bool = false,
  intervals_count: Bool = false,
}

// The limits for bowlers up to and including `max_age`, unless a rule for younger ones covers them.
pub data AgeRule {
  max_age: Size,
  spell: OverLimit,
  day: OverLimit,
  // The overs to miss for each over of a spell. Two is one from the bowler's own end.
  rest: u8 = 2,
}

pub type BreakLength = Int where it >= 1

pub data Competition {
  overs: Limits = Limits {},
  time_owed: TimeOwed = TimeOwed {},
  age_rules: List<AgeRule> = [],    // They may be in any order.
  long_break: BreakLength? = none,  // A break of this many minutes ends every spell and its rest.
}

pub Competition is Json

pub fn Competition.rule_for(self, age: Size?) -> AgeRule? {
  claim (result is not none)
    == (age is some(years) and @age_rules.any(rule => years <= rule.max_age))
  claim if age is some(years) and result is some(chosen) {
    @age_rules.has(chosen)
      and years <= chosen.max_age
      and every rule in @age_rules { rule.max_age < years or chosen.max_age <= rule.max_age }
  }

  years = try age
  @age_rules.filter(rule => years <= rule.max_age).min_by(rule => rule.max_age)
}

// Returns an age for which there are two rules, since there's no telling which was meant.
pub fn Competition.repeated_age(self) -> Size? {
  claim (result is none) == every rule in @age_rules {
    @age_rules.count(other => other.max_age == rule.max_age) <= 1
  }

  repeated = @age_rules.first_where(rule => @age_rules.count(r => r.max_age == rule.max_age) > 1)
  repeated?.max_age
}
