// Explains exclusions, returns and refusals in a scorer's words.

part of bowling

// Writes minutes since midnight as 09:05. Ten past the next midnight is 24:10.
pub fn clock_text(time: Int) -> Text { "{(time / 60).zero_pad(2)}:{(time % 60).zero_pad(2)}" }

fn overs_text(count: Int) -> Text { count.with_noun("over", "overs") }

fn minutes_text(count: Int) -> Text { count.with_noun("minute", "minutes") }

// Each of these reads as a sentence about the player, without the name.
pub Exclusion is Shown {
  fn text(self) -> Text {
    match self {
      :batting => "is on the batting team"
      :innings_complete => "has no overs left to bowl in, as the innings is complete"
      :injured => "is injured"
      :off_field(0) => "is off the field"
      :off_field(owed) => "is off the field, and would owe {minutes_text(owed)} if back now"
      :owes_time(owed) => "owes {minutes_text(owed)}"
      :bowled_last_over => "bowled in the last over"
      :innings_limit(limit) => "has reached the limit of {overs_text(limit)} in an innings"
      :daily_limit(limit) => "has reached the limit of {overs_text(limit)} in a day"
      :resting(rest) =>
        "has {overs_text(rest.overs_left)} of rest left after a spell of {rest.spell_overs}"
      :over_in_progress(bowler) => "has to wait for {bowler} to finish the over"
    }
  }
}

pub Return is Shown {
  fn text(self) -> Text {
    var parts = List<Text>()
    if @next_innings { parts.push("their team's next innings in the field") }
    if @next_day {
      parts.push(if @next_innings { "not before tomorrow" } else { "tomorrow" })
    }

    if @over is some(over) { parts.push("over {over}") }
    if @time is some(time) {
      parts.push(if @over is none { clock_text(time) } else { "not before {clock_text(time)}" })
    }

    if @when_fit { parts.push("once fit") }
    if @when_back { parts.push("once back on the field") }
    if @time is none and @owed > 0 { parts.push("after working off {minutes_text(@owed)}") }
    if @except is some(range) { parts.push("but not in {range_text(range)}") }
    if @needs_place { parts.push("if an extra over is left") }
    text = if parts.is_empty() { "now" } else { parts.join(", ") }
    if @may_finish_over { "{text}; or the rest of this over, if ready in time" } else { text }
  }
}

fn range_text(range: OverRange) -> Text {
  if range.first == range.last {
    "over {range.first}"
  } else {
    "overs {range.first} to {range.last}"
  }
}

pub Refusal is Shown {
  fn text(self) -> Text {
    match self {
      :repeated_name(name) => "the name {name} is used twice"
      :repeated_age(age) => "there are two rules for players up to {age}"
      :unknown_player(name) => "there's no player called {name}"
      :unknown_team(name) => "there's no team called {name}"
      :already_injured(name) => "{name} is already injured"
      :not_injured(name) => "{name} isn't injured"
      :already_off(name) => "{name} is already off the field"
      :already_on(name) => "{name} isn't off the field"
      :time_goes_back(from, to) => "time goes back from {clock_text(from)} to {clock_text(to)}"
      :not_playing => "a ball can't be bowled until play starts"
      :already_playing => "play has already started"
      :no_overs_left => "the innings has no overs left"
      :overs_already_begun(count) => "the innings can't be cut to less than {overs_text(count)}"
      :may_not_bowl(name, reasons) => "{name} may not bowl: {reasons_text(reasons)}"
    }
  }
}

pub PlanRefusal is Shown {
  fn text(self) -> Text {
    match self {
      :repeated_bowler(name) => "{name} is named twice"
      :not_fielding(name) => "{name} isn't on the fielding team"
      :last_not_named(name) => "{name} can't bowl last, as they aren't one of the plan's bowlers"
      :too_many_overs(limit) => "a plan can't be longer than {limit.with_commas()} overs"
      :too_many_steps(limit) => "the search for a plan takes more than {limit.with_commas()} steps"
    }
  }
}

pub fn reasons_text(reasons: [Exclusion]) -> Text {
  reasons.map(reason => reason.text()).join("; ")
}
