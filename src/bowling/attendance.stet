// One player's absences, and the waiting time that they owe for them.

import ./competition { Minutes, TimeOwed }

// What a player's team is doing as time passes.
pub type Activity = fielding | batting | stoppage | interval | before_play

// `missed` is the fielding time so far. An absence that the umpires excuse costs nothing.
pub data Absence { is_excused: Bool, missed: Int = 0 }

pub type Attendance { pub readonly owed: Int = 0, pub readonly absence: Absence? = none }
  claim @owed >= 0
  claim if @absence is some(away) { away.missed >= 0 }

pub fn Attendance.new() -> Attendance { Attendance {} }

pub fn Attendance.is_away(self) -> Bool { @absence is not none }

pub fn Attendance.leave(edit self, is_excused: Bool) {
  require not @is_away()

  @absence = Absence { is_excused }
}

pub fn Attendance.come_back(edit self, rules: TimeOwed) {
  spec missed = if old @absence is some(away) and not away.is_excused { away.missed } else { 0 }
  spec total = old @owed + missed

  claim @owed == if missed <= rules.grace { old @owed } else { min(total, rules.cap else total) }

  @owed = @owed_if_back(rules)
  @absence = none
}

// What the player would owe if they were on the field now.
pub fn Attendance.owed_if_back(self, rules: TimeOwed) -> Int {
  away = @absence else return @owed
  if away.is_excused or away.missed <= rules.grace { return @owed }

  total = @owed + away.missed
  if rules.cap is some(cap) { min(total, cap) } else { total }
}

pub fn Attendance.pass_time(edit self, minutes: Minutes, activity: Activity, rules: TimeOwed) {
  if edit @absence is some(away) {
    if activity is :fielding { away.missed += minutes }
  } else if works_off(activity, rules) {
    @owed -= min(@owed, minutes)
  }
}

pub fn works_off(activity: Activity, rules: TimeOwed) -> Bool {
  match activity {
    :fielding => true
    :batting => rules.batting_counts
    :stoppage => rules.stoppages_count
    :interval => rules.intervals_count
    :before_play => false
  }
}
