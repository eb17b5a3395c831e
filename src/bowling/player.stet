// The people in a match, and what's known about each of them.

import ./attendance { Attendance }

// The age is the one by which the competition groups its players. It's none for an adult.
pub data Member { name: Text, age: Size? = none }
pub data Team { name: Text, members: List<Member> }

pub data Player { name: Text, team: Text, attendance: Attendance, is_injured: Bool = false }

pub fn Player.new(member: Member, team: Str) -> Player {
  Player { name: member.name, team, attendance: Attendance.new() }
}
