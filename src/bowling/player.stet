// The people in a match, and what's known about each of them.

import ./attendance { Attendance }
import ./competition { Competition }
import ./workload { Workload }

// The age is the one by which the competition groups its players. It's none for an adult.
pub data Member { name: Text, age: Size? = none }
pub data Team { name: Text, members: List<Member> }

pub data Player {
  name: Text,
  team: Text,
  attendance: Attendance,
  workload: Workload,
  is_injured: Bool = false,
}

pub fn Player.new(member: Member, team: Str, competition: Competition) -> Player {
  workload = Workload.new(competition.rule_for(member.age))
  Player { name: member.name, team, attendance: Attendance.new(), workload }
}
