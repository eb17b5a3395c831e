// The overs of one innings, and who bowled in each.

pub const balls_per_over = 6

// Wides and no-balls don't count toward the six, but they are still part of the over.
pub table Delivery | counts: Bool {
  fair             | true
  wide             | false
  no_ball          | false
}

// Names an over of the match. Both numbers start at 1.
pub data OverId { innings: Int, number: Int }

// The bowlers are in the order in which they took the ball. There's usually just one.
pub data Over { bowlers: List<Text> = [] }

pub type Innings {
  pub readonly number: Int,
  pub readonly completed: List<Over> = [],
  pub readonly current: Over = Over {},
  pub readonly balls: Int = 0,  // The fair balls of the current over.
}
  claim 0 <= @balls < 6
  // Nobody bowls any part of two consecutive overs.
  claim every i in 1..@completed.size { share_no_bowler(@completed[i - 1], @completed[i]) }
  claim if @completed.last() is some(previous) { share_no_bowler(previous, @current) }

spec fn share_no_bowler(earlier: Over, later: Over) -> Bool {
  every name in later.bowlers { not earlier.bowlers.has(name) }
}

// The ball is put down to its bowler, the sixth fair one ends the over, and nothing else changes.
pub spec fn adds_ball(before: Innings, after: Innings, name: Str, delivery: Delivery) -> Bool {
  count = before.completed.size
  bowlers = before.current.bowlers + if before.current.bowlers.last() == name { [] } else { [name] }
  after.number == before.number
    and if delivery is :fair and before.balls == 5 {
      after.completed.size == count + 1
        and after.completed[..count] == before.completed
        and after.completed[count].bowlers == bowlers
        and after.current.bowlers.is_empty()
        and after.balls == 0
    } else {
      after.completed == before.completed
        and after.current.bowlers == bowlers
        and after.balls == before.balls + if delivery is :fair { 1 } else { 0 }
    }
}

pub fn Innings.new(number: Int) -> Innings { Innings { number } }

// The over that the next ball belongs to.
pub fn Innings.over(self) -> OverId { OverId { innings: @number, number: @completed.size + 1 } }

pub fn Innings.overs_begun(self) -> Int {
  if @current.bowlers.is_empty() { @completed.size } else { @completed.size + 1 }
}

pub fn Innings.bowled_in_last_over(self, name: Str) -> Bool {
  @completed.last() is some(over) and over.bowlers.has(name)
}

pub fn Innings.bowled_in_this_over(self, name: Str) -> Bool { @current.bowlers.has(name) }

// Whoever bowled the latest ball of an unfinished over.
pub fn Innings.current_bowler(self) -> Text? { @current.bowlers.last() }

// Any part of an over counts as a whole one.
pub fn Innings.overs_by(self, name: Str) -> Int {
  earlier = @completed.count(over => over.bowlers.has(name))
  if @bowled_in_this_over(name) { earlier + 1 } else { earlier }
}

// Returns true if this ball completed the over.
pub fn Innings.bowl(edit self, name: Str, delivery: Delivery) -> Bool {
  proved require not @bowled_in_last_over(name)

  claim result == (delivery is :fair and old @balls == 5)
  claim adds_ball(old self, self, name, delivery)

  if @current_bowler() != name { @current.bowlers.push(name) }
  if delivery.counts { @balls += 1 }
  if @balls < balls_per_over { return false }

  @completed.push(replace(edit @current, Over {}))
  @balls = 0
  true
}
