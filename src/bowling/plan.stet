// Shares out the overs that are left in an innings.

part of bowling

// The minutes that an over takes.
pub type Pace = Int where 1 <= it <= 60

pub const default_pace: Pace = 4

// These keep a search to a few seconds. Its tables and its recursion grow with the overs.
pub const default_max_steps = 20_000_000
pub const max_plan_overs = 1_000

pub data PlannedOver { number: Int, bowler: Text }

pub data Plan {
  overs_left: Int,        // This counts an unfinished one.
  covered: Int,           // The most in a row that can be covered, starting with this one.
  safe_next: List<Text>,  // Everyone who can start a run that long.
  // With a bowler kept for last, all who can start a run of every over that ends with that one.
  safe_with_last: List<Text>? = none,
  overs: List<PlannedOver>,  // This is empty if a bowler is kept for last, and there's no such run.
}

pub type PlanRefusal =
  | repeated_bowler(Text)
  | not_fielding(Text)
  | last_not_named(Text)
  | too_many_overs(limit: Int)
  | too_many_steps(limit: Int)

// As much of a plan as could be found. If there's a refusal, the plan is none, unless only the
// search for the last over was refused. It then has no `overs` and no `safe_with_last`.
pub data PlanAttempt { plan: Plan? = none, refusal: PlanRefusal? = none }

// Of the longest runs of overs that these bowlers can bowl if play resumes now, gives the one that
// takes the first of them that it can in each over. It's none if the innings has no limit, or no
// overs left. With `last`, it's chosen from the runs of all the overs that end with that bowler,
// which takes a second search of up to `max_steps`.
pub fn Match.plan(
  self,
  bowlers: [Text],
  pace: Pace = default_pace,
  max_steps: Int = default_max_steps,
  last: Str? = none,
) -> Plan? fails PlanRefusal {
  claim if succeeds {
    (result is none) == (@limits.innings is none or @is_out_of_overs())
  }

  claim if succeeds and result is some(plan) {
    @accepts(plan.overs, pace)
      and @limits.innings is some(limit)
      and plan.overs_left == limit - @innings.completed.size
  }

  // A plan that keeps a bowler for last ends with them, and never stops short of the innings' end.
  claim if succeeds and result is some(plan) and last is some(name) {
    if plan.overs.last() is some(over) {
      over.bowler == name and over.number == @limits.innings and plan.overs.size == plan.overs_left
    }
  }

  claim if last is some(name) and not bowlers.any(bowler => bowler == name) { fails }
  claim if succeeds and result is some(plan) and last is none {
    plan.safe_with_last is none and plan.overs.size == plan.covered
  }

  attempt = @attempt_plan(bowlers, pace, max_steps, last)
  if attempt.refusal is some(refusal) { fail refusal }
  attempt.plan
}

// The same, but it fails only for a bad name. A search that's too long leaves what was found before
// it.
pub fn Match.attempt_plan(
  self,
  bowlers: [Text],
  pace: Pace = default_pace,
  max_steps: Int = default_max_steps,
  last: Str? = none,
) -> PlanAttempt fails PlanRefusal {
  claim succeeds
    == (@are_different_fielders(bowlers)
      and (last is not some(name) or bowlers.any(bowler => bowler == name)))

  // Nothing is guessed in place of a search that was refused.
  claim if succeeds and result.refusal is not none and result.plan is some(plan) {
    last is not none and plan.safe_with_last is none and plan.overs.is_empty()
  }

  named = @named_fielders(bowlers)
  var kept: Int? = none
  if last is some(name) {
    kept = bowlers.find_where(each => each == name) else fail PlanRefusal.last_not_named(name)
  }

  limit = @limits.innings else return PlanAttempt {}
  overs_left = limit - @innings.completed.size
  if overs_left <= 0 { return PlanAttempt {} }

  // One over past the limit is enough to tell whether a run is too long.
  overs = min(overs_left, max_plan_overs + 1)
  places = @extra_overs_left() else 0
  var names = copy bowlers
  var candidates = named.map(player => @candidate(player, places > 0, pace))
  if @over_holder() is some(holder) and not bowlers.has(holder) {
    names.push(holder)
    candidates.push(Candidate { if_bowling: allowance.spent, if_missing: allowance.spent })
  }

  longest = search.longest_run(candidates, places, u16(overs), max_steps) catch _ {
    return PlanAttempt { refusal: :too_many_steps(max_steps) }
  }

  covered = longest.order.size
  if covered > max_plan_overs {
    return PlanAttempt { refusal: :too_many_overs(max_plan_overs) }
  }

  safe_next = longest.safe.map(index => names[index])
  so_far = Plan { overs_left, covered, safe_next, overs: [] }
  run = match kept {
    none => longest
    some(_) if covered < overs_left => search.no_run
    some(index) => search.run_ending_with(
      index,
      candidates,
      places,
      u16(overs),
      max_steps,
    ) catch _ {
      return PlanAttempt { plan: so_far, refusal: :too_many_steps(max_steps) }
    }
  }

  first = @over().number
  planned = List.filled_by(run.order.size, i => PlannedOver {
    number: first + i,
    bowler: names[run.order[i]],
  })

  if not @accepts(planned, pace) { panic("the search keeps to the match's rules") }

  safe_with_last: List<Text>? = if kept is none {
    none
  } else {
    run.safe.map(index => names[index])
  }

  PlanAttempt { plan: Plan { ..so_far, safe_with_last, overs: planned } }
}

fn Match.named_fielders(self, names: [Text]) -> List<Player> {
  var named = List<Player>()
  for at, name in names {
    if names[..at].has(name) { fail PlanRefusal.repeated_bowler(name) }
    player = @players.first_where(player => player.name == name and player.team == @fielding)
      else fail PlanRefusal.not_fielding(name)
    named.push(player)
  }

  named
}

fn Match.minutes_left_in_over(self, pace: Pace) -> Int {
  pace * (innings.balls_per_over - @innings.balls) / innings.balls_per_over
}

// The present over may have changed hands, or been split by a break, so it's followed here by the
// match's own rules. The search only has to deal in whole overs.
fn Match.candidate(self, player: Player, is_place_free: Bool, pace: Pace) -> Candidate {
  over = @over()
  had_part = @innings.bowled_in_this_over(player.name)
  overs = @innings.overs_by(player.name)
  if_missing = @allowance_after(player, overs, had_part, is_place_free, pace)
  if not @exclusions_of(player).is_empty() { return Candidate { if_bowling: none, if_missing } }

  var bowler = copy player
  bowler.workload.bowl(over)
  Candidate {
    if_bowling: @allowance_after(bowler, overs + Int(not had_part), true, is_place_free, pace),
    if_missing,
    takes_place: not had_part and @limits.per_bowler == overs,
  }
}

// What a player may bowl once the present over is complete, if they've had `overs` by then.
fn Match.allowance_after(
  self,
  player: Player,
  overs: Int,
  had_part: Bool,
  is_place_free: Bool,
  pace: Pace,
) -> Allowance {
  if player.is_injured or player.attendance.is_away() { return allowance.spent }

  var load = copy player.workload
  load.complete_over(@over())
  var left = if load.rule is some(rule) { rule.day - load.today.size } else { Int.max_value() }
  var needs_place = false
  if @limits.per_bowler is some(plain) and plain - overs < left {
    needs_place = is_place_free and overs <= plain
    left = max(plain - overs, 0) + Int(needs_place)
  }

  owed = max(player.attendance.owed - @minutes_left_in_over(pace), 0)
  wait = max(owed.ceil_div(pace), Int(had_part))
  Allowance {
    left,
    needs_place,
    wait,
    rule: load.rule,
    spell: load.spell.size,
    missed: load.missed,
  }
}

// Whether a copy of the match accepts every ball. Each is bowled as its over starts, when the most
// time is owed.
fn Match.accepts(self, overs: [PlannedOver], pace: Pace) -> Bool {
  var game = copy self
  {
    if game.phase is not :playing { game.record(:play) }
    for over in overs {
      if game.over().number != over.number { return false }

      minutes = game.minutes_left_in_over(pace)
      for _ in game.balls_in_over()..innings.balls_per_over {
        game.record(:ball(over.bowler, :fair))
      }

      // A slow plan may outlast the day's clock, and only the minutes that pass matter here.
      game = Match { ..game, now: 0, last_played: 0 }
      game.advance_to(minutes)
    }
  } catch _ {
    return false
  }

  true
}
