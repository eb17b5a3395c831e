// Shares out the overs that are left in an innings.

part of bowling

// The minutes that an over takes.
pub type Pace = Int where 1 <= it <= 60

pub const default_pace: Pace = 4

// These keep a search to a few seconds. Its tables and its recursion grow with the overs.
pub const default_max_steps = 20_000_000
pub const max_plan_overs = 1_000

pub data PlannedOver { number: Int, bowler: Text }

pub data Plan {
  overs_left: Int,        // This counts an unfinished one.
  covered: Int,           // The most in a row that can be covered, starting with this one.
  safe_next: List<Text>,  // Everyone who can start a run that long.
  // With a bowler kept for last, all who can start a run of every over that ends with that one.
  safe_with_last: List<Text>? = none,
  overs: List<PlannedOver>,  // This is empty if a bowler is kept for last, and there's no such run.
}

pub type PlanRefusal =
  | repeated_bowler(Text)
  | not_fielding(Text)
  | last_not_named(Text)
  | too_many_overs(limit: Int)
  | too_many_steps(limit: Int)

// As much of a plan as could be found. If there's a refusal, the plan is none, unless only the
// search for the last over was refused. It then has no `overs` and no `safe_with_last`.
pub data PlanAttempt { plan: Plan? = none, refusal: PlanRefusal? = none }

// Of the longest runs of overs that these bowlers can bowl if play resumes now, gives the one that
// takes the first of them that it can in each over. It's none if the innings has no limit, or no
// overs left. With `last`, it's chosen from the runs of all the overs that end with that bowler,
// which takes a second search of up to `max_steps`.
pub fn Match.plan(
  self,
  bowlers: [Text],
  pace: Pace = default_pace,
  max_steps: Int = default_max_steps,
  last: Str? = none,
) -> Plan? fails PlanRefusal {
  // Whatever this gives, `attempt_plan` gives with no refusal. So the claims there cover it too.
  claim if succeeds {
    @attempt_plan(bowlers, pace, max_steps, last) == PlanAttempt { plan: result }
  }

  attempt = @attempt_plan(bowlers, pace, max_steps, last)
  if attempt.refusal is some(refusal) { fail refusal }
  attempt.plan
}

// The same, but it fails only for a bad name. A search that's too long leaves what was found before
// it. This is what the command prints.
pub fn Match.attempt_plan(
  self,
  bowlers: [Text],
  pace: Pace = default_pace,
  max_steps: Int = default_max_steps,
  last: Str? = none,
) -> PlanAttempt fails PlanRefusal {
  claim succeeds
    == (@are_different_fielders(bowlers)
      and (last is not some(name) or bowlers.any(bowler => bowler == name)))

  claim if succeeds and result.refusal is none {
    (result.plan is none) == (@limits.innings is none or @is_out_of_overs())
  }

  claim if succeeds and result.plan is some(plan) {
    @accepts(plan.overs, pace)
      and @limits.innings is some(limit)
      and plan.overs_left == limit - @innings.completed.size
  }

  claim if succeeds and result.plan is some(plan) and last is none {
    plan.safe_with_last is none and plan.overs.size == plan.covered
  }

  // A plan that keeps a bowler for last ends with them, and never stops short of the innings' end.
  claim if succeeds and result.plan is some(plan) and last is some(name) {
    if plan.overs.last() is some(over) {
      over.bowler == name and over.number == @limits.innings and plan.overs.size == plan.overs_left
    }
  }

  // Nothing is guessed in place of a search that was refused.
  claim if succeeds and result.refusal is not none and result.plan is some(plan) {
    last is not none and plan.safe_with_last is none and plan.overs.is_empty()
  }

  named = @named_fielders(bowlers)
  if last is some(name) and not bowlers.has(name) { fail PlanRefusal.last_not_named(name) }

  rota = @rota(named, pace) else return PlanAttempt {}
  attempt = rota.attempt(last, max_steps)
  if attempt.plan is some(plan) and not @accepts(plan.overs, pace) {
    panic("the search keeps to the match's rules")
  }

  attempt
}

// The overs that are to be shared out, and who may have them, in order of preference.
data Rota { first_over: Int, overs_left: Int, places: Int, bowlers: List<Bowler> }
data Bowler { name: Text, candidate: Candidate }

// Keeping a bowler for last takes a second search. If only that one is refused, the first still
// says how many overs are covered and who is safe.
fn Rota.attempt(self, last: Str?, max_steps: Int) -> PlanAttempt {
  longest = @longest_plan(max_steps) catch refusal { return PlanAttempt { refusal } }
  name = last else return PlanAttempt { plan: longest }
  plan = @plan_ending_with(name, longest, max_steps) catch refusal {
    return PlanAttempt { plan: Plan { ..longest, overs: [] }, refusal }
  }

  PlanAttempt { plan }
}

fn Rota.longest_plan(self, max_steps: Int) -> Plan fails PlanRefusal {
  // One over past the limit is enough to tell whether a run is too long.
  overs = min(@overs_left, max_plan_overs + 1)
  run = @longest_run(overs, max_steps)
  covered = run.order.size
  if covered > max_plan_overs { fail PlanRefusal.too_many_overs(max_plan_overs) }

  Plan { overs_left: @overs_left, covered, safe_next: @names(run.safe), overs: @overs(run.order) }
}

// If even the `longest` plan stops short of the last over, there's no need to search.
fn Rota.plan_ending_with(self, last: Str, longest: Plan, max_steps: Int) -> Plan fails PlanRefusal {
  if longest.covered < @overs_left { return Plan { ..longest, safe_with_last: [], overs: [] } }

  index = @bowlers.find_where(bowler => bowler.name == last) else panic("the name was checked")
  run = @longest_run(@overs_left, max_steps, last: u32(index))
  Plan { ..longest, safe_with_last: @names(run.safe), overs: @overs(run.order) }
}

fn Rota.longest_run(self, overs: Int, max_steps: Int, last: u32? = none) -> Run fails PlanRefusal {
  candidates = @bowlers.map(bowler => bowler.candidate)
  search.longest_run(candidates, @places, u16(overs), max_steps, last) catch _ {
    fail PlanRefusal.too_many_steps(max_steps)
  }
}

// The search knows each bowler by their index.
fn Rota.names(self, indexes: [Int]) -> List<Text> { indexes.map(index => @bowlers[index].name) }

fn Rota.overs(self, order: [Int]) -> List<PlannedOver> {
  List.filled_by(order.size, at => PlannedOver {
    number: @first_over + at,
    bowler: @bowlers[order[at]].name,
  })
}

// It's none if the innings has no limit, or no overs left.
fn Match.rota(self, named: [Player], pace: Pace) -> Rota? {
  limit = try @limits.innings
  overs_left = limit - @innings.completed.size
  if overs_left <= 0 { return none }

  places_left = @extra_overs_left()
  var bowlers = named.map(player => Bowler {
    name: player.name,
    candidate: @candidate(player, places_left, pace),
  })

  // A bowler who has to finish the present over does so even if they aren't named, and has no
  // other.
  if @over_holder() is some(holder) and not named.any(player => player.name == holder) {
    candidate = Candidate { if_bowling: allowance.spent, if_missing: allowance.spent }
    bowlers.push(Bowler { name: holder, candidate })
  }

  Rota { first_over: @over().number, overs_left, places: places_left else 0, bowlers }
}

fn Match.named_fielders(self, names: [Text]) -> List<Player> {
  var named = List<Player>()
  for at, name in names {
    if names[..at].has(name) { fail PlanRefusal.repeated_bowler(name) }
    player = @players.first_where(player => player.name == name and player.team == @fielding)
      else fail PlanRefusal.not_fielding(name)
    named.push(player)
  }

  named
}

fn Match.minutes_left_in_over(self, pace: Pace) -> Int {
  pace * (innings.balls_per_over - @innings.balls) / innings.balls_per_over
}

// The present over may have changed hands, or been split by a break, so it's followed here by the
// match's own rules. The search only has to deal in whole overs.
fn Match.candidate(self, player: Player, places_left: Int?, pace: Pace) -> Candidate {
  had_part = @innings.bowled_in_this_over(player.name)
  quota = @quota_of(player.name)
  if_missing = @allowance_after(player, quota, had_part, places_left, pace)
  if not @exclusions_of(player).is_empty() { return Candidate { if_bowling: none, if_missing } }

  var bowler = copy player
  bowler.workload.bowl(@over())
  later_quota = if had_part { quota } else { quota.map(before => before.after_another_over()) }
  Candidate {
    if_bowling: @allowance_after(bowler, later_quota, true, places_left, pace),
    if_missing,
    takes_place: not had_part and quota is some(before) and before.needs_place_for(1),
  }
}

// What a player may bowl once the present over is complete, if this is their quota by then.
fn Match.allowance_after(
  self,
  player: Player,
  quota: Quota?,
  had_part: Bool,
  places_left: Int?,
  pace: Pace,
) -> Allowance {
  if player.is_injured or player.attendance.is_away() { return allowance.spent }

  var load = copy player.workload
  load.complete_over(@over())
  var left = if load.rule is some(rule) { rule.day - load.today.size } else { Int.max_value() }
  var needs_place = false
  if quota is some(limited) {
    left = Int(min(i128(left), limited.overs_left(places_left)))
    needs_place = limited.needs_place_for(left)
  }

  owed = max(player.attendance.owed - @minutes_left_in_over(pace), 0)
  wait = max(owed.ceil_div(pace), Int(had_part))
  Allowance {
    left,
    needs_place,
    wait,
    rule: load.rule,
    spell: load.spell.size,
    missed: load.missed,
  }
}

// Whether a copy of the match accepts every ball. Each is bowled as its over starts, when the most
// time is owed.
fn Match.accepts(self, overs: [PlannedOver], pace: Pace) -> Bool {
  var game = copy self
  {
    if game.phase is not :playing { game.record(:play) }
    for over in overs {
      if game.over().number != over.number { return false }

      minutes = game.minutes_left_in_over(pace)
      for _ in game.balls_in_over()..innings.balls_per_over {
        game.record(:ball(over.bowler, :fair))
      }

      // A slow plan may outlast the day's clock, and only the minutes that pass matter here.
      game = Match { ..game, now: 0, last_played: 0 }
      game.advance_to(minutes)
    }
  } catch _ {
    return false
  }

  true
}
