// Compares a Match with a slow model, on random matches. The model keeps a record of every ball and
// every minute, and works out each answer from those alone.
import random
import ./bowling {
  AgeRule, Competition, Event, Exclusion, Limits, Match, Member, OverId, Phase, Plan, PlannedOver,
  Rest, Spell, Team, TimeOwed,
}

const hawks: List<Text> = ["Ann", "Bea", "Cat", "Dee"]
const owls: List<Text> = ["Xia", "Yan", "Zoe"]
const young: List<Text> = ["Ann", "Bea", "Xia"]

// Each team also has this many adults who are only used to bowl the overs that a forecast waits
// for.
const spares = 12

type Few = Int where 1 <= it <= 3
type Some = Int where 1 <= it <= 12

data Setup {
  innings: Some?,
  per_bowler: Few?,
  spell: Few,
  day: Some,
  rest: Few?,
  long_break: Some?,
  grace: Few?,
  cap: Some?,
  counts: (Bool, Bool, Bool),
  is_scrappy: Bool = false,  // Overs often change hands, as their bowlers leave and come back.
  places: Few? = none,       // The limits are often revised to give this many.
}

fn Setup.competition(self) -> Competition {
  (batting_counts, stoppages_count, intervals_count) = @counts
  Competition {
    overs: Limits { innings: @innings, per_bowler: @per_bowler },
    time_owed: TimeOwed {
      grace: @grace else 0,
      cap: @cap,
      batting_counts,
      stoppages_count,
      intervals_count,
    },
    age_rules: [AgeRule { max_age: 15, spell: @spell, day: @day, rest: u8(@rest else 0) }],
    long_break: @long_break,
  }
}

fn team(name: Str, players: [Text]) -> Team {
  members = players.map(each => Member { name: each, age: if young.has(each) { 15 } else { 16 } })
  Team { name, members: members + List.filled_by(spares, i => Member { name: "{name} {i}" }) }
}

data Ball { bowler: Text, innings: Int, over: Int, day: Int, long_breaks: Int, ends_over: Bool }

// One minute of the match, or the moment when a player came back.
type Tick =
  | minute(phase: Phase, fielding: Text, away: List<Text>)
  | back(name: Text, is_excused: Bool)

data Model {
  setup: Setup,
  limits: Limits,
  balls: List<Ball> = [],
  ticks: List<Tick> = [],
  fair_balls: Int = 0,  // In this innings.
  innings: Int = 1,
  day: Int = 1,
  fielding: Text = "Hawks",
  phase: Phase = :before_play,
  break_minutes: Int = 0,
  long_breaks: Int = 0,  // Nights count too.
  away: Map<Text, Bool> = Map(),
  injured: List<Text> = [],
}

fn team_of(name: Str) -> Text {
  if hawks.has(name) { "Hawks" } else { "Owls" }
}

fn Model.over(self) -> Int { @fair_balls / 6 + 1 }

fn Model.is_complete(self) -> Bool { @limits.innings is some(limit) and @fair_balls >= 6 * limit }

fn Model.owed(self, name: Str) -> Int {
  rules = @setup.competition().time_owed
  var owed = 0, missed = 0
  for tick in @ticks {
    match tick {
      :minute(phase, fielding, away) => {
        is_fielding = phase is :playing and fielding == team_of(name)
        counts = is_fielding
          or (phase is :playing and rules.batting_counts)
          or (phase is :stoppage and rules.stoppages_count)
          or (phase is :interval and rules.intervals_count)
        if away.has(name) and is_fielding { missed += 1 }
        if not away.has(name) and counts and owed > 0 { owed -= 1 }
      }
      :back(who, is_excused) => if who == name {
        if not is_excused and missed > rules.grace { owed += missed }
        if rules.cap is some(cap) and owed > cap { owed = cap }
        missed = 0
      }
    }
  }

  owed
}

// The different overs among these balls, apart from the current one.
fn Model.other_overs(self, balls: [Ball]) -> Int {
  Set.of(balls.map(ball => (ball.innings, ball.over))).count(over => over != (@innings, @over()))
}

// The overs that have been completed without this ball's bowler, from it up to the ball at `end`.
fn Model.overs_missed(self, at: Int, end: Int) -> Int {
  own = @balls[at]
  @balls[at..end].count(
    ball => ball.ends_over and (ball.innings, ball.over) != (own.innings, own.over)
  )
}

fn Model.is_resting(self, name: Str) -> Bool {
  // Walk back through the bowler's balls, as far as a long break or a gap of three overs.
  var spell = List<Ball>(), later = @balls.size, missed = 0
  for at, ball in reverse @balls {
    if ball.long_breaks != @long_breaks { break }
    if ball.bowler != name { continue }
    gap = @overs_missed(at, later)
    if spell.is_empty() { missed = gap } else if gap >= 3 { break }
    spell.push(ball)
    later = at
  }

  overs = @other_overs(spell)
  if missed < 3 { overs >= @setup.spell } else { missed < overs * (@setup.rest else 0) }
}

// The overs of this innings that the bowler has had any part in.
fn Model.overs_by(self, name: Str) -> Int {
  own = @balls.filter(ball => ball.bowler == name and ball.innings == @innings)
  Set.of(own.map(ball => ball.over)).size
}

fn Model.holders(self) -> List<Text> {
  plain = @limits.per_bowler else return []
  (hawks + owls).filter(name => @limits.places > 0 and @overs_by(name) > plain)
}

fn Model.limit_of(self, name: Str) -> Int? {
  plain = try @limits.per_bowler
  holders = @holders()
  if holders.has(name) or holders.size < @limits.places { plain + 1 } else { plain }
}

fn Model.is_able(self, name: Str) -> Bool {
  own = @balls.filter(ball => ball.bowler == name)
  this_innings = own.filter(ball => ball.innings == @innings)
  if team_of(name) != @fielding or @is_complete() { return false }
  if @away.has(name) or @injured.has(name) or @owed(name) > 0 { return false }
  if this_innings.any(ball => ball.over == @over() - 1) { return false }
  if this_innings.any(ball => ball.over == @over()) { return true }
  if @limit_of(name) is some(limit) and @other_overs(this_innings) >= limit { return false }

  not young.has(name)
    or (@other_overs(own.filter(ball => ball.day == @day)) < @setup.day and not @is_resting(name))
}

// The bowler who has to finish this over.
fn Model.holder(self) -> Text? {
  last = try @balls.last()
  is_taken = (last.innings, last.over) == (@innings, @over()) and @is_able(last.bowler)
  if is_taken { last.bowler } else { none }
}

fn Model.may_bowl(self, name: Str) -> Bool { @is_able(name) and (@holder() else name) == name }

// The bowler's balls, split wherever there was a long break or a gap of three overs.
fn Model.spells(self, name: Str) -> List<Spell> {
  var spells = List<Spell>(), previous: Int? = none
  for at, ball in @balls {
    if ball.bowler != name { continue }

    is_joined = previous is some(earlier)
      and @balls[earlier].long_breaks == ball.long_breaks
      and @overs_missed(earlier, at) < 3
    if not is_joined { spells.push(Spell { overs: [] }) }
    spells[spells.size - 1].overs.push_unique(OverId { innings: ball.innings, number: ball.over })
    previous = at
  }

  spells
}

fn Model.rest(self, name: Str) -> Rest {
  latest = @balls.find_last_where(ball => ball.bowler == name) else panic("they have bowled")
  spell_overs = @spells(name).last()?.overs.size else panic("they have bowled")
  due = max(3, spell_overs * (@setup.rest else 0))
  Rest { spell_overs, overs_left: due - @overs_missed(latest, @balls.size) }
}

fn Model.owed_if_back(self, name: Str) -> Int {
  var later = copy self
  if @away.has(name) { later.record(:on(name)) }
  later.owed(name)
}

// In the order in which a scorer is told them.
fn Model.reasons(self, name: Str) -> List<Exclusion> {
  own = @balls.filter(ball => ball.bowler == name)
  this_innings = own.filter(ball => ball.innings == @innings)
  is_fielding = team_of(name) == @fielding
  var reasons = List<Exclusion>()
  if not is_fielding { reasons.push(:batting) }
  if is_fielding and @is_complete() { reasons.push(:innings_complete) }
  if is_fielding and not @is_complete() {
    if this_innings.any(ball => ball.over == @over() - 1) { reasons.push(:bowled_last_over) }
    if @limit_of(name) is some(limit)
        and @other_overs(this_innings) >= limit
        and not @has_part_in_over(name) {
      reasons.push(:innings_limit(limit))
    }
  }

  if young.has(name) {
    today = own.filter(ball => ball.day == @day)
    if @other_overs(today) >= @setup.day { reasons.push(:daily_limit(@setup.day)) }
    if @is_resting(name) { reasons.push(:resting(@rest(name))) }
  }

  if @injured.has(name) { reasons.push(:injured) }
  if @away.has(name) {
    reasons.push(:off_field(@owed_if_back(name)))
  } else if @owed(name) > 0 {
    reasons.push(:owes_time(@owed(name)))
  }

  if is_fielding and @holder() is some(bowler) and bowler != name {
    reasons.push(:over_in_progress(bowler))
  }

  reasons
}

fn Model.pass_minute(edit self) {
  @ticks.push(:minute(@phase, @fielding, @away.keys()))
  if @phase is :playing { return }
  @break_minutes += 1
  if @break_minutes == @setup.long_break { @long_breaks += 1 }
}

// Follows an event that the match accepted.
fn Model.record(edit self, event: Event) {
  match event {
    :ball(bowler, delivery) => {
      over = @over()
      if delivery is :fair { @fair_balls += 1 }
      ends_over = @over() != over
      @balls.push(Ball {
        bowler,
        innings: @innings,
        over,
        day: @day,
        long_breaks: @long_breaks,
        ends_over,
      })
    }
    :injured(name) => @injured.push(name)
    :fit(name) => @injured.retain(each => each != name)
    :off(name, is_excused) => @away[name] = is_excused
    :on(name) => @ticks.push(:back(name, @away.swap_remove(name) else panic("they were away")))
    :play => {
      @phase = :playing
      @break_minutes = 0
    }
    :interval => @phase = :interval
    :stoppage => @phase = :stoppage
    :stumps => {
      @phase = :before_play
      @day += 1
      @long_breaks += 1
    }
    :new_limits(limits) => @limits = limits
    :new_innings(fielding) => {
      @innings += 1
      @fair_balls = 0
      @fielding = fielding
    }
  }

  if @phase is :playing and (event is :new_innings(_) or @is_complete()) { @phase = :interval }
}

// Most events are ones that keep the match going, so that it gets far enough to reach its limits.
fn random_events(edit rng: random.Rng, model: Model) -> List<Event> {
  everyone = hawks + owls
  anyone = everyone[rng.below(everyone.size)]
  able = everyone.filter(name => model.may_bowl(name))
  bowler = if able.is_empty() { anyone } else { able[rng.below(able.size)] }
  next_team = if rng.below(2) == 0 { "Hawks" } else { "Owls" }
  if model.setup.is_scrappy and rng.below(2) == 0 {
    leaving: Event = if rng.below(2) == 0 { :injured(bowler) } else { :off(bowler, false) }
    return match rng.below(3) {
      0 => [:play, :ball(bowler, :fair), leaving]
      1 => [:play, :ball(bowler, :fair)]
      else =>
        model.away.keys().map(name => Event.on(name)) + model.injured.map(name => Event.fit(name))
    }
  }

  if model.setup.places is some(places) and rng.below(8) == 0 {
    return [:new_limits(Limits { ..model.limits, per_bowler: 1 + rng.below(2), places })]
  }

  match rng.below(40) {
    0..=1 => [:off(bowler, rng.below(4) == 0)]
    2 => [:injured(bowler)]
    3..=7 => model.away.keys().map(name => Event.on(name))
    8..=11 => model.injured.map(name => Event.fit(name))
    12 => [:interval]
    13 => [:stoppage]
    14 => [if rng.below(3) == 0 { :stumps } else { :off(anyone, false) }]
    15 => [:new_innings(next_team)]
    16 => [
      :new_limits(Limits { innings: model.over() + rng.below(9), per_bowler: 1 + rng.below(4) }),
    ]
    17 => [:ball(anyone, :no_ball)]
    18..=19 => [:ball(bowler, :wide)]
    20..=24 => [:play] + List.filled(1 + rng.below(5), Event.ball(bowler, :fair))
    _ if model.is_complete() => [:new_innings(next_team)]
    else => [:play] + List.filled(6 - model.fair_balls % 6, Event.ball(bowler, :fair))
  }
}

// Plays a random match in both, and calls `check` after each step.
fn play<E>(setup: Setup, seed: u64, check: fn(Match, Model) fails E) {
  var rng = random.new(seed)
  var game = Match.new(setup.competition(), team("Hawks", hawks), team("Owls", owls))
  var model = Model { setup, limits: setup.competition().overs }
  for _ in 0..60 {
    minutes = rng.below(4)
    game.advance_to(game.now + minutes)
    for _ in 0..minutes { model.pass_minute() }
    for event in random_events(edit rng, model) {
      if event is :ball(name, _) and model.phase is :playing and not model.may_bowl(name) {
        expect refusal_of(game, event) == :may_not_bowl(name, model.reasons(name))
      }

      is_accepted = accepts(edit game, event)
      if event is :ball(name, _) {
        expect is_accepted == (model.phase is :playing and model.may_bowl(name))
      }

      if is_accepted { model.record(event) }
    }

    check(game, model)
  }
}

fn refusal_of(take game: Match, event: Event) -> bowling.Refusal? {
  var trial = game
  trial.record(event) catch refusal { return refusal }
  none
}

fn accepts(edit game: Match, event: Event) -> Bool {
  game.record(event) catch _ { return false }
  true
}

test "the eligible players and the time owed are the model's" (setup: Setup, seed: u64) {
  play(setup, seed, (game, model) => {
    eligible = game.eligible()
    for name in hawks + owls {
      expect eligible.has(name) == model.may_bowl(name)
      if not model.away.has(name) { expect game.earliest_return(name).owed == model.owed(name) }
    }
  })
}

test "the reasons, the spells and the state of play are the model's" (setup: Setup, seed: u64) {
  play(setup, seed, (game, model) => {
    expect (game.day, game.phase, game.fielding) == (model.day, model.phase, model.fielding)
    expect game.over() == OverId { innings: model.innings, number: model.over() }
    expect game.balls_in_over() == model.fair_balls % 6
    places = model.limits.places
    expect game.extra_overs_left()
      == if places == 0 { none } else { max(places - model.holders().size, 0) }
    expect game.eligible().filter(name => (hawks + owls).has(name))
      == (hawks + owls).filter(name => model.may_bowl(name))
    for name in hawks + owls {
      expect game.exclusions(name) == model.reasons(name)
      expect game.spells(name) == model.spells(name)
    }
  })
}

test "the figures are the model's" (setup: Setup, seed: u64) {
  play(setup, seed, (game, model) => {
    fielders = if model.fielding == "Hawks" { hawks } else { owls }
    expect game.fielders() == team(model.fielding, fielders).members.map(member => member.name)
    for name in fielders {
      figures = game.figures(name)
      expect figures.innings == model.overs_by(name)
      expect figures.innings_limit == model.limit_of(name).map(limit => i128(limit))
      expect (figures.rule is not none) == young.has(name)

      today = model.balls.filter(ball => ball.bowler == name and ball.day == model.day)
      expect figures.day == Set.of(today.map(ball => (ball.innings, ball.over))).size
      if young.has(name) {
        is_in_spell =
          today.last()?.long_breaks == model.long_breaks and model.rest(name).overs_left > 0
        expect figures.spell == if is_in_spell { model.rest(name).spell_overs } else { 0 }
      }
    }
  })
}

// A comparison says nothing about a reason that the random matches never reach.
test "the random matches reach every reason" {
  setup = Setup {
    innings: 8,
    per_bowler: 3,
    spell: 2,
    day: 3,
    rest: 2,
    long_break: 4,
    grace: 1,
    cap: 12,
    counts: (false, false, false),
  }

  var seen = Set<Exclusion>()
  for seed in 0..20 {
    play(setup, u64(seed), (game, _) => {
      for name in hawks + owls { seen.extend(game.exclusions(name)) }
    })
  }

  expected: List<Exclusion> = [
    :batting,
    :innings_complete,
    :injured,
    :off_field(5),
    :owes_time(5),
    :bowled_last_over,
    :innings_limit(3),
    :daily_limit(3),
    :resting(Rest { spell_overs: 2, overs_left: 1 }),
    :over_in_progress("Ann"),
  ]

  for reason in expected { expect seen.has(reason) }
}

// Has the current bowler or a spare one finish the over. Returns false if the innings has ended.
fn finish_over(edit game: Match) -> Bool {
  over = game.over()
  bowler = game.eligible().last() else return false
  while game.over() == over { game.record(:ball(bowler, :fair)) }
  true
}

// Whether the player may bowl in this over, once they're back and fit and have served their time.
fn may_bowl_when_ready(game: Match, name: Str, earliest: bowling.Return) -> Bool {
  // The innings has run out, and the interval may not work off any time.
  if game.phase is not :playing { return game.exclusions(name).is_empty() }

  var ready = copy game
  if earliest.when_back { ready.record(:on(name)) }
  if earliest.when_fit { ready.record(:fit(name)) }
  if earliest.owed > 0 and not earliest.next_innings and not earliest.next_day {
    time = earliest.time else (game.now + earliest.owed)
    ready.advance_to(time - 1)
    expect ready.exclusions(name).has(:owes_time(1))
  }

  ready.advance_to(game.now + earliest.owed)
  ready.exclusions(name).is_empty()
}

fn has_lost_place(game: Match, earliest: bowling.Return) -> Bool {
  earliest.needs_place and game.extra_overs_left() == 0
}

// A player who is waiting may become ready in any over, so their return has to be right about each.
fn check_return(start: Match, name: Str) {
  earliest = start.earliest_return(name)
  expect (earliest == bowling.Return {}) == start.exclusions(name).is_empty()

  expect not has_lost_place(start, earliest)

  var game = copy start
  if game.phase is not :playing { _ = accepts(edit game, :play) }
  first = earliest.over else start.over().number
  is_waiting = earliest.owed > 0 or earliest.when_back or earliest.when_fit
  for _ in 0..spares - 1 {
    number = game.over().number
    is_excepted = earliest.except is some(range) and range.first <= number <= range.last
    may_bowl = may_bowl_when_ready(game, name, earliest)
    if earliest.may_finish_over and number == start.over().number {
      expect may_bowl
    } else if earliest.next_innings or earliest.next_day or number < first or is_excepted {
      expect not may_bowl
    } else if has_lost_place(game, earliest) {
      expect not may_bowl
    } else if number == first {
      expect may_bowl
      if not is_waiting { return }
    } else {
      expect may_bowl or game.exclusions(name).has(:innings_complete)
    }

    if not finish_over(edit game) { return }
  }
}

// A return that's put off names just what it waits for: a new innings, a new day, or both.
fn check_put_off(start: Match, name: Str) {
  earliest = start.earliest_return(name)
  if not earliest.next_innings and not earliest.next_day { return }
  expect earliest.over is none and earliest.time is none and earliest.except is none

  var next_innings = copy start
  next_innings.record(:new_innings(team_of(name)))
  expect earliest.next_day == next_innings.exclusions(name).any(reason => reason is :daily_limit(_))

  // Play on, tomorrow if it comes to that, until nothing that more overs would cure is left.
  var game = copy start
  if earliest.next_day { game.record(:stumps) }
  if game.phase is not :playing { _ = accepts(edit game, :play) }
  if earliest.may_finish_over { _ = finish_over(edit game) }
  game.advance_to(game.now + earliest.owed)
  while game.exclusions(name)
      .any(reason => reason is :bowled_last_over | :resting(_) | :over_in_progress(_)) {
    if not finish_over(edit game) { break }
  }

  expect (earliest.next_innings or has_lost_place(game, earliest)) == game.exclusions(name)
    .any(reason => reason is :batting | :innings_complete | :innings_limit(_))
}

// A return for today gives a time of day just when a minute on the field would work one off.
fn check_time(game: Match, model: Model, name: Str) {
  earliest = game.earliest_return(name)
  if earliest.next_innings or earliest.next_day { return }

  var later = copy model
  if later.away.has(name) { later.record(:on(name)) }
  owed = later.owed(name)
  later.pass_minute()
  expect earliest.owed == owed
  expect earliest.time == if later.owed(name) < owed { game.now + owed } else { none }
}

fn Model.has_part_in_over(self, name: Str) -> Bool {
  @balls.any(ball => (ball.bowler, ball.innings, ball.over) == (name, @innings, @over()))
}

test "playing on reaches each earliest return, and none sooner" (setup: Setup, seed: u64) {
  play(setup, seed, (game, model) => {
    for name in if model.fielding == "Hawks" { hawks } else { owls } { check_return(game, name) }
  })
}

test "a return is put off only for the innings or the day that it needs" (setup: Setup, seed: u64) {
  play(setup, seed, (game, _) => {
    for name in hawks + owls { check_put_off(game, name) }
  })
}

test "a time of day is given only while time is being worked off" (setup: Setup, seed: u64) {
  play(setup, seed, (game, model) => {
    for name in hawks + owls { check_time(game, model, name) }
  })
}

// Bowls the rest of the over, with its balls spread over its minutes. Returns none if the first is
// refused, and no later one may be.
fn after_over(start: Match, name: Str, pace: Int) -> Match? {
  if not start.exclusions(name).is_empty() { return none }

  var game = copy start
  for ball in 1..=6 - start.balls_in_over() {
    game.record(:ball(name, :fair))
    game.advance_to(start.now + pace * ball / 6)
  }

  game
}

// Tries every order of the bowlers on the match itself.
fn slow_plan(game: Match, next: [Text], bowlers: [Text], pace: Int, overs_left: Int) -> Plan {
  var best = Plan { overs_left, covered: 0, safe_next: [], overs: [] }
  for bowler in next {
    later = after_over(game, bowler, pace) else continue
    overs = [PlannedOver { number: game.over().number, bowler }]
      + slow_plan(later, bowlers, bowlers, pace, overs_left - 1).overs
    if overs.size > best.overs.size {
      best = Plan { overs_left, covered: overs.size, safe_next: [], overs }
    }

    if overs.size == best.overs.size { best.safe_next.push(bowler) }
  }

  best
}

// Every order in which the match accepts all the overs that are left, by the bowlers' preference.
fn whole_runs(game: Match, next: [Text], bowlers: [Text], pace: Int) -> List<List<PlannedOver>> {
  if game.phase is not :playing { return [[]] }

  var runs = List<List<PlannedOver>>()
  for bowler in next {
    later = after_over(game, bowler, pace) else continue
    for rest in whole_runs(later, bowlers, bowlers, pace) {
      runs.push([PlannedOver { number: game.over().number, bowler }] + rest)
    }
  }

  runs
}

// The innings is first cut to a few more overs, so that every order can be tried.
fn check_plan(edit rng: random.Rng, start: Match, model: Model) {
  overs_left = 1 + rng.below(7)
  var game = copy start
  game.record(:new_limits(Limits { ..model.limits, innings: model.over() - 1 + overs_left }))

  var bowlers = if model.fielding == "Hawks" { hawks } else { owls }
  rng.shuffle(edit bowlers)
  bowlers.truncate(2 + rng.below(3))
  pace = 1 + rng.below(7)
  plan = game.plan(bowlers, pace)
  plans_with_last = bowlers.map(last => game.plan(bowlers, pace, last: last))

  if game.phase is not :playing { game.record(:play) }
  next = if model.holder() is some(holder) { [holder] } else { bowlers }
  best = slow_plan(game, next, bowlers, pace, overs_left)
  expect plan == best

  whole = whole_runs(game, next, bowlers, pace)
  for at, last in bowlers {
    runs = whole.filter(run => run[overs_left - 1].bowler == last)
    safe_with_last = next.filter(name => runs.any(run => run[0].bowler == name))
    expect plans_with_last[at] == Plan { ..best, safe_with_last, overs: runs.first() else [] }
  }
}

test "a plan is the best of every order that the match accepts" (setup: Setup, seed: u64) {
  var rng = random.new(seed)
  play(setup, seed, (game, model) => {
    if rng.below(3) == 0 { check_plan(edit rng, game, model) }
  })
}
