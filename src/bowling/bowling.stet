// Follows a cricket match event by event, and says who may bowl the next ball.

pub module

part forecast, plan, proved, proved_forecast, proved_places, rules, wording

import ./allowance { Allowance }
import ./attendance { Absence, Activity }
import ./competition
import ./innings { Innings }
import ./player { Player }
import ./quota { Quota }
import ./search { Candidate, Run }
import ./workload

pub type Minutes = competition.Minutes
pub type OverLimit = competition.OverLimit
pub type Places = competition.Places
pub type Competition = competition.Competition
pub type Limits = competition.Limits
pub type TimeOwed = competition.TimeOwed
pub type AgeRule = competition.AgeRule
pub type BreakLength = competition.BreakLength
pub type Delivery = innings.Delivery
pub type OverId = innings.OverId
pub type Member = player.Member
pub type Team = player.Team
pub type Spell = workload.Spell
pub type Rest = workload.Rest

// Minutes since midnight on the day of play. A day's play may run on past the next midnight.
pub type Time = Int where 0 <= it < 48 * 60

pub type Phase = before_play | playing | interval | stoppage

pub type Event =
  | ball(bowler: Text, delivery: Delivery)
  | injured(player: Text)  // They can't bowl until they're fit, wherever they are.
  | fit(player: Text)
  | off(player: Text, is_excused: Bool)
  | on(player: Text)             // They're back on the field or, if nobody is on it, ready to be.
  | play                         // Play starts or resumes.
  | interval                     // A scheduled break, such as tea or drinks.
  | stoppage                     // An unscheduled one, such as for rain.
  | stumps                       // The day ends, and the clock starts again on the next.
  | new_limits(Limits)           // As when rain shortens the match. They last until the next.
  | new_innings(fielding: Text)  // The old one ends, and there's a break until `play`.

// One reason why a player may not bowl the next ball.
pub type Exclusion =
  | batting
  | innings_complete
  | injured
  | off_field(owed_if_back: Int)
  | owes_time(minutes: Int)
  | bowled_last_over
  | innings_limit(overs: Int)
  | daily_limit(overs: Int)
  | resting(Rest)
  | over_in_progress(bowler: Text)

pub type Refusal =
  | repeated_name(Text)
  | repeated_age(Int)
  | unknown_player(Text)
  | unknown_team(Text)
  | already_injured(Text)
  | not_injured(Text)
  | already_off(Text)
  | already_on(Text)
  | time_goes_back(from: Time, to: Time)
  | not_playing
  | already_playing
  | no_overs_left
  | overs_already_begun(Int)
  | may_not_bowl(player: Text, reasons: List<Exclusion>)

// The overs that a player has bowled, and their limits. Any part of an over counts as a whole one.
pub data Figures {
  innings: Int,
  innings_limit: i128?,  // With an extra over, the largest limit doesn't fit in an Int.
  day: Int,
  spell: Int,  // This is 0 once the spell's rest is over.
  rule: AgeRule?,
}

pub type Match {
  competition: Competition,
  teams: [Text; 2],
  players: List<Player>,
  innings: Innings,
  limits: Limits,  // The competition's, until they're revised.
  pub readonly fielding: Text,
  pub readonly day: Int = 1,
  pub readonly now: Time = 0,
  pub readonly phase: Phase = :before_play,
  last_played: Time = 0,  // When the present break began. During play, it's now.
}
  claim every i in 0..@players.size {
    every j in 0..i { @players[i].name != @players[j].name }
  }
  claim every player in @players { is_within_cap(player, @competition.time_owed) }
  claim every player in @players { is_up_to_date(player.workload, @innings) }
  claim @last_played <= @now
  claim if @phase is :playing { @last_played == @now }
  // This covers a method that's added later too.
  claim every pub method { keeps_past(old self, self) }

// Events refer to teams and players by name, so no two teams or players may share one.
pub fn Match.new(competition: Competition, fielding: Team, batting: Team) -> Match fails Refusal {
  spec members = fielding.members + batting.members

  claim if fails {
    fielding.name == batting.name
      or competition.repeated_age() is not none
      or any i in 0..members.size {
        any j in 0..i { members[i].name == members[j].name }
      }
  }

  claim if succeeds {
    result.competition == competition
      and result.teams == [fielding.name, batting.name]
      and (result.fielding, result.limits) == (fielding.name, competition.overs)
      and (result.day, result.now, result.innings.number) == (1, 0, 1)
      and result.phase is :before_play
      and is_unstarted(result.innings)
  }

  claim if succeeds { result.players.size == members.size }
  claim if succeeds {
    every i, member in members {
      team = if i < fielding.members.size { fielding.name } else { batting.name }
      is_entered_as(result.players[i], member, team, competition)
    }
  }

  if fielding.name == batting.name { fail Refusal.repeated_name(batting.name) }
  if competition.repeated_age() is some(age) { fail Refusal.repeated_age(age) }

  players = fielding.members.map(member => Player.new(member, fielding.name, competition))
    + batting.members.map(member => Player.new(member, batting.name, competition))
  var names = Set<Text>()
  for at, player in players {
    invariant every name: Text {
      names.has(name) == any i in 0..at { players[i].name == name }
    }

    invariant every i in 0..at {
      every j in 0..i { players[i].name != players[j].name }
    }

    prove every i in 0..players.size { players[i].name == members[i].name }
    if names.has(player.name) { fail Refusal.repeated_name(player.name) }
    names.add(player.name)
  }

  Match {
    competition,
    teams: [fielding.name, batting.name],
    players,
    innings: Innings.new(1),
    limits: competition.overs,
    fielding: fielding.name,
  }
}

// Lets time pass with nothing else happening.
pub fn Match.advance_to(edit self, time: Time) fails Refusal {
  claim fails == (time < old @now)
  claim if fails { identical(self, old self) }
  claim if succeeds { @now == time }
  claim @phase is :playing or @last_played == old @last_played
  claim identical(self, Match {
    ..old self,
    players: @players,
    now: @now,
    last_played: @last_played,
  })

  claim @players.size == old @players.size
  claim if succeeds {
    every i, before in old @players { (old self).is_fair_wait(time, before, @players[i]) }
  }

  if time < @now { fail Refusal.time_goes_back(@now, time) }

  minutes = time - @now
  if @phase is :playing { @last_played = time }
  is_long_break = @competition.long_break is some(length) and time - @last_played >= length
  for edit player in @players {
    activity = activity_in(@phase, player.team == @fielding)
    player.attendance.pass_time(minutes, activity, @competition.time_owed)
    if is_long_break { player.workload.refresh() }
  }

  @now = time
}

table activity_in(phase: Phase, is_fielding: Bool) -> Activity {
  :playing     | true  => :fielding
  :playing     | false => :batting
  :interval    | _     => :interval
  :stoppage    | _     => :stoppage
  :before_play | _     => :before_play
}

// Records an event at the time on the match's clock. One that's refused changes nothing.
pub fn Match.record(edit self, event: Event) fails Refusal {
  claim if fails { identical(self, old self) }
  claim if event is :ball(name, _) {
    succeeds == (old @phase is :playing and (old self).eligible().has(name))
  }

  claim event is :ball(_, _) or succeeds == (old self).makes_sense(event)
  claim if succeeds and event is :ball(name, _) {
    every player in old @players { player.name != name or (old self).is_free_to_bowl(player) }
  }

  claim @competition == old @competition and @teams == old @teams
  claim if succeeds { follows_overs(event, old @innings, @innings) }
  claim if succeeds { follows_terms(event, old self, self) }
  claim if succeeds {
    follows_clock(event, old self, self) and follows_phase(event, old self, self)
  }

  claim @players.size == old @players.size
  claim every i, before in old @players { is_same_player(before, @players[i]) }
  claim if succeeds {
    every i, before in old @players { follows_workload(event, old @innings, before, @players[i]) }
  }

  claim if succeeds {
    every i, before in old @players { follows_fitness(event, before, @players[i]) }
  }

  claim if succeeds {
    every i, before in old @players {
      follows_absence(event, @competition.time_owed, before, @players[i])
    }
  }

  // Whatever an absence costs, no event lets a player off any time that they owe.
  claim every i, before in old @players { @players[i].attendance.owed >= before.attendance.owed }

  match event {
    :ball(bowler, delivery) => @bowl(@find(bowler), delivery)
    :injured(name) => {
      edit player = @players[@find(name)]
      if player.is_injured { fail Refusal.already_injured(name) }
      player.is_injured = true
    }
    :fit(name) => {
      edit player = @players[@find(name)]
      if not player.is_injured { fail Refusal.not_injured(name) }
      player.is_injured = false
    }
    :off(name, is_excused) => {
      edit player = @players[@find(name)]
      if player.attendance.is_away() { fail Refusal.already_off(name) }
      player.attendance.leave(is_excused)
    }
    :on(name) => {
      edit player = @players[@find(name)]
      if not player.attendance.is_away() { fail Refusal.already_on(name) }
      player.attendance.come_back(@competition.time_owed)
    }
    :play => @start_play()
    :interval => @phase = :interval
    :stoppage => @phase = :stoppage
    :stumps => @end_day()
    :new_limits(limits) => @revise(limits)
    :new_innings(fielding) => @start_innings(fielding)
  }
}

// The over that the next ball belongs to.
pub fn Match.over(self) -> OverId { @innings.over() }

// The fair balls that have been bowled in that over.
pub fn Match.balls_in_over(self) -> Int { @innings.balls }

// The players of both teams.
pub fn Match.names(self) -> List<Text> { @players.map(player => player.name) }

// The players of the fielding team, in order.
pub fn Match.fielders(self) -> List<Text> {
  @players.filter(player => player.team == @fielding).map(player => player.name)
}

// Those who may bowl the next ball, in team order. In a break, that's if play resumed now.
pub fn Match.eligible(self) -> List<Text> {
  claim every name: Text {
    result.has(name) == any player in @players { player.name == name and @may_bowl(player) }
  }

  @players.filter(player => @exclusions_of(player).is_empty()).map(player => player.name)
}

// Every reason why this player may not bowl the next ball.
pub fn Match.exclusions(self, name: Str) -> List<Exclusion> fails Refusal {
  claim succeeds == @players.any(player => player.name == name)
  claim every player in @players {
    if player.name == name {
      succeeds and every reason: Exclusion { result.has(reason) == @is_reason(player, reason) }
    }
  }

  claim every player in @players {
    if player.name == name { succeeds and result.is_empty() == @may_bowl(player) }
  }

  @exclusions_of(@players[@find(name)])
}

// This player's spells in the match so far, in order.
pub fn Match.spells(self, name: Str) -> List<Spell> fails Refusal {
  claim succeeds == @players.any(player => player.name == name)
  claim every player in @players {
    if player.name == name { succeeds and workload.lists_spells(result, player.workload) }
  }

  @players[@find(name)].workload.spells()
}

pub fn Match.figures(self, name: Str) -> Figures fails Refusal {
  claim succeeds == @players.any(player => player.name == name)
  claim every player in @players {
    if player.name == name { succeeds and @are_figures_of(player, result) }
  }

  load = @players[@find(name)].workload
  Figures {
    innings: @innings.overs_by(name),
    innings_limit: @quota_of(name).map(quota => quota.limit(@extra_overs_left())),
    day: load.today.size,
    spell: load.spell.size,
    rule: load.rule,
  }
}

// The places for an extra over that nobody holds yet. It's none if the limits give no places.
pub fn Match.extra_overs_left(self) -> Int? {
  claim (result is none) == (@limits.places == 0)
  claim if result is some(left) { left == max(@limits.places - @places_held(), 0) }

  if @limits.places == 0 { return none }
  held = @players.count(player => @quota_of(player.name) is some(quota) and quota.holds_place())
  max(@limits.places - held, 0)
}

fn Match.find(self, name: Str) -> Size {
  @players.find_where(player => player.name == name) else fail Refusal.unknown_player(name)
}

fn Match.has_over(self, number: Int) -> Bool {
  @limits.innings is not some(limit) or number <= limit
}

fn Match.is_innings_complete(self) -> Bool { not @has_over(@over().number) }

fn Match.exclusions_of(self, player: Player) -> List<Exclusion> {
  claim result.is_empty() == @may_bowl(player)
  claim every reason: Exclusion { result.has(reason) == @is_reason(player, reason) }

  var reasons = @own_exclusions(player)
  if player.team == @fielding and @over_holder() is some(holder) and holder != player.name {
    reasons.push(:over_in_progress(holder))
  }

  reasons
}

// A bowler has to finish their over. Someone else may take it on only while they can't.
// `after_minutes` looks that far ahead, to when they may have worked off what they owe.
fn Match.over_holder(self, after_minutes: Int = 0) -> Text? {
  claim if after_minutes == 0 { result == @has_to_finish() }

  name = try @innings.current_bowler()
  bowler = try @players.first_where(player => player.name == name)
  is_able =
    @own_exclusions(bowler).all(reason => reason is :owes_time(owed) and owed <= after_minutes)
  if is_able { name } else { none }
}

// The reasons that don't depend on whether another bowler has to finish the over.
fn Match.own_exclusions(self, player: Player) -> List<Exclusion> {
  claim result.is_empty() == @is_able(player)
  claim every reason: Exclusion {
    result.has(reason) == (reason is not :over_in_progress(_) and @is_reason(player, reason))
  }

  var reasons = List<Exclusion>()
  if player.team != @fielding {
    reasons.push(:batting)
  } else if @is_innings_complete() {
    reasons.push(:innings_complete)
  } else {
    if @innings.bowled_in_last_over(player.name) { reasons.push(:bowled_last_over) }
    if @reached_limit(player.name, @over()) is some(limit) { reasons.push(:innings_limit(limit)) }
  }

  if player.workload.reached_daily_limit(@over()) is some(limit) {
    reasons.push(:daily_limit(limit))
  }

  if player.workload.rest_due(@over()) is some(rest) { reasons.push(:resting(rest)) }
  if player.is_injured { reasons.push(:injured) }

  owed = player.attendance.owed_if_back(@competition.time_owed)
  if player.attendance.is_away() {
    reasons.push(:off_field(owed))
  } else if owed > 0 {
    reasons.push(:owes_time(owed))
  }

  reasons
}

// It's none if there's no limit for each bowler.
fn Match.quota_of(self, name: Str) -> Quota? {
  plain = try @limits.per_bowler
  Quota { overs: @innings.overs_by(name), plain }
}

// The limit stops a bowler from starting another over, and not from finishing this one.
fn Match.reached_limit(self, name: Str, over: OverId) -> Int? {
  // This is asked for every ball, so the overs and the places are counted only when they matter.
  if @limits.per_bowler is none { return none }
  if over == @over() and @innings.bowled_in_this_over(name) { return none }

  quota = try @quota_of(name)
  if not quota.needs_place_for(1) { return none }

  places_left = @extra_overs_left()
  if quota.overs_left(places_left) > 0 { none } else { Int(quota.limit(places_left)) }
}

fn Match.bowl(edit self, index: Size, delivery: Delivery) {
  if @phase is not :playing { fail Refusal.not_playing }

  name = @players[index].name
  reasons = @exclusions_of(@players[index])
  if not reasons.is_empty() { fail Refusal.may_not_bowl(name, reasons) }

  over = @over()
  @players[index].workload.bowl(over)
  if @innings.bowl(name, delivery) {
    for edit player in @players { player.workload.complete_over(over) }
  }

  if @is_innings_complete() { @leave_field() }
}

fn Match.start_play(edit self) {
  if @phase is :playing { fail Refusal.already_playing }
  if @is_innings_complete() { fail Refusal.no_overs_left }

  @phase = :playing
  @last_played = @now
}

// Playing time stops when an innings ends. A break that has already begun carries on.
fn Match.leave_field(edit self) {
  if @phase is :playing { @phase = :interval }
}

// A bowler may already be past the new limit. That only stops them from starting another over.
fn Match.revise(edit self, limits: Limits) {
  begun = @innings.overs_begun()
  if limits.innings is some(limit) and limit < begun { fail Refusal.overs_already_begun(begun) }

  @limits = limits
  if @is_innings_complete() { @leave_field() }
}

fn Match.end_day(edit self) {
  for edit player in @players { player.workload.end_day() }
  @day += 1
  @now = 0
  @last_played = 0
  @phase = :before_play
}

// The same team may field again, as it does after a follow-on.
fn Match.start_innings(edit self, fielding: Str) {
  if not @teams.has(fielding) { fail Refusal.unknown_team(fielding) }

  @innings = Innings.new(@innings.number + 1)
  @fielding = fielding
  @leave_field()
}
