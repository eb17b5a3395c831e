// Works out the earliest return of a player who may not bowl now.

part of bowling

// A run of overs in this innings, including both ends.
pub data OverRange { first: Int, last: Int }

// All that has to happen before a player may bowl. It supposes that play goes on from now, with no
// new break, injury, absence or limit, and that a player who is off or injured may be ready at any
// moment. Nothing is set for a player who may bowl now.
pub data Return {
  when_back: Bool = false,
  when_fit: Bool = false,
  next_innings: Bool = false,  // The next in which their team fields.
  next_day: Bool = false,
  owed: Int = 0,
  // They've had a part in this over, and may finish it if they're ready before anyone takes it on.
  // The innings, day and overs that are given are then for a later over.
  may_finish_over: Bool = false,
  // They're at the plain limit, so the return holds only while a place for an extra over is free.
  needs_place: Bool = false,
  // The rest are given only for a return in this innings, today.
  over: Int? = none,
  // Minutes since midnight. It's none in a break that works nothing off, since nobody knows when
  // play will resume.
  time: Int? = none,
  // A young bowler who comes back too late to carry on their spell has to rest for these overs.
  except: OverRange? = none,
}

pub fn Match.earliest_return(self, name: Str) -> Return fails Refusal {
  claim succeeds == @players.any(player => player.name == name)
  claim every player in @players {
    if player.name == name { succeeds and @agrees_with_now(player, result) }
  }

  player = @players[@find(name)]
  owed = player.attendance.owed_if_back(@competition.time_owed)
  is_waiting = owed > 0 or player.attendance.is_away() or player.is_injured
  this_over = @over()
  var open = @first_open_over(name, owed)

  // Play doesn't wait for a bowler who has left their over, and they can't have the next one.
  may_finish_over = is_waiting and open == this_over.number and @innings.bowled_in_this_over(name)
  if may_finish_over { open += 2 }

  // A player who has to wait for tomorrow has no rest to serve, since the night ends it.
  next_day = player.workload.reached_daily_limit(OverId { ..this_over, number: open }) is not none
  number = if next_day { open } else { player.workload.first_rested_over(this_over, open) }
  over = OverId { ..this_over, number }

  var earliest = Return {
    when_back: player.attendance.is_away(),
    when_fit: player.is_injured,
    next_innings: player.team != @fielding
      or not @has_over(number)
      or @reached_limit(name, over) is not none,
    next_day,
    owed,
    may_finish_over,
  }

  if earliest.next_innings { return earliest }

  is_later = is_waiting or next_day or over != this_over
  earliest.needs_place = is_later and @quota_of(name) is some(quota) and quota.needs_place_for(1)
  if earliest.next_day { return earliest }

  if over != this_over { earliest.over = number }
  if owed > 0 and @is_working_off() { earliest.time = @now + owed }
  if is_waiting { earliest.except = @rest_if_late(player, number) }

  earliest
}

// When the present break will have lasted long enough to end every rest, if it goes on.
pub fn Match.long_break_time(self) -> Time? {
  claim every time: Time {
    (result == time)
      == (@phase is not :playing
        and @competition.long_break is some(length)
        and time - @last_played == length)
  }

  if @phase is :playing { return none }
  Time.of(try @last_played.checked_add(try @competition.long_break))
}

// Whether the fielding team's players are working off time owed at present.
fn Match.is_working_off(self) -> Bool {
  attendance.works_off(activity_in(@phase, is_fielding: true), @competition.time_owed)
}

// The first over that isn't another bowler's to finish, and doesn't follow one of this player's.
fn Match.first_open_over(self, name: Str, owed: Int) -> Int {
  number = @over().number
  if @over_holder(after_minutes: owed) is some(holder) and holder != name {
    return if @innings.bowled_in_this_over(name) { number + 2 } else { number + 1 }
  }

  if @innings.bowled_in_last_over(name) { number + 1 } else { number }
}

fn Match.rest_if_late(self, player: Player, earliest: Int) -> OverRange? {
  first = try player.workload.first_resting_over(@over(), earliest + 1)
  OverRange { first, last: player.workload.first_rested_over(@over(), first) - 1 }
}
