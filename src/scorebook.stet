// Reads a scorebook, which has the two teams and then a line for each event, and replays it.

import unicode
import ./bowling/bowling { Competition, Event, Limits, Match, Member, OverLimit, Team, Time }

// `over` stands for as many fair balls as it takes to complete the over.
type Action = event(Event) | over(bowler: Text)
data Entry { line: Int, day: Int, time: Time, action: Action }

pub type Scorebook { fielding: Team, batting: Team, entries: List<Entry> }

// A fault in the scorebook. The line is none if no one line is at fault.
pub data Problem { line: Int?, message: Text }

pub Problem is Shown {
  fn text(self) -> Text {
    if @line is some(number) { "line {number}: {@message}" } else { @message }
  }
}

// Why a line can't be read.
data Mistake { message: Text }

fn mistake(message: Str) -> Mistake { Mistake { message } }

pub fn Scorebook.parse(text: Str) -> Scorebook {
  var draft = Draft {}
  for index, line in text.trim_prefix("\u{feff}").lines() {
    draft.add_line(index + 1, line) catch e { fail Problem { line: index + 1, message: e.message } }
  }

  Draft { teams, entries } = take draft
  [fielding, batting] = teams else fail Problem { line: none, message: "a match needs two teams" }
  Scorebook { fielding, batting, entries }
}

// What has been read so far.
data Draft { teams: List<Team> = [], entries: List<Entry> = [] }

fn Draft.add_line(edit self, number: Int, line: Str) {
  words = words_of(line)
  match words {
    [] => {}
    ["team" | "player", ..] => @add_to_teams(words)
    else => @add_entry(number, words)
  }
}

// A comment has no words.
fn words_of(line: Str) -> List<Str> {
  if hides_a_line(line) {
    fail mistake("there's a line break inside the line, and only a line feed can end one")
  }

  words = line.words().list()
  if words.first() is some(word) and word.starts_with("#") { return [] }

  if words.any(word => word.chars.any(c => c.is_unsafe_to_print())) {
    fail mistake("there's a control character in the line")
  }

  words
}

// An editor may show a new line at any of these breaks. They're all white space, so one that's left
// after trimming has text on both sides.
fn hides_a_line(line: Str) -> Bool {
  unicode.trim(line).chars
    .any(c => c is '\r' | '\u{b}' | '\u{c}' | '\u{85}' | '\u{2028}' | '\u{2029}')
}

fn Draft.add_to_teams(edit self, words: [Str]) {
  if not @entries.is_empty() {
    fail mistake("teams and players come before the first event")
  }

  if words[0] == "team" {
    if @teams.size == 2 { fail mistake("a match has only two teams") }
    @teams.push(Team { name: parse_name(words[1..]), members: [] })
    return
  }

  edit team = @teams.last() else fail mistake("a player comes after their team's line")
  age = parse_age(words.get(1))
  team.members.push(Member { name: parse_name(words[2..]), age })
}

inline fn Draft.add_entry(edit self, line: Int, words: [Str]) {
  time = parse_time(words[0]) else fail mistake("expected team, player or a time such as 14:05")
  day = @current_day()

  // A replay that stops at a cutoff would take a mistyped late time for the end.
  if @entries.last() is some(last) and last.day == day and time < last.time {
    fail mistake(bowling.Refusal.time_goes_back(last.time, time).text())
  }

  @entries.push(Entry { line, day, time, action: parse_action(words[1..]) })
}

// Stumps is the last entry of its day.
fn Draft.current_day(self) -> Int {
  last = @entries.last() else return 1
  if last.action is :event(:stumps) { last.day + 1 } else { last.day }
}

// An age is never left out, since a young bowler would then be treated as an adult.
fn parse_age(word: Str?) -> Size? {
  if word == "adult" { return none }
  if word is some(digits)
      and digits.parse_digits(10) is some(years)
      and Size.of(years) is some(age) {
    return age
  }

  fail mistake("expected an age, or adult, before the name")
}

fn parse_name(words: [Str]) -> Text {
  if words.is_empty() { fail mistake("a name is missing") }
  words.join(" ")
}

pub fn parse_time(word: Str) -> Time? {
  (hours, some(minutes)) = word.cut(':') else return none
  if hours.size > 2 or minutes.size != 2 { return none }
  hour = try hours.parse_digits(10)
  minute = try minutes.parse_digits(10)
  if minute < 60 { Time.of(hour * 60 + minute) } else { none }
}

fn parse_action(words: [Str]) -> Action {
  match words {
    ["over", ..] => :over(parse_name(words[1..]))
    else => :event(parse_event(words))
  }
}

fn parse_event(words: [Str]) -> Event {
  match words {
    ["ball", ..] => :ball(parse_name(words[1..]), :fair)
    ["wide", ..] => :ball(parse_name(words[1..]), :wide)
    ["no-ball", ..] => :ball(parse_name(words[1..]), :no_ball)
    ["injured", ..] => :injured(parse_name(words[1..]))
    ["fit", ..] => :fit(parse_name(words[1..]))
    ["off", ..] => :off(parse_name(words[1..]), false)
    ["off-excused", ..] => :off(parse_name(words[1..]), true)
    ["on", ..] => :on(parse_name(words[1..]))
    ["innings", ..] => :new_innings(parse_name(words[1..]))
    ["limits", innings, per_bowler] => :new_limits(parse_limits(innings, per_bowler, "0"))
    ["limits", innings, per_bowler, places] =>
      :new_limits(parse_limits(innings, per_bowler, places))
    ["play"] => :play
    ["interval"] => :interval
    ["stoppage"] => :stoppage
    ["stumps"] => :stumps
    [] => fail mistake("expected an event after the time")
    else => fail mistake("\"{words.join(" ")}\" isn't an event")
  }
}

fn parse_limits(innings_word: Str, per_bowler_word: Str, places_word: Str) -> Limits {
  innings = parse_limit(innings_word)
  per_bowler = parse_limit(per_bowler_word)
  places = places_word.parse_digits(10) else fail mistake("the places are a number from 0 up")
  if places > 0 and per_bowler is none {
    fail mistake("places for an extra over need a limit for each bowler")
  }

  Limits { innings, per_bowler, places }
}

fn parse_limit(word: Str) -> OverLimit? {
  if word == "none" { return none }
  if word.parse_digits(10) is some(number) and OverLimit.of(number) is some(limit) { return limit }
  fail mistake("a limit is a number of overs from 1 up, or none")
}

// A time in the match. The day is that of the last entry, unless it's given.
pub data Cutoff { day: Int?, time: Time }

// A cutoff before its day's first entry is likely to be a slip, such as 1:30 for 13:30, and a
// replay up to it would leave out all of that day's overs. It's no fault of the scorebook's.
pub data EarlyCutoff { day: Int, first_entry: Time }

// Replays every entry, or those up to and including the cutoff.
pub fn Scorebook.replay(self, competition: Competition, until: Cutoff? = none) -> Match
    fails Problem | EarlyCutoff {
  cutoff = until else return @replay_entries(competition, @entries)
  game = @match_at(competition, cutoff)

  // This comes after the replay, so that a fault in the scorebook is reported first.
  day = @day_of(cutoff)
  if @entries.first_where(entry => entry.day == day) is some(first) and cutoff.time < first.time {
    fail EarlyCutoff { day, first_entry: first.time }
  }

  game
}

fn Scorebook.day_of(self, cutoff: Cutoff) -> Int { cutoff.day else @entries.last()?.day else 1 }

// If the cutoff is later than the last entry, whatever was happening then is taken to have gone on.
fn Scorebook.match_at(self, competition: Competition, cutoff: Cutoff) -> Match {
  day = @day_of(cutoff)
  count =
    @entries.find_where(entry => (entry.day, entry.time) > (day, cutoff.time)) else @entries.size
  var game = @replay_entries(competition, @entries[..count])
  if game.day < day {
    fail Problem { line: none, message: "the scorebook doesn't reach day {day}" }
  }

  // After stumps, the match is already waiting for the next day.
  if game.day == day {
    game.advance_to(cutoff.time) catch _ { panic("no entry after the cutoff was replayed") }
  }

  game
}

fn Scorebook.replay_entries(self, competition: Competition, entries: [Entry]) -> Match {
  var game = Match.new(competition, @fielding, @batting) catch e {
    fail Problem { line: none, message: e.text() }
  }

  for entry in entries {
    follow(edit game, entry) catch e { fail Problem { line: entry.line, message: e.text() } }
  }

  game
}

fn follow(edit game: Match, entry: Entry) {
  game.advance_to(entry.time)
  match entry.action {
    :event(event) => game.record(event)
    :over(bowler) => {
      over = game.over()
      while game.over() == over { game.record(:ball(bowler, :fair)) }
    }
  }
}
