const teams = """
  team Hawks
  player 13 Ann Lee
  player adult Bea
  player adult Cat
  team Night Owls
  player 30 Zoe

  """

fn replay(events: Str) -> Match { Scorebook.parse(teams + events).replay(Competition {}) }

fn problem_in(text: Str) -> Text {
  _ = Scorebook.parse(text).replay(Competition {}) catch Problem(e) { return e.text() }
  "none"
}

test "each word stands for its event" {
  cases: List<(Text, Event)> = [
    ("ball Ann  Lee", :ball("Ann Lee", :fair)),
    ("wide Bea", :ball("Bea", :wide)),
    ("no-ball Bea", :ball("Bea", :no_ball)),
    ("injured Bea", :injured("Bea")),
    ("fit Bea", :fit("Bea")),
    ("off Bea", :off("Bea", false)),
    ("off-excused Bea", :off("Bea", true)),
    ("on Bea", :on("Bea")),
    ("innings Night Owls", :new_innings("Night Owls")),
    ("limits 15 none", :new_limits(Limits { innings: 15 })),
    ("limits none 3", :new_limits(Limits { per_bowler: 3 })),
    ("limits 23 4 3", :new_limits(Limits { innings: 23, per_bowler: 4, places: 3 })),
    ("limits 23 none 0", :new_limits(Limits { innings: 23 })),
    ("play", :play),
    ("interval", :interval),
    ("stoppage", :stoppage),
    ("stumps", :stumps),
  ]

  for (line, event) in cases { expect parse_event(line.words().list()) == event }
}

test "the teams are read with their ages, past comments and Windows line ends" {
  book = Scorebook.parse("\u{feff}# The final\r\n\r\n" + teams.replace("\n", "\r\n"))
  expect book.fielding.members[..2] == [Member { name: "Ann Lee", age: 13 }, Member { name: "Bea" }]
  expect book.batting == Team { name: "Night Owls", members: [Member { name: "Zoe", age: 30 }] }
}

test "over completes an over that has begun" {
  game = replay("10:00 play\n10:00 ball Bea\n10:01 wide Bea\n10:01 over Bea\n10:04 over Cat")
  expect game.over().number == 3
  expect game.eligible() == ["Ann Lee", "Bea"]
}

test "times after stumps are the next day's" {
  game = replay("18:00 play\n24:10 stumps\n9:30 play")
  expect (game.day, game.now) == (2, 570)
}

test "a cutoff stops the replay early, or runs the clock on" {
  book = Scorebook.parse(teams + "9:00 play\n9:05 over Bea\n18:00 stumps\n9:00 play\n9:05 over Cat")
  cases: List<(Cutoff, (Int, Int, Int))> = [
    (Cutoff { day: 1, time: 544 }, (1, 544, 1)),
    (Cutoff { day: 1, time: 545 }, (1, 545, 2)),
    (Cutoff { day: 1, time: 1100 }, (2, 0, 2)),
    (Cutoff { day: none, time: 500 }, (2, 500, 2)),
    (Cutoff { day: none, time: 600 }, (2, 600, 3)),
  ]

  for (until, expected) in cases {
    game = book.match_at(Competition {}, until)
    expect (game.day, Int(game.now), game.over().number) == expected
  }

  expect book.replay(Competition {}, Cutoff { day: 3, time: 0 }) fails Problem {
    line: none,
    message: "the scorebook doesn't reach day 3",
  }
}

test "a cutoff in a scorebook with no events is on the first day" {
  game = Scorebook.parse(teams).replay(Competition {}, Cutoff { day: none, time: 600 })
  expect (game.day, game.now) == (1, 600)
}

test "a cutoff before its day's first entry is refused, unless the replay finds a fault" {
  until = Cutoff { day: none, time: 539 }
  expect Scorebook.parse(teams + "9:00 stumps\n9:00 play")
    .replay(Competition {}, until) fails EarlyCutoff { day: 2, first_entry: 540 }
  expect Scorebook.parse(teams + "9:00 fit Bea\n9:00 stumps\n9:00 play")
    .replay(Competition {}, until) fails Problem { line: 7, message: "Bea isn't injured" }
}

table Person | written: Str {
  ann        | "Ann Lee"
  bea        | "Bea"
  cat        | "Cat"
}

type Line = over(Person) | wide(Person) | off(Person) | on(Person) | play | stoppage | stumps
type Gap = Int where 0 <= it <= 9
type Lines = List<(Gap, Line)> where it.size <= 40

// Makes the calls that the line stands for, and returns its words.
fn act_out(edit game: Match, line: Line) -> Text {
  match line {
    :over(person) => {
      for _ in game.balls_in_over()..6 { game.record(:ball(person.written, :fair)) }
      "over {person.written}"
    }
    :wide(person) => {
      game.record(:ball(person.written, :wide))
      "wide {person.written}"
    }
    :off(person) => {
      game.record(:off(person.written, false))
      "off {person.written}"
    }
    :on(person) => {
      game.record(:on(person.written))
      "on {person.written}"
    }
    :play => {
      game.record(:play)
      "play"
    }
    :stoppage => {
      game.record(:stoppage)
      "stoppage"
    }
    :stumps => {
      game.record(:stumps)
      "stumps"
    }
  }
}

test "a replay up to any minute gives the match as it stood then" (lines: Lines) {
  competition = Competition {
    time_owed: bowling.TimeOwed { grace: 2, stoppages_count: true },
    age_rules: [bowling.AgeRule { max_age: 13, spell: 2, day: 3 }],
    long_break: 8,
  }

  var text = teams + "0:00 play\n"
  var game = Scorebook.parse(text).replay(competition), moments = List<Match>()
  for (gap, line) in lines {
    for _ in 0..gap {
      moments.push(game)
      game.advance_to(game.now + 1)
    }

    time = bowling.clock_text(game.now)
    words = act_out(edit game, line) catch _ { continue }
    text.add("{time} {words}\n")
  }

  book = Scorebook.parse(text)
  for then in moments + [game] {
    expect book.match_at(competition, Cutoff { day: then.day, time: then.now }) == then
  }
}

expect Scorebook.parse(teams + "19:00 play\n9:05 over Bea") fails Problem {
  line: 8,
  message: "time goes back from 19:00 to 09:05",
}

expect parse_time("47:59") == 2879

test "a time is hours and minutes" {
  expect parse_time(each("48:00", "10:60", "10:5", "1005", ":05", "-1:05", "10:05:30")) is none
}

test "a problem names its line" {
  for (text, problem) in [
    ("team Hawks", "a match needs two teams"),
    ("team", "line 1: a name is missing"),
    ("player 13 Ann", "line 1: a player comes after their team's line"),
    ("team Hawks\nplayer Ann Lee", "line 2: expected an age, or adult, before the name"),
    ("team Hawks\nplayer", "line 2: expected an age, or adult, before the name"),
    ("team Hawks\nplayer 13", "line 2: a name is missing"),
    ("team \u{1b}[2J", "line 1: there's a control character in the line"),
  ] {
    expect problem_in(text) == problem
  }

  for (events, problem) in [
    ("team Wrens", "line 7: a match has only two teams"),
    ("player 9 Bea", "the name Bea is used twice"),
    ("play", "line 7: expected team, player or a time such as 14:05"),
    ("10:00", "line 7: expected an event after the time"),
    ("10:00 play on", "line 7: \"play on\" isn't an event"),
    ("10:00 limits 0 4", "line 7: a limit is a number of overs from 1 up, or none"),
    ("10:00 limits 23 4 none", "line 7: the places are a number from 0 up"),
    ("10:00 limits 23 4 -1", "line 7: the places are a number from 0 up"),
    ("10:00 limits 23 none 3", "line 7: places for an extra over need a limit for each bowler"),
    ("10:00 play\nplayer 9 Max", "line 8: teams and players come before the first event"),
    ("10:00 play\n09:59 over Bea", "line 8: time goes back from 10:00 to 09:59"),
    (
      "9:00 play\n9:00 over Bea\n9:04 over Bea",
      "line 9: Bea may not bowl: bowled in the last over",
    ),
  ] {
    expect problem_in(teams + events) == problem
  }
}

// Each of these starts a new line in some editor.
table LineBreak       | written: Str {
  line_feed           | "\n"
  windows             | "\r\n"
  carriage_return     | "\r"
  vertical_tab        | "\u{b}"
  form_feed           | "\u{c}"
  next_line           | "\u{85}"
  line_separator      | "\u{2028}"
  paragraph_separator | "\u{2029}"
}

const shown_lines: List<Text> = [
  "# The final",
  "team Hawks",
  "player 13 Ann",
  "player adult Bea",
  "team Owls",
  "player adult Zoe",
  "10:00 play",
  "# Bea is hurt",
  "10:05 injured Bea",
  "#",
  "# Ann opens",
  "10:06 over Ann",
]

// What may come between two lines that an editor shows. Each break may have spaces after it.
type Between = List<(LineBreak, Bool)> where 1 <= it.size <= 3

test "every line that an editor shows is read, or else the scorebook is refused" (
  between: Between,
) {
  gap = between
    .map(((kind, is_padded)) => "{kind.written}{if is_padded { " \t" } else { "" }}")
    .join("")
  plain = Scorebook.parse(shown_lines.join("\n")).replay(Competition {})
  for count in 1..shown_lines.size {
    text = shown_lines[..count].join("\n") + gap + shown_lines[count..].join("\n")
    if not gap.contains("\n") {
      expect problem_in(text).starts_with("line {count}: ")
    } else if not problem_in(text).ends_with("there's a control character in the line") {
      expect Scorebook.parse(text).replay(Competition {}) == plain
    }
  }
}

test "a line break with text on only one side hides nothing, and is let through" {
  line_break = each(LineBreak.all).written
  spaces = each("", " \t")
  expect problem_in(teams + "# A comment{line_break}{spaces}\n10:00 play\n") == "none"
  expect problem_in(teams + "{spaces}\r10:00 play\r{spaces}\r\n\u{c}# A comment\r") == "none"
}

test "a damaged scorebook never causes a panic" (position: u16, new_byte: u8?) {
  var bytes = copy (teams + "9:00 play\n9:01 over Bea\n9:05 off Cat\n9:09 limits 2 1\n").bytes
  index = Int(position) % bytes.size
  if new_byte is some(byte) { bytes[index] = byte } else { bytes.truncate(index) }
  _ = problem_in(bytes.utf8_lossy())
}
