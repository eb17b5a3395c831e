// Asking about another time, with --at and --day.
import server/scenarios { CommandResult, run_command }
import /src/bowling/bowling
import ./helpers { failure, no_rules, run_with, teams, two_a_day, with_tool }

test "--at asks about another time" with scenarios {
  with_tool(() => {
    expect run_command("rules demo --at 10:20 --day 1").stdout
      .contains("May bowl: Bea, Cat, Dee, Eve, Flo\n")
    expect run_command("rules demo --at 11:20").stdout
      .contains("May bowl: Ann Lee, Bea, Eve, Flo\n")
    expect run_command("rules demo --at noon") == failure(2, "--at needs a time such as 14:05")
    expect run_command("rules demo --day 1").stderr.contains("--day needs --at")
  })
}

const afternoon = "13:00 play\n13:00 over Ann\n13:04 over Bea\n13:08 over Ann\n13:12 over Bea\n"

test "--at is refused before the first entry of its day" with scenarios {
  players = teams("13 Ann, Bea, Cat", owls: "Xia, Yan, Zoe")
  one_day = players + afternoon
  two_days = players + "10:00 play\n10:00 over Cat\n10:04 stumps\n" + afternoon
  with_tool(() => {
    for (book, options, first) in [
      (one_day, "--at 1:30", "day 1, at 13:00"),
      (one_day, "--at 12:59 --plan", "day 1, at 13:00"),
      (two_days, "--at 11:30 --day 2", "day 2, at 13:00"),
      (two_days, "--at 11:30", "day 2, at 13:00"),
      (two_days, "--at 9:59 --day 1", "day 1, at 10:00"),
    ] {
      expect run_with(two_a_day, book, options)
        == failure(2, "--at is before the first entry of {first} on the 24-hour clock")
    }
  })
}

test "--at may be the first entry's own minute, in a book with Windows line ends" with scenarios {
  players = teams("13 Ann, Bea, Cat", owls: "Xia, Yan, Zoe")
  book = (players + "# Play starts after lunch.\n" + afternoon).replace("\n", "\r\n")
  stdout = """
    Day 1, 13:00, in play. Hawks have bowled 1.0 overs of innings 1.

    May bowl: Bea, Cat
    May not bowl:
      Ann bowled in the last over.
        Earliest: over 3.
    Not until their team fields: Xia, Yan, Zoe

    """

  with_tool(() => {
    expect run_with(two_a_day, book, "--at 13:00") == CommandResult { stdout }
  })
}

test "--at may be any time on a day with no entries" with scenarios {
  players = teams("13 Ann, Bea, Cat", owls: "Xia, Yan, Zoe")
  with_tool(() => {
    expect run_with(two_a_day, players, "--at 1:30").stdout
      .starts_with("Day 1, 01:30, before play. ")
    expect run_with(two_a_day, players + afternoon + "18:00 stumps", "--at 1:30 --day 2").stdout
      .starts_with("Day 2, 01:30, before play. ")
  })
}

// Each entry is the minutes since the last, or since midnight, and whether it ends the day.
type Wait = Int where 0 <= it <= 500
type Entries = List<(Wait, Bool)> where it.size <= 4

test "a report for --at never leaves out all of its day's entries" (
  entries: Entries,
  time: bowling.Time,
) with scenarios {
  var book = teams("13 Ann, Bea"), times = List<(Int, Int)>(), day = 1, now = 0
  for (minutes, is_stumps) in entries {
    now += minutes
    book.add("{bowling.clock_text(now)} {if is_stumps { "stumps" } else { "interval" }}\n")
    times.push((day, now))
    if is_stumps { (day, now) = (day + 1, 0) }
  }

  last_day = times.last()?.0 else 1
  with_tool(() => {
    for asked in 1..=day {
      first = times.filter(entry => entry.0 == asked).map(entry => entry.1).min() else 0
      for at in [Int(time), max(first - 1, 0), first] {
        options = "--at {bowling.clock_text(at)}"
        answer = run_with(no_rules, book, "{options} --day {asked}")
        if asked == last_day { expect run_with(no_rules, book, options) == answer }
        if at < first {
          expect (answer.exit_code, answer.stdout) == (2, "")
          expect answer.stderr.contains(bowling.clock_text(first))
        } else {
          expect answer.exit_code == 0 and answer.stdout.contains("May bowl: Ann, Bea\n")
        }
      }
    }
  })
}
