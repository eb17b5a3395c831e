// The report of who may bowl, and of when everyone else may.
import server/scenarios { CommandResult, run_command }
import ./helpers { only_stoppages_count, run_with, teams, with_tool }

test "the demo" with scenarios {
  stdout = """
    Day 1, 10:40, in a stoppage. Hawks have bowled 9.1 overs of innings 1.

    May bowl: Bea, Flo
    May not bowl:
      Ann Lee has 7 overs of rest left after a spell of 4.
        Earliest: over 17.
      Cat is injured; is off the field.
        Earliest: over 12, once fit, once back on the field; or the rest of this over, if ready in time.
      Dee bowled in the last over.
        Earliest: over 11.
      Eve owes 9 minutes.
        Earliest: 10:49.
    Not until their team fields: Yan, Zoe
    If this break lasts until 11:20, everyone will have rested.

    """

  with_tool(() => { expect run_command("rules demo") == CommandResult { stdout } })
}

test "nobody may bowl, and a batter's time owed is shown" with scenarios {
  events = "10:00 play\n10:00 off Ann\n10:20 on Ann\n10:20 innings Owls\n10:30 play\n10:35 over Zoe"
  stdout = """
    Day 1, 10:35, in play. Owls have bowled 1.0 overs of innings 2.

    May bowl: nobody
    May not bowl:
      Ann is on the batting team; owes 15 minutes.
        Earliest: their team's next innings in the field, after working off 15 minutes.
      Zoe bowled in the last over.
        Earliest: over 3.
    Not until their team fields: Bea

    """

  with_tool(() => {
    expect run_command("rules -", input: teams("13 Ann, Bea") + events) == CommandResult { stdout }
  })
}

test "the heading names each break" with scenarios {
  with_tool(() => {
    expect run_command("rules -", input: teams("13 Ann, Bea")).stdout
      .starts_with("Day 1, 00:00, before play. ")
    expect run_command("rules -", input: teams("13 Ann, Bea") + "9:00 stumps\n9:30 interval").stdout
      .starts_with("Day 2, 09:30, in an interval. ")
  })
}

test "the end of a long break is given only in a break, and while someone is resting"
    with scenarios {
  spell = teams("13 Ann, Bea") + "10:00 play\n" + "10:00 over Ann\n10:00 over Bea\n".repeat(4)
  with_tool(() => {
    expect run_command("rules -", input: spell + "10:30 interval\n10:45 stoppage").stdout
      .ends_with("If this break lasts until 11:10, everyone will have rested.\n")
    for events in [spell, teams("13 Ann, Bea") + "10:00 play\n10:00 over Ann\n10:04 interval"] {
      expect run_command("rules -", input: events).stdout.ends_with("their team fields: Zoe\n")
    }
  })
}

test "an interval and the stoppage after it are one break" with scenarios {
  competition = `{"age_rules": [{"max_age": 13, "spell": 3, "day": 6}], "long_break": 30}`
  book = teams("13 Ann, Bea, Cat, Dee", owls: "Yan, Zoe")
    + "10:00 play\n10:00 over Ann\n10:04 over Bea\n10:08 over Cat\n10:12 over Ann\n"
    + "10:16 over Cat\n10:20 over Bea\n10:24 over Ann\n10:28 interval\n10:40 stoppage\n"
  stdout = """
    Day 1, 10:57, in a stoppage. Hawks have bowled 7.0 overs of innings 1.

    May bowl: Bea, Cat, Dee
    May not bowl:
      Ann bowled in the last over; has 6 overs of rest left after a spell of 3.
        Earliest: over 14.
    Not until their team fields: Yan, Zoe
    If this break lasts until 10:58, everyone will have rested.

    """

  with_tool(() => {
    expect run_with(competition, book, "--at 10:57") == CommandResult { stdout }
  })
}

test "play past midnight is still the same day" with scenarios {
  competition =
    `{"age_rules": [{"max_age": 15, "spell": 5, "day": 10}, {"max_age": 13, "spell": 2, "day": 2}]}`
  book = teams("13 Ann, 15 Bea, Cat, Dee", owls: "Yan, Zoe")
    + "23:40 play\n23:40 over Ann\n23:44 over Bea\n23:48 over Ann\n23:52 over Bea\n"
    + "23:56 off Bea\n23:56 over Cat\n24:02 on Bea\n"
  stdout = """
    Day 1, 24:02, in play. Hawks have bowled 5.0 overs of innings 1.

    May bowl: Dee
    May not bowl:
      Ann has reached the limit of 2 overs in a day; has 2 overs of rest left after a spell of 2.
        Earliest: tomorrow.
      Bea owes 6 minutes.
        Earliest: 24:08, but not in over 8.
      Cat bowled in the last over.
        Earliest: over 7.
    Not until their team fields: Yan, Zoe

    """

  with_tool(() => {
    expect run_with(competition, book) == CommandResult { stdout }
  })
}

test "time owed stops at the cap, and a short or excused absence is free" with scenarios {
  competition = `{"time_owed": {"grace": 8, "cap": 30}}`
  book = teams("13 Ann, Bea, Cat, Dee", owls: "Yan, Zoe")
    + "10:00 play\n10:00 off Ann\n10:00 off-excused Bea\n10:42 off Cat\n10:50 on Ann\n"
    + "10:50 on Bea\n10:50 on Cat\n"
  stdout = """
    Day 1, 10:55, in play. Hawks have bowled 0.0 overs of innings 1.

    May bowl: Bea, Cat, Dee
    May not bowl:
      Ann owes 25 minutes.
        Earliest: 11:20.
    Not until their team fields: Yan, Zoe

    """

  with_tool(() => {
    expect run_with(competition, book, "--at 10:55") == CommandResult { stdout }
  })
}

test "batting may work time off, though the breaks between innings don't" with scenarios {
  competition = `{"time_owed": {"batting_counts": true}}`
  book = teams("13 Ann, Bea, Cat, Dee", owls: "Yan, Zoe")
    + "10:00 play\n10:00 off Ann\n10:00 over Bea\n10:30 on Ann\n10:30 innings Owls\n"
    + "10:40 play\n10:40 over Yan\n11:00 innings Hawks\n11:10 play\n"
  stdout = """
    Day 1, 11:10, in play. Hawks have bowled 0.0 overs of innings 3.

    May bowl: Bea, Cat, Dee
    May not bowl:
      Ann owes 10 minutes.
        Earliest: 11:20.
    Not until their team fields: Yan, Zoe

    """

  with_tool(() => {
    expect run_with(competition, book) == CommandResult { stdout }
  })
}

// Cat is off for 20 minutes, and has worked off one of them when lunch begins.
const until_lunch = teams("13 Ann, Bea, Cat, Dee")
  + "11:38 play\n11:39 off Cat\n11:40 over Ann\n11:55 over Bea\n11:59 on Cat\n12:00 interval\n"

// The report after an over each from Ann and Bea, while Cat owes time.
fn cat_waits(moment: Str, owes: Str, earliest: Str) -> CommandResult {
  stdout = """
    {moment}. Hawks have bowled 2.0 overs of innings 1.

    May bowl: Ann, Dee
    May not bowl:
      Bea bowled in the last over.
        Earliest: over 4.
      Cat owes {owes}.
        Earliest: {earliest}.
    Not until their team fields: Zoe

    """
  CommandResult { stdout }
}

test "a lunch that works nothing off gives no time of day until play resumes" with scenarios {
  with_tool(() => {
    expect run_with(only_stoppages_count, until_lunch)
      == cat_waits("Day 1, 12:00, in an interval", "19 minutes", "after working off 19 minutes")
    expect run_with(only_stoppages_count, until_lunch + "12:40 play")
      == cat_waits("Day 1, 12:40, in play", "19 minutes", "12:59")
  })
}

test "there's no time of day before play, whatever else counts" with scenarios {
  all_count =
    `{"time_owed": {"batting_counts": true, "stoppages_count": true, "intervals_count": true}}`
  book = teams("13 Ann, Bea, Cat, Dee")
    + "17:38 play\n17:39 off Cat\n17:40 over Ann\n17:55 over Bea\n18:00 on Cat\n18:00 stumps"
  with_tool(() => {
    expect run_with(all_count, book, "--at 10:30 --day 2")
      == cat_waits("Day 2, 10:30, before play", "21 minutes", "after working off 21 minutes")
  })
}

test "a break that changes its kind goes by what it is at the time asked about" with scenarios {
  only_intervals_count = `{"time_owed": {"intervals_count": true}}`
  with_tool(() => {
    expect run_with(only_stoppages_count, until_lunch + "12:40 stoppage", "--at 12:45")
      == cat_waits("Day 1, 12:45, in a stoppage", "14 minutes", "12:59")
    expect run_with(only_intervals_count, until_lunch + "12:18 stoppage", "--at 12:30")
      == cat_waits("Day 1, 12:30, in a stoppage", "1 minute", "after working off 1 minute")
    expect run_with(only_intervals_count, until_lunch + "12:18 stoppage", "--at 12:10")
      == cat_waits("Day 1, 12:10, in an interval", "9 minutes", "12:19")
  })
}

test "a player who is off at lunch is given the minutes that they'd owe if back" with scenarios {
  book = teams("13 Ann, Bea, Cat, Dee")
    + "11:40 play\n11:40 over Ann\n11:44 over Bea\n11:48 off Bea\n12:00 interval"
  stdout = """
    Day 1, 12:25, in an interval. Hawks have bowled 2.0 overs of innings 1.

    May bowl: Ann, Cat, Dee
    May not bowl:
      Bea bowled in the last over; is off the field, and would owe 12 minutes if back now.
        Earliest: over 4, once back on the field, after working off 12 minutes.
    Not until their team fields: Zoe

    """

  with_tool(() => {
    expect run_with(only_stoppages_count, book, "--at 12:25") == CommandResult { stdout }
  })
}

test "a return with no time of day has its overs as if play resumed now" with scenarios {
  juniors = `{"age_rules": [{"max_age": 13, "spell": 4, "day": 8}], "long_break": 40}`
  book = teams("13 Ann, Bea, Cat, Dee")
    + "10:00 play\n10:00 over Ann\n10:04 over Bea\n10:08 ball Ann\n"
    + "10:09 off Ann\n10:12 on Ann\n10:12 stoppage"
  stdout = """
    Day 1, 10:12, in a stoppage. Hawks have bowled 2.1 overs of innings 1.

    May bowl: Cat, Dee
    May not bowl:
      Ann owes 3 minutes.
        Earliest: over 5, after working off 3 minutes, but not in over 7; or the rest of this over, if ready in time.
      Bea bowled in the last over.
        Earliest: over 4.
    Not until their team fields: Zoe

    """

  with_tool(() => { expect run_with(juniors, book) == CommandResult { stdout } })
}
