// These tests run the real main on a simulated machine.
import server/scenarios { CommandResult, run_command, start_command }
import ./command/helpers {
  failure, no_rules, only_stoppages_count, run_with, six_overs, teams, twenty_overs, two_a_day,
  with_tool,
}

// This is here since only this file can name main.
pub fn on_machine(scene: fn()) { scenarios.run(main, autostart: false, scene) }

test "the demo" with scenarios {
  stdout = """
    Day 1, 10:40, in a stoppage. Hawks have bowled 9.1 overs of innings 1.

    May bowl: Bea, Flo
    May not bowl:
      Ann Lee has 7 overs of rest left after a spell of 4.
        Earliest: over 17.
      Cat is injured; is off the field.
        Earliest: over 12, once fit, once back on the field; or the rest of this over, if ready in time.
      Dee bowled in the last over.
        Earliest: over 11.
      Eve owes 9 minutes.
        Earliest: 10:49.
    Not until their team fields: Yan, Zoe
    If this break lasts until 11:20, everyone will have rested.

    """

  with_tool(() => { expect run_command("rules demo") == CommandResult { stdout } })
}

test "nobody may bowl, and a batter's time owed is shown" with scenarios {
  events = "10:00 play\n10:00 off Ann\n10:20 on Ann\n10:20 innings Owls\n10:30 play\n10:35 over Zoe"
  stdout = """
    Day 1, 10:35, in play. Owls have bowled 1.0 overs of innings 2.

    May bowl: nobody
    May not bowl:
      Ann is on the batting team; owes 15 minutes.
        Earliest: their team's next innings in the field, after working off 15 minutes.
      Zoe bowled in the last over.
        Earliest: over 3.
    Not until their team fields: Bea

    """

  with_tool(() => {
    expect run_command("rules -", input: teams("13 Ann, Bea") + events) == CommandResult { stdout }
  })
}

test "--at asks about another time" with scenarios {
  with_tool(() => {
    expect run_command("rules demo --at 10:20 --day 1").stdout
      .contains("May bowl: Bea, Cat, Dee, Eve, Flo\n")
    expect run_command("rules demo --at 11:20").stdout
      .contains("May bowl: Ann Lee, Bea, Eve, Flo\n")
    expect run_command("rules demo --at noon") == failure(2, "--at needs a time such as 14:05")
    expect run_command("rules demo --day 1").stderr.contains("--day needs --at")
  })
}

test "the heading names each break" with scenarios {
  with_tool(() => {
    expect run_command("rules -", input: teams("13 Ann, Bea")).stdout
      .starts_with("Day 1, 00:00, before play. ")
    expect run_command("rules -", input: teams("13 Ann, Bea") + "9:00 stumps\n9:30 interval").stdout
      .starts_with("Day 2, 09:30, in an interval. ")
  })
}

test "the end of a long break is given only in a break, and while someone is resting"
    with scenarios {
  spell = teams("13 Ann, Bea") + "10:00 play\n" + "10:00 over Ann\n10:00 over Bea\n".repeat(4)
  with_tool(() => {
    expect run_command("rules -", input: spell + "10:30 interval\n10:45 stoppage").stdout
      .ends_with("If this break lasts until 11:10, everyone will have rested.\n")
    for events in [spell, teams("13 Ann, Bea") + "10:00 play\n10:00 over Ann\n10:04 interval"] {
      expect run_command("rules -", input: events).stdout.ends_with("their team fields: Zoe\n")
    }
  })
}

// Cat is off for 20 minutes, and has worked off one of them when lunch begins.
const until_lunch = teams("13 Ann, Bea, Cat, Dee")
  + "11:38 play\n11:39 off Cat\n11:40 over Ann\n11:55 over Bea\n11:59 on Cat\n12:00 interval\n"

// The report after an over each from Ann and Bea, while Cat owes time.
fn cat_waits(moment: Str, owes: Str, earliest: Str) -> CommandResult {
  stdout = """
    {moment}. Hawks have bowled 2.0 overs of innings 1.

    May bowl: Ann, Dee
    May not bowl:
      Bea bowled in the last over.
        Earliest: over 4.
      Cat owes {owes}.
        Earliest: {earliest}.
    Not until their team fields: Zoe

    """
  CommandResult { stdout }
}

test "a lunch that works nothing off gives no time of day until play resumes" with scenarios {
  with_tool(() => {
    expect run_with(only_stoppages_count, until_lunch)
      == cat_waits("Day 1, 12:00, in an interval", "19 minutes", "after working off 19 minutes")
    expect run_with(only_stoppages_count, until_lunch + "12:40 play")
      == cat_waits("Day 1, 12:40, in play", "19 minutes", "12:59")
  })
}

test "there's no time of day before play, whatever else counts" with scenarios {
  all_count =
    `{"time_owed": {"batting_counts": true, "stoppages_count": true, "intervals_count": true}}`
  book = teams("13 Ann, Bea, Cat, Dee")
    + "17:38 play\n17:39 off Cat\n17:40 over Ann\n17:55 over Bea\n18:00 on Cat\n18:00 stumps"
  with_tool(() => {
    expect run_with(all_count, book, "--at 10:30 --day 2")
      == cat_waits("Day 2, 10:30, before play", "21 minutes", "after working off 21 minutes")
  })
}

test "a break that changes its kind goes by what it is at the time asked about" with scenarios {
  only_intervals_count = `{"time_owed": {"intervals_count": true}}`
  with_tool(() => {
    expect run_with(only_stoppages_count, until_lunch + "12:40 stoppage", "--at 12:45")
      == cat_waits("Day 1, 12:45, in a stoppage", "14 minutes", "12:59")
    expect run_with(only_intervals_count, until_lunch + "12:18 stoppage", "--at 12:30")
      == cat_waits("Day 1, 12:30, in a stoppage", "1 minute", "after working off 1 minute")
    expect run_with(only_intervals_count, until_lunch + "12:18 stoppage", "--at 12:10")
      == cat_waits("Day 1, 12:10, in an interval", "9 minutes", "12:19")
  })
}

test "a player who is off at lunch is given the minutes that they'd owe if back" with scenarios {
  book = teams("13 Ann, Bea, Cat, Dee")
    + "11:40 play\n11:40 over Ann\n11:44 over Bea\n11:48 off Bea\n12:00 interval"
  stdout = """
    Day 1, 12:25, in an interval. Hawks have bowled 2.0 overs of innings 1.

    May bowl: Ann, Cat, Dee
    May not bowl:
      Bea bowled in the last over; is off the field, and would owe 12 minutes if back now.
        Earliest: over 4, once back on the field, after working off 12 minutes.
    Not until their team fields: Zoe

    """

  with_tool(() => {
    expect run_with(only_stoppages_count, book, "--at 12:25") == CommandResult { stdout }
  })
}

test "a return with no time of day has its overs as if play resumed now" with scenarios {
  juniors = `{"age_rules": [{"max_age": 13, "spell": 4, "day": 8}], "long_break": 40}`
  book = teams("13 Ann, Bea, Cat, Dee")
    + "10:00 play\n10:00 over Ann\n10:04 over Bea\n10:08 ball Ann\n"
    + "10:09 off Ann\n10:12 on Ann\n10:12 stoppage"
  stdout = """
    Day 1, 10:12, in a stoppage. Hawks have bowled 2.1 overs of innings 1.

    May bowl: Cat, Dee
    May not bowl:
      Ann owes 3 minutes.
        Earliest: over 5, after working off 3 minutes, but not in over 7; or the rest of this over, if ready in time.
      Bea bowled in the last over.
        Earliest: over 4.
    Not until their team fields: Zoe

    """

  with_tool(() => { expect run_with(juniors, book) == CommandResult { stdout } })
}

test "a bowler's limit depends on whether they got a place" with scenarios {
  book = teams("13 Ann, Bea, Cat, Dee")
    + "14:00 play\n14:00 over Ann\n14:04 over Bea\n14:08 over Ann\n14:12 over Bea\n"
    + "14:16 over Ann\n14:20 over Cat\n14:24 stoppage\n15:30 limits 9 2 1\n15:30 play"
  stdout = """
    Day 1, 15:30, in play. Hawks have bowled 6.0 overs of innings 1.

    May bowl: Dee
    May not bowl:
      Ann has reached the limit of 3 overs in an innings.
        Earliest: their team's next innings in the field.
      Bea has reached the limit of 2 overs in an innings.
        Earliest: their team's next innings in the field.
      Cat bowled in the last over.
        Earliest: over 8.
    Not until their team fields: Zoe

    """

  with_tool(() => {
    expect run_with(twenty_overs, book) == CommandResult { stdout }
  })
}

test "--plan names those who are safe, and not just eligible" with scenarios {
  book = teams("Ann, Bea, Cat") + "14:00 play\n14:00 over Ann\n14:04 over Bea\n14:08 over Ann\n"
  stdout = """
    Day 1, 14:08, in play. Hawks have bowled 3.0 overs of innings 1.

    May bowl: Bea, Cat
    May not bowl:
      Ann bowled in the last over; has reached the limit of 2 overs in an innings.
        Earliest: their team's next innings in the field.
    Not until their team fields: Zoe

    Overs bowled:
      Ann: innings 2 of 2
      Bea: innings 1 of 2
      Cat: innings 0 of 2
    Overs covered: 3 of 3
    Safe next: Cat
    Plan: 4 Cat, 5 Bea, 6 Cat

    """

  with_tool(() => {
    expect run_with(six_overs, book, "--plan") == CommandResult { stdout }
  })
}

test "--with chooses the bowlers of a long plan, and their order" with scenarios {
  competition = `{"overs": {"innings": 50, "per_bowler": 10}, `
    + `"age_rules": [{"max_age": 13, "spell": 5, "day": 10}, {"max_age": 15, "spell": 5, "day": 12}]}`
  book = teams("13 Ann Lee, 15 Bea, 15 Cat, Dee, Eve, Flo, Gia, Hal, Ivy, Jo, Kim")
    + "11:00 play\n11:00 over Ann Lee\n11:04 over Bea\n"
    + "11:08 over Ann Lee\n11:12 over Bea\n11:16 over Ann Lee\n11:20 over Bea\n"
    + "11:24 over Ann Lee\n11:28 over Bea\n11:32 over Ann Lee\n11:36 over Bea\n"
  report = """
    Day 1, 11:36, in play. Hawks have bowled 10.0 overs of innings 1.

    May bowl: Cat, Dee, Eve, Flo, Gia, Hal, Ivy, Jo, Kim
    May not bowl:
      Ann Lee has 9 overs of rest left after a spell of 5.
        Earliest: over 20.
      Bea bowled in the last over; has 10 overs of rest left after a spell of 5.
        Earliest: over 21.
    Not until their team fields: Zoe

    Overs bowled:
      Dee: innings 0 of 10
      Ann Lee: innings 5 of 10, day 5 of 10, spell 5 of 5
      Bea: innings 5 of 10, day 5 of 12, spell 5 of 5
      Cat: innings 0 of 10, day 0 of 12, spell 0 of 5
      Eve: innings 0 of 10
    Overs covered: 40 of 40
    Safe next: Dee, Cat, Eve

    """
  stdout = report
    + "Plan: 11 Dee, 12 Cat, 13 Dee, 14 Cat, 15 Dee, 16 Cat, 17 Dee, 18 Cat, 19 Dee, "
    + "20 Ann Lee, 21 Dee, 22 Ann Lee, 23 Dee, 24 Ann Lee, 25 Dee, 26 Ann Lee, 27 Dee, "
    + "28 Ann Lee, 29 Dee, 30 Bea, 31 Cat, 32 Eve, 33 Bea, 34 Eve, 35 Bea, 36 Eve, 37 Bea, "
    + "38 Eve, 39 Bea, 40 Eve, 41 Cat, 42 Eve, 43 Cat, 44 Eve, 45 Cat, 46 Eve, 47 Cat, 48 Eve, "
    + "49 Cat, 50 Eve\n"

  options = "--plan --with Dee --with 'Ann Lee' --with Bea --with Cat --with Eve"
  with_tool(() => {
    expect run_with(competition, book, options) == CommandResult { stdout }
  })
}

test "a plan gives the one extra over to whoever needs it" with scenarios {
  book = teams("Ann, Bea, Cat")
    + "14:00 play\n14:00 over Ann\n14:04 over Bea\n14:08 over Ann\n14:12 over Bea\n"
    + "14:16 stoppage\n15:30 limits 7 2 1\n15:30 play\n"
  stdout = """
    Day 1, 15:30, in play. Hawks have bowled 4.0 overs of innings 1.

    May bowl: Ann, Cat
    May not bowl:
      Bea bowled in the last over.
        Earliest: over 6, if an extra over is left.
    Not until their team fields: Zoe

    Overs bowled:
      Ann: innings 2 of 3
      Bea: innings 2 of 3
      Cat: innings 0 of 3
    Extra overs left: 1
    Overs covered: 3 of 3
    Safe next: Cat
    Plan: 5 Cat, 6 Ann, 7 Cat

    """

  with_tool(() => {
    expect run_with(twenty_overs, book, "--plan") == CommandResult { stdout }
  })
}

test "a plan waits for a rest and for time owed, after an over by someone unnamed" with scenarios {
  competition = `{"overs": {"innings": 10}, "age_rules": [{"max_age": 13, "spell": 2, "day": 4}]}`
  book = teams("13 Ann, Bea, Cat, Dee, Eve")
    + "14:00 play\n14:00 over Ann\n14:04 over Bea\n14:06 off Cat\n14:08 over Ann\n14:12 ball Eve\n"
    + "14:13 ball Eve\n14:13 ball Eve\n14:14 on Cat\n"
  stdout = """
    Day 1, 14:14, in play. Hawks have bowled 3.3 overs of innings 1.

    May bowl: Eve
    May not bowl:
      Ann bowled in the last over; has 4 overs of rest left after a spell of 2; has to wait for Eve to finish the over.
        Earliest: over 8.
      Bea has to wait for Eve to finish the over.
        Earliest: over 5.
      Cat owes 8 minutes; has to wait for Eve to finish the over.
        Earliest: over 5, not before 14:22.
      Dee has to wait for Eve to finish the over.
        Earliest: over 5.
    Not until their team fields: Zoe

    Overs bowled:
      Ann: innings 2, day 2 of 4, spell 2 of 2
      Cat: innings 0
      Bea: innings 1
      Dee: innings 0
    Overs covered: 7 of 7
    Safe next: Eve
    Plan: 4 Eve, 5 Bea, 6 Dee, 7 Bea, 8 Ann, 9 Cat, 10 Ann

    """

  options = "--plan --with Ann --with Cat --with Bea --with Dee --pace 3"
  with_tool(() => {
    expect run_with(competition, book, options) == CommandResult { stdout }
  })
}

test "a plan covers what it can without an injured bowler" with scenarios {
  book = teams("Ann, Bea, Cat")
    + "14:00 play\n14:00 over Ann\n14:04 over Bea\n14:08 ball Cat\n14:09 injured Cat\n"
  stdout = """
    Day 1, 14:09, in play. Hawks have bowled 2.1 overs of innings 1.

    May bowl: Ann
    May not bowl:
      Bea bowled in the last over.
        Earliest: over 4.
      Cat is injured.
        Earliest: over 5, once fit; or the rest of this over, if ready in time.
    Not until their team fields: Zoe

    Overs bowled:
      Ann: innings 1 of 2
      Bea: innings 1 of 2
      Cat: innings 1 of 2
    Overs covered: 2 of 4
    Safe next: Ann
    Plan: 3 Ann, 4 Bea

    """

  with_tool(() => {
    expect run_with(six_overs, book, "--plan") == CommandResult { stdout }
  })
}

test "with no innings limit, --plan gives just the figures, as of --at" with scenarios {
  competition = `{"age_rules": [{"max_age": 13, "spell": 4, "day": 8}]}`
  book = teams("13 Ann, 13 Bea, Cat, Dee")
    + "14:00 play\n14:00 over Ann\n14:04 over Bea\n"
    + "14:08 over Cat\n14:12 over Bea\n14:16 over Cat\n14:20 over Dee\n14:24 over Cat\n"
  stdout = """
    Day 1, 14:17, in play. Hawks have bowled 5.0 overs of innings 1.

    May bowl: Ann, Bea, Dee
    May not bowl:
      Cat bowled in the last over.
        Earliest: over 7.
    Not until their team fields: Zoe

    Overs bowled:
      Ann: innings 1, day 1 of 8, spell 0 of 4
      Bea: innings 2, day 2 of 8, spell 2 of 4
      Cat: innings 2
      Dee: innings 0

    """

  with_tool(() => {
    expect run_with(competition, book, "--at 14:17 --plan") == CommandResult { stdout }
  })
}

test "a plan's last lines are left out when there's nothing to put in them" with scenarios {
  book = teams("Ann, Bea, Cat") + "14:00 play\n14:00 over Ann\n"
  with_tool(() => {
    expect run_with(six_overs, book, "--plan --with Ann").stdout
      .ends_with("Overs bowled:\n  Ann: innings 1 of 2\nOvers covered: 0 of 5\n")
    expect run_with(six_overs, book + "14:04 limits 1 1 2", "--plan --with Ann").stdout
      .ends_with("Overs bowled:\n  Ann: innings 1 of 2\nExtra overs left: 2\n")
  })
}

test "a bad name or pace, or a plan that's too long, exits with 2" with scenarios {
  book = teams("Ann, Bea, Cat") + "14:00 play\n14:00 over Ann\n14:04 over Bea\n14:08 over Ann\n"
  with_tool(() => {
    for (options, message) in [
      ("--plan --with Ann --with Zoe", "Zoe isn't on the fielding team"),
      ("--plan --with Ann --with Ann", "Ann is named twice"),
      ("--plan --pace 0", "--pace must be 1 to 60 (see --help)"),
      ("--plan --pace 61", "--pace must be 1 to 60 (see --help)"),
      ("--plan --pace 1.5", "--pace has to be an integer (see --help)"),
      ("--with Ann", "--with needs --plan (see --help)"),
      ("--pace 4", "--pace needs --plan (see --help)"),
    ] {
      expect run_with(six_overs, book, options) == failure(2, message)
    }

    too_long = `{"overs": {"innings": 1004}}`
    stdout = run_with(too_long, book).stdout
      + "\nOvers bowled:\n  Ann: innings 2\n  Bea: innings 1\n  Cat: innings 0\n"
    expect run_with(too_long, book, "--plan")
      == CommandResult { ..failure(2, "a plan can't be longer than 1,000 overs"), stdout }
    expect run_with(too_long, book + "14:12 limits 1004 999 2", "--plan").stdout
      .ends_with("  Cat: innings 0 of 1000\nExtra overs left: 2\n")
    expect run_with(too_long, book, "--plan --last Zoe")
      == failure(2, "Zoe can't bowl last, as they aren't one of the plan's bowlers")
  })
}

test "--last holds an over back from the first bowler" with scenarios {
  book = teams("Ann, Bea, Cat, Dee, Eve") + "10:00 play\n"
  report = """
    Day 1, 10:00, in play. Hawks have bowled 0.0 overs of innings 1.

    May bowl: Ann, Bea, Cat, Dee, Eve
    Not until their team fields: Zoe

    Overs bowled:
      Ann: innings 0 of 4
      Bea: innings 0 of 4
      Cat: innings 0 of 4
      Dee: innings 0 of 4
      Eve: innings 0 of 4
    Overs covered: 20 of 20
    Safe next: Ann, Bea, Cat, Dee, Eve
    Safe with Ann last: Ann, Bea, Cat, Dee, Eve

    """
  stdout = report
    + "Plan: 1 Ann, 2 Bea, 3 Ann, 4 Bea, 5 Ann, 6 Bea, 7 Cat, 8 Bea, 9 Cat, 10 Dee, "
    + "11 Cat, 12 Dee, 13 Eve, 14 Cat, 15 Eve, 16 Dee, 17 Eve, 18 Dee, 19 Eve, 20 Ann\n"

  with_tool(() => {
    expect run_with(twenty_overs, book, "--plan --last Ann") == CommandResult { stdout }
  })
}

test "--last names those who are safe for that finish" with scenarios {
  book = teams("Ann, Bea, Cat, Dee, Eve")
    + "10:00 play\n10:00 over Ann\n10:04 over Bea\n10:08 over Ann\n10:12 over Bea\n"
    + "10:16 over Ann\n10:20 over Dee\n10:24 over Eve\n10:28 over Dee\n10:32 over Eve\n"
    + "10:36 over Dee\n10:40 over Eve\n10:44 over Cat\n10:48 over Dee\n10:52 over Cat\n"
    + "10:56 over Bea\n11:00 over Eve\n"
  stdout = """
    Day 1, 11:00, in play. Hawks have bowled 16.0 overs of innings 1.

    May bowl: Ann, Bea, Cat
    May not bowl:
      Dee has reached the limit of 4 overs in an innings.
        Earliest: their team's next innings in the field.
      Eve bowled in the last over; has reached the limit of 4 overs in an innings.
        Earliest: their team's next innings in the field.
    Not until their team fields: Zoe

    Overs bowled:
      Ann: innings 3 of 4
      Bea: innings 3 of 4
      Cat: innings 2 of 4
      Dee: innings 4 of 4
      Eve: innings 4 of 4
    Overs covered: 4 of 4
    Safe next: Ann, Bea, Cat
    Safe with Ann last: Cat
    Plan: 17 Cat, 18 Bea, 19 Cat, 20 Ann

    """

  with_tool(() => {
    expect run_with(twenty_overs, book, "--plan --last Ann") == CommandResult { stdout }
  })
}

test "--last holds the one extra over back" with scenarios {
  book = teams("Ann, Bea, Cat, Dee, Eve")
    + "10:00 play\n10:00 over Ann\n10:04 over Bea\n10:08 over Ann\n10:12 over Bea\n"
    + "10:16 over Cat\n10:20 over Dee\n10:24 over Cat\n10:28 over Eve\n10:32 over Dee\n"
    + "10:36 stoppage\n11:10 limits 11 2 1\n"
  stdout = """
    Day 1, 11:10, in a stoppage. Hawks have bowled 9.0 overs of innings 1.

    May bowl: Ann, Bea, Cat, Eve
    May not bowl:
      Dee bowled in the last over.
        Earliest: over 11, if an extra over is left.
    Not until their team fields: Zoe

    Overs bowled:
      Ann: innings 2 of 3
      Bea: innings 2 of 3
      Cat: innings 2 of 3
      Dee: innings 2 of 3
      Eve: innings 1 of 3
    Extra overs left: 1
    Overs covered: 2 of 2
    Safe next: Ann, Bea, Cat, Eve
    Safe with Ann last: Eve
    Plan: 10 Eve, 11 Ann

    """

  with_tool(() => {
    expect run_with(twenty_overs, book, "--plan --last Ann") == CommandResult { stdout }
  })
}

test "--last lets a young bowler rest in time for the last over" with scenarios {
  competition = `{"overs": {"innings": 11}, "age_rules": [{"max_age": 13, "spell": 2, "day": 6}]}`
  book = teams("13 Ann Lee, Bea, Cat")
    + "10:00 play\n10:00 over Bea\n10:04 over Cat\n10:08 over Bea\n10:12 over Cat\n"
  stdout = """
    Day 1, 10:12, in play. Hawks have bowled 4.0 overs of innings 1.

    May bowl: Ann Lee, Bea
    May not bowl:
      Cat bowled in the last over.
        Earliest: over 6.
    Not until their team fields: Zoe

    Overs bowled:
      Ann Lee: innings 0, day 0 of 6, spell 0 of 2
      Bea: innings 2
      Cat: innings 2
    Overs covered: 7 of 7
    Safe next: Ann Lee, Bea
    Safe with Ann Lee last: Ann Lee, Bea
    Plan: 5 Ann Lee, 6 Bea, 7 Cat, 8 Bea, 9 Ann Lee, 10 Bea, 11 Ann Lee

    """

  with_tool(() => {
    expect run_with(competition, book, "--plan --last 'Ann Lee'") == CommandResult { stdout }
  })
}

test "--last works with --at, --with and --pace" with scenarios {
  competition = `{"overs": {"innings": 8, "per_bowler": 2}}`
  book = teams("Ann, Bea, Cat, Dee, Eve")
    + "10:00 play\n10:00 over Bea\n10:04 over Cat\n10:08 over Dee\n10:09 off Ann\n"
    + "10:12 over Eve\n10:16 ball Dee\n10:17 ball Dee\n10:17 on Ann\n10:20 over Dee\n"
  stdout = """
    Day 1, 10:18, in play. Hawks have bowled 4.2 overs of innings 1.

    May bowl: Dee
    May not bowl:
      Ann owes 7 minutes; has to wait for Dee to finish the over.
        Earliest: over 6, not before 10:25.
      Bea has to wait for Dee to finish the over.
        Earliest: over 6.
      Cat has to wait for Dee to finish the over.
        Earliest: over 6.
      Eve bowled in the last over; has to wait for Dee to finish the over.
        Earliest: over 6.
    Not until their team fields: Zoe

    Overs bowled:
      Ann: innings 0 of 2
      Bea: innings 1 of 2
      Cat: innings 1 of 2
    Overs covered: 4 of 4
    Safe next: Dee
    Safe with Ann last: Dee
    Plan: 5 Dee, 6 Bea, 7 Cat, 8 Ann

    """

  options = "--at 10:18 --plan --with Ann --with Bea --with Cat --pace 6 --last Ann"
  with_tool(() => {
    expect run_with(competition, book, options) == CommandResult { stdout }
  })
}

test "with no innings limit, --last changes nothing" with scenarios {
  competition = `{"overs": {"per_bowler": 4}}`
  book = teams("Ann, Bea, Cat, Dee, Eve") + "10:00 play\n10:00 over Ann\n10:04 over Bea\n"
  stdout = """
    Day 1, 10:04, in play. Hawks have bowled 2.0 overs of innings 1.

    May bowl: Ann, Cat, Dee, Eve
    May not bowl:
      Bea bowled in the last over.
        Earliest: over 4.
    Not until their team fields: Zoe

    Overs bowled:
      Ann: innings 1 of 4
      Bea: innings 1 of 4
      Cat: innings 0 of 4
      Dee: innings 0 of 4
      Eve: innings 0 of 4

    """

  with_tool(() => {
    expect run_with(competition, book, "--plan --last Ann") == CommandResult { stdout }
  })
}

test "with no overs left, --last changes nothing" with scenarios {
  book = teams("Ann, Bea, Cat") + "14:00 play\n14:00 over Ann\n14:04 limits 1 1"
  with_tool(() => {
    plain = run_with(six_overs, book, "--plan")
    expect plain.exit_code == 0 and run_with(six_overs, book, "--plan --last Bea") == plain
  })
}

test "there's no plan if the bowler can't be kept for last" with scenarios {
  book = teams("Ann, Bea, Cat") + "14:00 play\n14:00 over Ann\n14:04 over Bea\n14:08 over Ann\n"
  with_tool(() => {
    for (options, ending) in [
      ("--last Ann", "3 of 3\nSafe next: Cat\nSafe with Ann last: nobody\n"),
      ("--last Bea", "3 of 3\nSafe next: Cat\nSafe with Bea last: nobody\n"),
      ("--with Cat --last Cat", "1 of 3\nSafe next: Cat\nSafe with Cat last: nobody\n"),
      ("--with Ann --last Ann", "0 of 3\nSafe with Ann last: nobody\n"),
    ] {
      answer = run_with(six_overs, book, "--plan {options}")
      expect answer.exit_code == 0 and answer.stdout.ends_with("Overs covered: {ending}")
    }
  })
}

test "--last needs a plan, and one of its bowlers" with scenarios {
  book = teams("Ann, Bea, Cat, Dee, Eve") + "10:00 play\n10:00 over Ann\n10:04 over Bea\n"
  with_tool(() => {
    for (options, message) in [
      (
        "--plan --with Bea --with Cat --last Ann",
        "Ann can't bowl last, as they aren't one of the plan's bowlers",
      ),
      ("--plan --last Zoe", "Zoe can't bowl last, as they aren't one of the plan's bowlers"),
      ("--last Ann", "--last needs --plan (see --help)"),
    ] {
      expect run_with(twenty_overs, book, options) == failure(2, message)
    }
  })
}

test "a shortened match stays short in the second innings" with scenarios {
  book = teams("13 Ann, Bea, Cat", owls: "Xia, Yan, Zoe")
    + "10:00 limits 3 1\n10:00 play\n10:00 over Ann\n10:04 over Bea\n10:08 over Cat\n"
    + "10:12 innings Owls\n10:30 play\n10:30 over Yan\n10:34 over Zoe\n"
  stdout = """
    Day 1, 10:34, in play. Owls have bowled 2.0 overs of innings 2.

    May bowl: Xia
    May not bowl:
      Yan has reached the limit of 1 over in an innings.
        Earliest: their team's next innings in the field.
      Zoe bowled in the last over; has reached the limit of 1 over in an innings.
        Earliest: their team's next innings in the field.
    Not until their team fields: Ann, Bea, Cat

    """

  with_tool(() => {
    expect run_with(twenty_overs, book) == CommandResult { stdout }
  })
}

test "limits that come just before an innings apply to it, with every place free" with scenarios {
  book = teams("13 Ann, Bea, Cat", owls: "Xia, Yan, Zoe")
    + "10:00 play\n10:00 over Ann\n10:04 over Bea\n10:08 over Ann\n10:12 stoppage\n"
    + "11:30 limits 4 1 1\n11:30 innings Owls\n11:40 play\n11:40 over Xia\n"
  stdout = """
    Day 1, 11:40, in play. Owls have bowled 1.0 overs of innings 2.

    May bowl: Yan, Zoe
    May not bowl:
      Xia bowled in the last over.
        Earliest: over 3, if an extra over is left.
    Not until their team fields: Ann, Bea, Cat

    Overs bowled:
      Xia: innings 1 of 2
      Yan: innings 0 of 2
      Zoe: innings 0 of 2
    Extra overs left: 1
    Overs covered: 3 of 3
    Safe next: Yan, Zoe
    Plan: 2 Yan, 3 Xia, 4 Zoe

    """

  with_tool(() => {
    expect run_with(twenty_overs, book, "--plan") == CommandResult { stdout }
  })
}

test "limits that an innings has gone past are entered after the next one starts" with scenarios {
  book = teams("13 Ann, Bea, Cat", owls: "Xia, Yan, Zoe")
    + "10:00 play\n10:00 over Ann\n10:04 over Bea\n10:08 over Ann\n"
  with_tool(() => {
    expect run_with(twenty_overs, book + "11:30 limits 2 1\n11:30 innings Owls")
      == failure(1, "line 13: the innings can't be cut to less than 3 overs")
    expect run_with(twenty_overs, book + "11:30 innings Owls\n11:30 limits 2 1", "--plan").stdout
      .ends_with("Plan: 1 Xia, 2 Yan\n")
  })
}

const afternoon = "13:00 play\n13:00 over Ann\n13:04 over Bea\n13:08 over Ann\n13:12 over Bea\n"

test "--at is refused before the first entry of its day" with scenarios {
  players = teams("13 Ann, Bea, Cat", owls: "Xia, Yan, Zoe")
  one_day = players + afternoon
  two_days = players + "10:00 play\n10:00 over Cat\n10:04 stumps\n" + afternoon
  with_tool(() => {
    for (book, options, first) in [
      (one_day, "--at 1:30", "day 1, at 13:00"),
      (one_day, "--at 12:59 --plan", "day 1, at 13:00"),
      (two_days, "--at 11:30 --day 2", "day 2, at 13:00"),
      (two_days, "--at 11:30", "day 2, at 13:00"),
      (two_days, "--at 9:59 --day 1", "day 1, at 10:00"),
    ] {
      expect run_with(two_a_day, book, options)
        == failure(2, "--at is before the first entry of {first} on the 24-hour clock")
    }
  })
}

test "--at may be the first entry's own minute, in a book with Windows line ends" with scenarios {
  players = teams("13 Ann, Bea, Cat", owls: "Xia, Yan, Zoe")
  book = (players + "# Play starts after lunch.\n" + afternoon).replace("\n", "\r\n")
  stdout = """
    Day 1, 13:00, in play. Hawks have bowled 1.0 overs of innings 1.

    May bowl: Bea, Cat
    May not bowl:
      Ann bowled in the last over.
        Earliest: over 3.
    Not until their team fields: Xia, Yan, Zoe

    """

  with_tool(() => {
    expect run_with(two_a_day, book, "--at 13:00") == CommandResult { stdout }
  })
}

test "--at may be any time on a day with no entries" with scenarios {
  players = teams("13 Ann, Bea, Cat", owls: "Xia, Yan, Zoe")
  with_tool(() => {
    expect run_with(two_a_day, players, "--at 1:30").stdout
      .starts_with("Day 1, 01:30, before play. ")
    expect run_with(two_a_day, players + afternoon + "18:00 stumps", "--at 1:30 --day 2").stdout
      .starts_with("Day 2, 01:30, before play. ")
  })
}

// Each entry is the minutes since the last, or since midnight, and whether it ends the day.
type Wait = Int where 0 <= it <= 500
type Entries = List<(Wait, Bool)> where it.size <= 4

test "a report for --at never leaves out all of its day's entries" (
  entries: Entries,
  time: bowling.Time,
) with scenarios {
  var book = teams("13 Ann, Bea"), times = List<(Int, Int)>(), day = 1, now = 0
  for (minutes, is_stumps) in entries {
    now += minutes
    book.add("{bowling.clock_text(now)} {if is_stumps { "stumps" } else { "interval" }}\n")
    times.push((day, now))
    if is_stumps { (day, now) = (day + 1, 0) }
  }

  last_day = times.last()?.0 else 1
  with_tool(() => {
    for asked in 1..=day {
      first = times.filter(entry => entry.0 == asked).map(entry => entry.1).min() else 0
      for at in [Int(time), max(first - 1, 0), first] {
        options = "--at {bowling.clock_text(at)}"
        answer = run_with(no_rules, book, "{options} --day {asked}")
        if asked == last_day { expect run_with(no_rules, book, options) == answer }
        if at < first {
          expect (answer.exit_code, answer.stdout) == (2, "")
          expect answer.stderr.contains(bowling.clock_text(first))
        } else {
          expect answer.exit_code == 0 and answer.stdout.contains("May bowl: Ann, Bea\n")
        }
      }
    }
  })
}

test "two lines that are joined by a lone carriage return are refused" with scenarios {
  message = "there's a line break inside the line, and only a line feed can end one"
  players = teams("13 Ann, Bea, Cat", owls: "Xia, Yan, Zoe")
  with_tool(() => {
    book = players + "10:00 play\n# Bea is hurt\r10:05 injured Bea\n"
    expect run_with(no_rules, book) == failure(1, "line 10: {message}")
    expect run_with(no_rules, book, "--at 10:00") == failure(1, "line 10: {message}")
    expect run_with(no_rules, players.replace("Ann\n", "Ann\r")) == failure(1, "line 2: {message}")
  })
}

test "a plan that's too long leaves the report and the figures" with scenarios {
  book = teams("13 Ann, Bea, Cat", owls: "Xia, Yan, Zoe") + "10:00 play\n10:00 over Bea\n"
  stdout = """
    Day 1, 10:00, in play. Hawks have bowled 1.0 overs of innings 1.

    May bowl: Ann, Cat
    May not bowl:
      Bea bowled in the last over.
        Earliest: over 3.
    Not until their team fields: Xia, Yan, Zoe

    Overs bowled:
      Ann: innings 0
      Bea: innings 1
      Cat: innings 0

    """

  with_tool(() => {
    expect run_with(`{"overs": {"innings": 1500}}`, book, "--plan")
      == CommandResult { ..failure(2, "a plan can't be longer than 1,000 overs"), stdout }
  })
}

// Between them, these give no plan, a whole one, a short one, and each kind of refusal.
table Terms | written: Str {
  no_limit  | `{}`
  short     | `{"overs": {"innings": 6, "per_bowler": 2}}`
  too_few   | `{"overs": {"innings": 1500, "per_bowler": 2}}`
  too_long  | `{"overs": {"innings": 1500}}`
  too_hard  | `{"overs": {"innings": 1500}, "age_rules": [{"max_age": 13, "spell": 99, "day": 999}]}`
}

type Hawk = ann | bea | cat
type Hawks = List<Hawk> where it.size <= 3

fn Hawk.written(self) -> Str { ["Ann", "Bea", "Cat"][Int(self)] }

fn lines_before_plan(stdout: Str) -> List<Str> {
  stdout.lines()
    .filter(line => not line.starts_with("Safe with ") and not line.starts_with("Plan: "))
}

test "a plan only adds to the report, and --last only to the plan" (
  terms: Terms,
  off: Hawks,
  others: Hawks,
  last: Hawk,
  pace: Pace,
) with scenarios {
  leaving = Set.of(off).map(hawk => "10:00 off {hawk.written()}\n")
  book = teams("13 Ann, Bea, Cat", owls: "Xia, Yan, Zoe") + "10:00 play\n" + leaving.join("")
  named = Set.of(others + [last]).map(hawk => "--with {hawk.written()}")
  options = "--plan --pace {pace} {named.join(" ")}"
  with_tool(() => {
    usual = run_with(terms.written, book)
    planned = run_with(terms.written, book, options)
    kept = run_with(terms.written, book, "{options} --last {last.written()}")
    expect usual.exit_code == 0
    expect planned.stdout.starts_with("{usual.stdout}\nOvers bowled:\n")
    expect lines_before_plan(kept.stdout) == lines_before_plan(planned.stdout)
  })
}

test "the largest figures that the rules can hold cause no overflow" with scenarios {
  largest = """
    \{
      "overs": \{ "innings": MAX, "per_bowler": MAX },
      "time_owed": \{ "grace": MAX, "cap": MAX },
      "age_rules": [\{ "max_age": 200, "spell": MAX, "day": MAX, "rest": 255 }],
      "long_break": MAX
    }
    """.replace("MAX", "{Int.max_value()}")
  with_tool(() => {
    scenarios.write_file("rules", largest)
    expect run_command("rules demo --at 47:59").stdout
      .contains("May bowl: Ann Lee, Eve, Flo\nMay not bowl:\n  Bea has 505 overs of rest left")
    most = Int.max_value()
    stdout = run_command("rules demo").stdout
      + "\nOvers bowled:\n  Bea: innings 2 of {most}, day 2 of {most}, spell 2 of {most}\n"
    expect run_command("rules demo --plan --with Bea") == CommandResult {
      ..failure(2, "the search for a plan takes more than 20,000,000 steps"),
      stdout,
    }

    expect run_command("rules demo --plan --with Flo").stdout
      .ends_with("Overs covered: 1 of 9223372036854775798\nSafe next: Flo\nPlan: 10 Flo\n")
  })
}

test "a fault in the scorebook exits with 1" with scenarios {
  with_tool(() => {
    expect run_command(
      "rules -",
      input: teams("13 Ann, Bea") + "10:00 play\n10:00 over Bea\n10:04 wide Bea",
    ) == failure(1, "line 8: Bea may not bowl: bowled in the last over")
    scenarios.write_file("latin", [0xe9])
    expect run_command("rules latin") == failure(1, "the scorebook isn't UTF-8")
  })
}

test "a missing file or a bad rule exits with 2" with scenarios {
  with_tool(() => {
    expect run_command("x demo") == failure(2, "\"x\": no such file or folder")
    expect run_command("rules x") == failure(2, "\"x\": no such file or folder")
    scenarios.write_file("rules", `{"time_owed": {"grace": 1.5}}`)
    expect run_command("rules demo")
      == failure(2, "in the rules: \"time_owed.grace\": must be a whole number")
    scenarios.write_file("rules", `{"age_rule": []}`)
    expect run_command("rules demo")
      == failure(2, "in the rules: line 1: age_rule isn't allowed here. Did you mean age_rules?")
    scenarios.write_file("rules", `{"overs": {"per_bowler": 4, "places": 1}}`)
    expect run_command("rules demo")
      == failure(2, "in the rules: \"overs\": line 1: the name at column 29 isn't allowed here")
    rule = `{"max_age": 13, "spell": 5, "day": 10}`
    scenarios.write_file("rules", `{"age_rules": [` + "{rule}, {rule}" + `]}`)
    expect run_command("rules demo")
      == failure(2, "in the rules: there are two rules for players up to 13")
  })
}

test "lost output exits with 3" with scenarios {
  with_tool(() => {
    scenarios.write_file("long", `{"overs": {"innings": 1500}}`)
    for command in ["rules demo", "long demo --plan"] {
      process = start_command(command)
      process.close_output()
      expect process.wait_for_exit(1m) == 3
    }
  })
}
