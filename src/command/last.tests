// Keeping a bowler for the last over, with --last.
import server/scenarios { CommandResult }
import ./helpers { failure, run_with, six_overs, teams, twenty_overs, with_tool }

test "--last holds an over back from the first bowler" with scenarios {
  book = teams("Ann, Bea, Cat, Dee, Eve") + "10:00 play\n"
  report = """
    Day 1, 10:00, in play. Hawks have bowled 0.0 overs of innings 1.

    May bowl: Ann, Bea, Cat, Dee, Eve
    Not until their team fields: Zoe

    Overs bowled:
      Ann: innings 0 of 4
      Bea: innings 0 of 4
      Cat: innings 0 of 4
      Dee: innings 0 of 4
      Eve: innings 0 of 4
    Overs covered: 20 of 20
    Safe next: Ann, Bea, Cat, Dee, Eve
    Safe with Ann last: Ann, Bea, Cat, Dee, Eve

    """
  stdout = report
    + "Plan: 1 Ann, 2 Bea, 3 Ann, 4 Bea, 5 Ann, 6 Bea, 7 Cat, 8 Bea, 9 Cat, 10 Dee, "
    + "11 Cat, 12 Dee, 13 Eve, 14 Cat, 15 Eve, 16 Dee, 17 Eve, 18 Dee, 19 Eve, 20 Ann\n"

  with_tool(() => {
    expect run_with(twenty_overs, book, "--plan --last Ann") == CommandResult { stdout }
  })
}

// These are README.md's example.
const example_rules: [u8] = embed "../../demo/twenty_overs.json"
const example_book: [u8] = embed "../../demo/four_left.txt"

test "--last names those who are safe for that finish" with scenarios {
  stdout = """
    Day 1, 11:00, in play. Hawks have bowled 16.0 overs of innings 1.

    May bowl: Ann, Bea, Cat
    May not bowl:
      Dee has reached the limit of 4 overs in an innings.
        Earliest: their team's next innings in the field.
      Eve bowled in the last over; has reached the limit of 4 overs in an innings.
        Earliest: their team's next innings in the field.
    Not until their team fields: Zoe

    Overs bowled:
      Ann: innings 3 of 4
      Bea: innings 3 of 4
      Cat: innings 2 of 4
      Dee: innings 4 of 4
      Eve: innings 4 of 4
    Overs covered: 4 of 4
    Safe next: Ann, Bea, Cat
    Safe with Ann last: Cat
    Plan: 17 Cat, 18 Bea, 19 Cat, 20 Ann

    """

  with_tool(() => {
    scenarios.write_file("rules", example_rules)
    scenarios.write_file("book", example_book)
    expect scenarios.run_command("rules book --plan --last Ann") == CommandResult { stdout }
  })
}

test "--last holds the one extra over back" with scenarios {
  book = teams("Ann, Bea, Cat, Dee, Eve")
    + "10:00 play\n10:00 over Ann\n10:04 over Bea\n10:08 over Ann\n10:12 over Bea\n"
    + "10:16 over Cat\n10:20 over Dee\n10:24 over Cat\n10:28 over Eve\n10:32 over Dee\n"
    + "10:36 stoppage\n11:10 limits 11 2 1\n"
  stdout = """
    Day 1, 11:10, in a stoppage. Hawks have bowled 9.0 overs of innings 1.

    May bowl: Ann, Bea, Cat, Eve
    May not bowl:
      Dee bowled in the last over.
        Earliest: over 11, if an extra over is left.
    Not until their team fields: Zoe

    Overs bowled:
      Ann: innings 2 of 3
      Bea: innings 2 of 3
      Cat: innings 2 of 3
      Dee: innings 2 of 3
      Eve: innings 1 of 3
    Extra overs left: 1
    Overs covered: 2 of 2
    Safe next: Ann, Bea, Cat, Eve
    Safe with Ann last: Eve
    Plan: 10 Eve, 11 Ann

    """

  with_tool(() => {
    expect run_with(twenty_overs, book, "--plan --last Ann") == CommandResult { stdout }
  })
}

test "--last lets a young bowler rest in time for the last over" with scenarios {
  competition = `{"overs": {"innings": 11}, "age_rules": [{"max_age": 13, "spell": 2, "day": 6}]}`
  book = teams("13 Ann Lee, Bea, Cat")
    + "10:00 play\n10:00 over Bea\n10:04 over Cat\n10:08 over Bea\n10:12 over Cat\n"
  stdout = """
    Day 1, 10:12, in play. Hawks have bowled 4.0 overs of innings 1.

    May bowl: Ann Lee, Bea
    May not bowl:
      Cat bowled in the last over.
        Earliest: over 6.
    Not until their team fields: Zoe

    Overs bowled:
      Ann Lee: innings 0, day 0 of 6, spell 0 of 2
      Bea: innings 2
      Cat: innings 2
    Overs covered: 7 of 7
    Safe next: Ann Lee, Bea
    Safe with Ann Lee last: Ann Lee, Bea
    Plan: 5 Ann Lee, 6 Bea, 7 Cat, 8 Bea, 9 Ann Lee, 10 Bea, 11 Ann Lee

    """

  with_tool(() => {
    expect run_with(competition, book, "--plan --last 'Ann Lee'") == CommandResult { stdout }
  })
}

test "--last works with --at, --with and --pace" with scenarios {
  competition = `{"overs": {"innings": 8, "per_bowler": 2}}`
  book = teams("Ann, Bea, Cat, Dee, Eve")
    + "10:00 play\n10:00 over Bea\n10:04 over Cat\n10:08 over Dee\n10:09 off Ann\n"
    + "10:12 over Eve\n10:16 ball Dee\n10:17 ball Dee\n10:17 on Ann\n10:20 over Dee\n"
  stdout = """
    Day 1, 10:18, in play. Hawks have bowled 4.2 overs of innings 1.

    May bowl: Dee
    May not bowl:
      Ann owes 7 minutes; has to wait for Dee to finish the over.
        Earliest: over 6, not before 10:25.
      Bea has to wait for Dee to finish the over.
        Earliest: over 6.
      Cat has to wait for Dee to finish the over.
        Earliest: over 6.
      Eve bowled in the last over; has to wait for Dee to finish the over.
        Earliest: over 6.
    Not until their team fields: Zoe

    Overs bowled:
      Ann: innings 0 of 2
      Bea: innings 1 of 2
      Cat: innings 1 of 2
    Overs covered: 4 of 4
    Safe next: Dee
    Safe with Ann last: Dee
    Plan: 5 Dee, 6 Bea, 7 Cat, 8 Ann

    """

  options = "--at 10:18 --plan --with Ann --with Bea --with Cat --pace 6 --last Ann"
  with_tool(() => {
    expect run_with(competition, book, options) == CommandResult { stdout }
  })
}

test "with no innings limit, --last changes nothing" with scenarios {
  competition = `{"overs": {"per_bowler": 4}}`
  book = teams("Ann, Bea, Cat, Dee, Eve") + "10:00 play\n10:00 over Ann\n10:04 over Bea\n"
  stdout = """
    Day 1, 10:04, in play. Hawks have bowled 2.0 overs of innings 1.

    May bowl: Ann, Cat, Dee, Eve
    May not bowl:
      Bea bowled in the last over.
        Earliest: over 4.
    Not until their team fields: Zoe

    Overs bowled:
      Ann: innings 1 of 4
      Bea: innings 1 of 4
      Cat: innings 0 of 4
      Dee: innings 0 of 4
      Eve: innings 0 of 4

    """

  with_tool(() => {
    expect run_with(competition, book, "--plan --last Ann") == CommandResult { stdout }
  })
}

test "with no overs left, --last changes nothing" with scenarios {
  book = teams("Ann, Bea, Cat") + "14:00 play\n14:00 over Ann\n14:04 limits 1 1"
  with_tool(() => {
    plain = run_with(six_overs, book, "--plan")
    expect plain.exit_code == 0 and run_with(six_overs, book, "--plan --last Bea") == plain
  })
}

test "there's no plan if the bowler can't be kept for last" with scenarios {
  book = teams("Ann, Bea, Cat") + "14:00 play\n14:00 over Ann\n14:04 over Bea\n14:08 over Ann\n"
  with_tool(() => {
    for (options, ending) in [
      ("--last Ann", "3 of 3\nSafe next: Cat\nSafe with Ann last: nobody\n"),
      ("--last Bea", "3 of 3\nSafe next: Cat\nSafe with Bea last: nobody\n"),
      ("--with Cat --last Cat", "1 of 3\nSafe next: Cat\nSafe with Cat last: nobody\n"),
      ("--with Ann --last Ann", "0 of 3\nSafe with Ann last: nobody\n"),
    ] {
      answer = run_with(six_overs, book, "--plan {options}")
      expect answer.exit_code == 0 and answer.stdout.ends_with("Overs covered: {ending}")
    }
  })
}

test "nobody is safe if the kept bowler is needed sooner" with scenarios {
  competition = `{"overs": {"innings": 6, "per_bowler": 2}}`
  book = teams("13 Ann, Bea, Cat, Dee", owls: "Yan, Zoe")
    + "10:00 play\n10:00 over Ann\n10:04 over Bea\n10:08 over Ann\n"
  stdout = """
    Day 1, 10:08, in play. Hawks have bowled 3.0 overs of innings 1.

    May bowl: Bea, Cat, Dee
    May not bowl:
      Ann bowled in the last over; has reached the limit of 2 overs in an innings.
        Earliest: their team's next innings in the field.
    Not until their team fields: Yan, Zoe

    Overs bowled:
      Bea: innings 1 of 2
      Cat: innings 0 of 2
    Overs covered: 3 of 3
    Safe next: Cat
    Safe with Bea last: nobody

    """

  with_tool(() => {
    expect run_with(competition, book, "--plan --with Bea --with Cat --last Bea")
      == CommandResult { stdout }
  })
}

test "--last needs a plan, and one of its bowlers" with scenarios {
  book = teams("Ann, Bea, Cat, Dee, Eve") + "10:00 play\n10:00 over Ann\n10:04 over Bea\n"
  with_tool(() => {
    for (options, message) in [
      (
        "--plan --with Bea --with Cat --last Ann",
        "Ann can't bowl last, as they aren't one of the plan's bowlers",
      ),
      ("--plan --last Zoe", "Zoe can't bowl last, as they aren't one of the plan's bowlers"),
      ("--last Ann", "--last needs --plan (see --help)"),
    ] {
      expect run_with(twenty_overs, book, options) == failure(2, message)
    }
  })
}
