// The figures and the plan that --plan adds.
import server/scenarios { CommandResult }
import /src/bowling/bowling { Pace }
import ./helpers { failure, run_with, six_overs, teams, twenty_overs, with_tool }

test "--plan names those who are safe, and not just eligible" with scenarios {
  book = teams("Ann, Bea, Cat") + "14:00 play\n14:00 over Ann\n14:04 over Bea\n14:08 over Ann\n"
  stdout = """
    Day 1, 14:08, in play. Hawks have bowled 3.0 overs of innings 1.

    May bowl: Bea, Cat
    May not bowl:
      Ann bowled in the last over; has reached the limit of 2 overs in an innings.
        Earliest: their team's next innings in the field.
    Not until their team fields: Zoe

    Overs bowled:
      Ann: innings 2 of 2
      Bea: innings 1 of 2
      Cat: innings 0 of 2
    Overs covered: 3 of 3
    Safe next: Cat
    Plan: 4 Cat, 5 Bea, 6 Cat

    """

  with_tool(() => {
    expect run_with(six_overs, book, "--plan") == CommandResult { stdout }
  })
}

test "--with chooses the bowlers of a long plan, and their order" with scenarios {
  competition = `{"overs": {"innings": 50, "per_bowler": 10}, `
    + `"age_rules": [{"max_age": 13, "spell": 5, "day": 10}, {"max_age": 15, "spell": 5, "day": 12}]}`
  book = teams("13 Ann Lee, 15 Bea, 15 Cat, Dee, Eve, Flo, Gia, Hal, Ivy, Jo, Kim")
    + "11:00 play\n11:00 over Ann Lee\n11:04 over Bea\n"
    + "11:08 over Ann Lee\n11:12 over Bea\n11:16 over Ann Lee\n11:20 over Bea\n"
    + "11:24 over Ann Lee\n11:28 over Bea\n11:32 over Ann Lee\n11:36 over Bea\n"
  report = """
    Day 1, 11:36, in play. Hawks have bowled 10.0 overs of innings 1.

    May bowl: Cat, Dee, Eve, Flo, Gia, Hal, Ivy, Jo, Kim
    May not bowl:
      Ann Lee has 9 overs of rest left after a spell of 5.
        Earliest: over 20.
      Bea bowled in the last over; has 10 overs of rest left after a spell of 5.
        Earliest: over 21.
    Not until their team fields: Zoe

    Overs bowled:
      Dee: innings 0 of 10
      Ann Lee: innings 5 of 10, day 5 of 10, spell 5 of 5
      Bea: innings 5 of 10, day 5 of 12, spell 5 of 5
      Cat: innings 0 of 10, day 0 of 12, spell 0 of 5
      Eve: innings 0 of 10
    Overs covered: 40 of 40
    Safe next: Dee, Cat, Eve

    """
  stdout = report
    + "Plan: 11 Dee, 12 Cat, 13 Dee, 14 Cat, 15 Dee, 16 Cat, 17 Dee, 18 Cat, 19 Dee, "
    + "20 Ann Lee, 21 Dee, 22 Ann Lee, 23 Dee, 24 Ann Lee, 25 Dee, 26 Ann Lee, 27 Dee, "
    + "28 Ann Lee, 29 Dee, 30 Bea, 31 Cat, 32 Eve, 33 Bea, 34 Eve, 35 Bea, 36 Eve, 37 Bea, "
    + "38 Eve, 39 Bea, 40 Eve, 41 Cat, 42 Eve, 43 Cat, 44 Eve, 45 Cat, 46 Eve, 47 Cat, 48 Eve, "
    + "49 Cat, 50 Eve\n"

  options = "--plan --with Dee --with 'Ann Lee' --with Bea --with Cat --with Eve"
  with_tool(() => {
    expect run_with(competition, book, options) == CommandResult { stdout }
  })
}

test "a plan gives the one extra over to whoever needs it" with scenarios {
  book = teams("Ann, Bea, Cat")
    + "14:00 play\n14:00 over Ann\n14:04 over Bea\n14:08 over Ann\n14:12 over Bea\n"
    + "14:16 stoppage\n15:30 limits 7 2 1\n15:30 play\n"
  stdout = """
    Day 1, 15:30, in play. Hawks have bowled 4.0 overs of innings 1.

    May bowl: Ann, Cat
    May not bowl:
      Bea bowled in the last over.
        Earliest: over 6, if an extra over is left.
    Not until their team fields: Zoe

    Overs bowled:
      Ann: innings 2 of 3
      Bea: innings 2 of 3
      Cat: innings 0 of 3
    Extra overs left: 1
    Overs covered: 3 of 3
    Safe next: Cat
    Plan: 5 Cat, 6 Ann, 7 Cat

    """

  with_tool(() => {
    expect run_with(twenty_overs, book, "--plan") == CommandResult { stdout }
  })
}

test "a plan waits for a rest and for time owed, after an over by someone unnamed" with scenarios {
  competition = `{"overs": {"innings": 10}, "age_rules": [{"max_age": 13, "spell": 2, "day": 4}]}`
  book = teams("13 Ann, Bea, Cat, Dee, Eve")
    + "14:00 play\n14:00 over Ann\n14:04 over Bea\n14:06 off Cat\n14:08 over Ann\n14:12 ball Eve\n"
    + "14:13 ball Eve\n14:13 ball Eve\n14:14 on Cat\n"
  stdout = """
    Day 1, 14:14, in play. Hawks have bowled 3.3 overs of innings 1.

    May bowl: Eve
    May not bowl:
      Ann bowled in the last over; has 4 overs of rest left after a spell of 2; has to wait for Eve to finish the over.
        Earliest: over 8.
      Bea has to wait for Eve to finish the over.
        Earliest: over 5.
      Cat owes 8 minutes; has to wait for Eve to finish the over.
        Earliest: over 5, not before 14:22.
      Dee has to wait for Eve to finish the over.
        Earliest: over 5.
    Not until their team fields: Zoe

    Overs bowled:
      Ann: innings 2, day 2 of 4, spell 2 of 2
      Cat: innings 0
      Bea: innings 1
      Dee: innings 0
    Overs covered: 7 of 7
    Safe next: Eve
    Plan: 4 Eve, 5 Bea, 6 Dee, 7 Bea, 8 Ann, 9 Cat, 10 Ann

    """

  options = "--plan --with Ann --with Cat --with Bea --with Dee --pace 3"
  with_tool(() => {
    expect run_with(competition, book, options) == CommandResult { stdout }
  })
}

test "an over that changed hands counts for both of its bowlers" with scenarios {
  competition = `{"overs": {"innings": 10, "per_bowler": 2}}`
  book = teams("13 Ann, Bea, Cat, Dee", owls: "Yan, Zoe")
    + "10:00 play\n10:00 over Ann\n10:04 wide Bea\n10:04 injured Bea\n10:05 no-ball Cat\n"
    + "10:05 ball Cat\n10:06 fit Bea\n10:07 over Cat\n"
  stdout = """
    Day 1, 10:07, in play. Hawks have bowled 2.0 overs of innings 1.

    May bowl: Ann, Dee
    May not bowl:
      Bea bowled in the last over.
        Earliest: over 4.
      Cat bowled in the last over.
        Earliest: over 4.
    Not until their team fields: Yan, Zoe

    Overs bowled:
      Ann: innings 1 of 2
      Bea: innings 1 of 2
      Cat: innings 1 of 2
      Dee: innings 0 of 2
    Overs covered: 5 of 8
    Safe next: Ann, Dee
    Plan: 3 Ann, 4 Bea, 5 Dee, 6 Cat, 7 Dee

    """

  with_tool(() => {
    expect run_with(competition, book, "--plan") == CommandResult { stdout }
  })
}

test "a plan covers what it can without an injured bowler" with scenarios {
  book = teams("Ann, Bea, Cat")
    + "14:00 play\n14:00 over Ann\n14:04 over Bea\n14:08 ball Cat\n14:09 injured Cat\n"
  stdout = """
    Day 1, 14:09, in play. Hawks have bowled 2.1 overs of innings 1.

    May bowl: Ann
    May not bowl:
      Bea bowled in the last over.
        Earliest: over 4.
      Cat is injured.
        Earliest: over 5, once fit; or the rest of this over, if ready in time.
    Not until their team fields: Zoe

    Overs bowled:
      Ann: innings 1 of 2
      Bea: innings 1 of 2
      Cat: innings 1 of 2
    Overs covered: 2 of 4
    Safe next: Ann
    Plan: 3 Ann, 4 Bea

    """

  with_tool(() => {
    expect run_with(six_overs, book, "--plan") == CommandResult { stdout }
  })
}

test "with no innings limit, --plan gives just the figures, as of --at" with scenarios {
  competition = `{"age_rules": [{"max_age": 13, "spell": 4, "day": 8}]}`
  book = teams("13 Ann, 13 Bea, Cat, Dee")
    + "14:00 play\n14:00 over Ann\n14:04 over Bea\n"
    + "14:08 over Cat\n14:12 over Bea\n14:16 over Cat\n14:20 over Dee\n14:24 over Cat\n"
  stdout = """
    Day 1, 14:17, in play. Hawks have bowled 5.0 overs of innings 1.

    May bowl: Ann, Bea, Dee
    May not bowl:
      Cat bowled in the last over.
        Earliest: over 7.
    Not until their team fields: Zoe

    Overs bowled:
      Ann: innings 1, day 1 of 8, spell 0 of 4
      Bea: innings 2, day 2 of 8, spell 2 of 4
      Cat: innings 2
      Dee: innings 0

    """

  with_tool(() => {
    expect run_with(competition, book, "--at 14:17 --plan") == CommandResult { stdout }
  })
}

test "a plan's last lines are left out when there's nothing to put in them" with scenarios {
  book = teams("Ann, Bea, Cat") + "14:00 play\n14:00 over Ann\n"
  with_tool(() => {
    expect run_with(six_overs, book, "--plan --with Ann").stdout
      .ends_with("Overs bowled:\n  Ann: innings 1 of 2\nOvers covered: 0 of 5\n")
    expect run_with(six_overs, book + "14:04 limits 1 1 2", "--plan --with Ann").stdout
      .ends_with("Overs bowled:\n  Ann: innings 1 of 2\nExtra overs left: 2\n")
  })
}

test "a bad name or pace exits with 2" with scenarios {
  book = teams("Ann, Bea, Cat") + "14:00 play\n14:00 over Ann\n14:04 over Bea\n14:08 over Ann\n"
  with_tool(() => {
    for (options, message) in [
      ("--plan --with Ann --with Zoe", "Zoe isn't on the fielding team"),
      ("--plan --with Ann --with Ann", "Ann is named twice"),
      ("--plan --pace 0", "--pace must be 1 to 60 (see --help)"),
      ("--plan --pace 61", "--pace must be 1 to 60 (see --help)"),
      ("--plan --pace 1.5", "--pace has to be an integer (see --help)"),
      ("--with Ann", "--with needs --plan (see --help)"),
      ("--pace 4", "--pace needs --plan (see --help)"),
    ] {
      expect run_with(six_overs, book, options) == failure(2, message)
    }

    // A bad name comes first, even if the plan would have been refused.
    expect run_with(`{"overs": {"innings": 1004}}`, book, "--plan --last Zoe")
      == failure(2, "Zoe can't bowl last, as they aren't one of the plan's bowlers")
  })
}

test "a plan that's too long leaves the report and the figures" with scenarios {
  book = teams("13 Ann, Bea, Cat", owls: "Xia, Yan, Zoe") + "10:00 play\n10:00 over Bea\n"
  stdout = """
    Day 1, 10:00, in play. Hawks have bowled 1.0 overs of innings 1.

    May bowl: Ann, Cat
    May not bowl:
      Bea bowled in the last over.
        Earliest: over 3.
    Not until their team fields: Xia, Yan, Zoe

    Overs bowled:
      Ann: innings 0
      Bea: innings 1
      Cat: innings 0

    """

  refused = failure(2, "a plan can't be longer than 1,000 overs")
  with_tool(() => {
    expect run_with(`{"overs": {"innings": 1500}}`, book, "--plan")
      == CommandResult { ..refused, stdout }

    // These leave just one over too many.
    just_over = `{"overs": {"innings": 1004}}`
    three_overs =
      teams("Ann, Bea, Cat") + "14:00 play\n14:00 over Ann\n14:04 over Bea\n14:08 over Ann\n"
    figures = "\nOvers bowled:\n  Ann: innings 2\n  Bea: innings 1\n  Cat: innings 0\n"
    expect run_with(just_over, three_overs, "--plan")
      == CommandResult { ..refused, stdout: run_with(just_over, three_overs).stdout + figures }
    expect run_with(just_over, three_overs + "14:12 limits 1004 999 2", "--plan").stdout
      .ends_with("  Cat: innings 0 of 1000\nExtra overs left: 2\n")
  })
}

// Between them, these give no plan, a whole one, a short one, and each kind of refusal.
table Terms | written: Str {
  no_limit  | `{}`
  short     | `{"overs": {"innings": 6, "per_bowler": 2}}`
  too_few   | `{"overs": {"innings": 1500, "per_bowler": 2}}`
  too_long  | `{"overs": {"innings": 1500}}`
  too_hard  | `{"overs": {"innings": 1500}, "age_rules": [{"max_age": 13, "spell": 99, "day": 999}]}`
}

type Hawk = ann | bea | cat
type Hawks = List<Hawk> where it.size <= 3

fn Hawk.written(self) -> Str { ["Ann", "Bea", "Cat"][Int(self)] }

fn lines_before_plan(stdout: Str) -> List<Str> {
  stdout.lines()
    .filter(line => not line.starts_with("Safe with ") and not line.starts_with("Plan: "))
}

test "a plan only adds to the report, and --last only to the plan" (
  terms: Terms,
  off: Hawks,
  others: Hawks,
  last: Hawk,
  pace: Pace,
) with scenarios {
  leaving = Set.of(off).map(hawk => "10:00 off {hawk.written()}\n")
  book = teams("13 Ann, Bea, Cat", owls: "Xia, Yan, Zoe") + "10:00 play\n" + leaving.join("")
  named = Set.of(others + [last]).map(hawk => "--with {hawk.written()}")
  options = "--plan --pace {pace} {named.join(" ")}"
  with_tool(() => {
    usual = run_with(terms.written, book)
    planned = run_with(terms.written, book, options)
    kept = run_with(terms.written, book, "{options} --last {last.written()}")
    expect usual.exit_code == 0
    expect planned.stdout.starts_with("{usual.stdout}\nOvers bowled:\n")
    expect lines_before_plan(kept.stdout) == lines_before_plan(planned.stdout)
  })
}
