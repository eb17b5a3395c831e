// Revised limits, and their places for an extra over.
import server/scenarios { CommandResult }
import ./helpers { failure, run_with, teams, twenty_overs, with_tool }

test "a bowler's limit depends on whether they got a place" with scenarios {
  book = teams("13 Ann, Bea, Cat, Dee")
    + "14:00 play\n14:00 over Ann\n14:04 over Bea\n14:08 over Ann\n14:12 over Bea\n"
    + "14:16 over Ann\n14:20 over Cat\n14:24 stoppage\n15:30 limits 9 2 1\n15:30 play"
  stdout = """
    Day 1, 15:30, in play. Hawks have bowled 6.0 overs of innings 1.

    May bowl: Dee
    May not bowl:
      Ann has reached the limit of 3 overs in an innings.
        Earliest: their team's next innings in the field.
      Bea has reached the limit of 2 overs in an innings.
        Earliest: their team's next innings in the field.
      Cat bowled in the last over.
        Earliest: over 8.
    Not until their team fields: Zoe

    """

  with_tool(() => {
    expect run_with(twenty_overs, book) == CommandResult { stdout }
  })
}

test "a shortened match stays short in the second innings" with scenarios {
  book = teams("13 Ann, Bea, Cat", owls: "Xia, Yan, Zoe")
    + "10:00 limits 3 1\n10:00 play\n10:00 over Ann\n10:04 over Bea\n10:08 over Cat\n"
    + "10:12 innings Owls\n10:30 play\n10:30 over Yan\n10:34 over Zoe\n"
  stdout = """
    Day 1, 10:34, in play. Owls have bowled 2.0 overs of innings 2.

    May bowl: Xia
    May not bowl:
      Yan has reached the limit of 1 over in an innings.
        Earliest: their team's next innings in the field.
      Zoe bowled in the last over; has reached the limit of 1 over in an innings.
        Earliest: their team's next innings in the field.
    Not until their team fields: Ann, Bea, Cat

    """

  with_tool(() => {
    expect run_with(twenty_overs, book) == CommandResult { stdout }
  })
}

test "limits that come just before an innings apply to it, with every place free" with scenarios {
  book = teams("13 Ann, Bea, Cat", owls: "Xia, Yan, Zoe")
    + "10:00 play\n10:00 over Ann\n10:04 over Bea\n10:08 over Ann\n10:12 stoppage\n"
    + "11:30 limits 4 1 1\n11:30 innings Owls\n11:40 play\n11:40 over Xia\n"
  stdout = """
    Day 1, 11:40, in play. Owls have bowled 1.0 overs of innings 2.

    May bowl: Yan, Zoe
    May not bowl:
      Xia bowled in the last over.
        Earliest: over 3, if an extra over is left.
    Not until their team fields: Ann, Bea, Cat

    Overs bowled:
      Xia: innings 1 of 2
      Yan: innings 0 of 2
      Zoe: innings 0 of 2
    Extra overs left: 1
    Overs covered: 3 of 3
    Safe next: Yan, Zoe
    Plan: 2 Yan, 3 Xia, 4 Zoe

    """

  with_tool(() => {
    expect run_with(twenty_overs, book, "--plan") == CommandResult { stdout }
  })
}

test "limits that an innings has gone past are entered after the next one starts" with scenarios {
  book = teams("13 Ann, Bea, Cat", owls: "Xia, Yan, Zoe")
    + "10:00 play\n10:00 over Ann\n10:04 over Bea\n10:08 over Ann\n"
  with_tool(() => {
    expect run_with(twenty_overs, book + "11:30 limits 2 1\n11:30 innings Owls")
      == failure(1, "line 13: the innings can't be cut to less than 3 overs")
    expect run_with(twenty_overs, book + "11:30 innings Owls\n11:30 limits 2 1", "--plan").stdout
      .ends_with("Plan: 1 Xia, 2 Yan\n")
  })
}
