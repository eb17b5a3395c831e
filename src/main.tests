// Reading the files, and the exit codes. The tests of what the command prints are in command/.
import server/scenarios { CommandResult, run_command, start_command }
import ./command/helpers { failure, no_rules, run_with, teams, with_tool }

// This is here since only this file can name main.
pub fn on_machine(scene: fn()) { scenarios.run(main, autostart: false, scene) }

test "a fault in the scorebook exits with 1" with scenarios {
  with_tool(() => {
    expect run_command(
      "rules -",
      input: teams("13 Ann, Bea") + "10:00 play\n10:00 over Bea\n10:04 wide Bea",
    ) == failure(1, "line 8: Bea may not bowl: bowled in the last over")
    scenarios.write_file("latin", [0xe9])
    expect run_command("rules latin") == failure(1, "the scorebook isn't UTF-8")
  })
}

test "a no-ball is part of an over" with scenarios {
  book = teams("13 Ann, Bea, Cat, Dee", owls: "Yan, Zoe")
    + "10:00 play\n10:00 over Ann\n10:04 no-ball Ann\n10:08 over Bea\n"
  with_tool(() => {
    expect run_with(no_rules, book)
      == failure(1, "line 11: Ann may not bowl: bowled in the last over")
  })
}

test "two lines that are joined by a lone carriage return are refused" with scenarios {
  message = "there's a line break inside the line, and only a line feed can end one"
  players = teams("13 Ann, Bea, Cat", owls: "Xia, Yan, Zoe")
  with_tool(() => {
    book = players + "10:00 play\n# Bea is hurt\r10:05 injured Bea\n"
    expect run_with(no_rules, book) == failure(1, "line 10: {message}")
    expect run_with(no_rules, book, "--at 10:00") == failure(1, "line 10: {message}")
    expect run_with(no_rules, players.replace("Ann\n", "Ann\r")) == failure(1, "line 2: {message}")
  })
}

test "a missing file or a bad rule exits with 2" with scenarios {
  with_tool(() => {
    expect run_command("x demo") == failure(2, "\"x\": no such file or folder")
    expect run_command("rules x") == failure(2, "\"x\": no such file or folder")
    scenarios.write_file("rules", `{"time_owed": {"grace": 1.5}}`)
    expect run_command("rules demo")
      == failure(2, "in the rules: \"time_owed.grace\": must be a whole number")
    scenarios.write_file("rules", `{"age_rule": []}`)
    expect run_command("rules demo")
      == failure(2, "in the rules: line 1: age_rule isn't allowed here. Did you mean age_rules?")
    scenarios.write_file("rules", `{"overs": {"per_bowler": 4, "places": 1}}`)
    expect run_command("rules demo")
      == failure(2, "in the rules: \"overs\": line 1: the name at column 29 isn't allowed here")
    rule = `{"max_age": 13, "spell": 5, "day": 10}`
    scenarios.write_file("rules", `{"age_rules": [` + "{rule}, {rule}" + `]}`)
    expect run_command("rules demo")
      == failure(2, "in the rules: there are two rules for players up to 13")
  })
}

test "a misspelled rule is refused, even if it's otherwise whole" with scenarios {
  competition = `{"age_rule": [{"max_age": 13, "spell": 4, "day": 8}]}`
  book = teams("13 Ann, Bea, Cat, Dee", owls: "Yan, Zoe") + "10:00 play\n"
  with_tool(() => {
    expect run_with(competition, book)
      == failure(2, "in the rules: line 1: age_rule isn't allowed here. Did you mean age_rules?")
  })
}

test "the largest figures that the rules can hold cause no overflow" with scenarios {
  largest = """
    \{
      "overs": \{ "innings": MAX, "per_bowler": MAX },
      "time_owed": \{ "grace": MAX, "cap": MAX },
      "age_rules": [\{ "max_age": 200, "spell": MAX, "day": MAX, "rest": 255 }],
      "long_break": MAX
    }
    """.replace("MAX", "{Int.max_value()}")
  with_tool(() => {
    scenarios.write_file("rules", largest)
    expect run_command("rules demo --at 47:59").stdout
      .contains("May bowl: Ann Lee, Eve, Flo\nMay not bowl:\n  Bea has 505 overs of rest left")
    most = Int.max_value()
    stdout = run_command("rules demo").stdout
      + "\nOvers bowled:\n  Bea: innings 2 of {most}, day 2 of {most}, spell 2 of {most}\n"
    expect run_command("rules demo --plan --with Bea") == CommandResult {
      ..failure(2, "the search for a plan takes more than 20,000,000 steps"),
      stdout,
    }

    expect run_command("rules demo --plan --with Flo").stdout
      .ends_with("Overs covered: 1 of 9223372036854775798\nSafe next: Flo\nPlan: 10 Flo\n")
  })
}

test "lost output exits with 3" with scenarios {
  with_tool(() => {
    scenarios.write_file("long", `{"overs": {"innings": 1500}}`)
    for command in ["rules demo", "long demo --plan"] {
      process = start_command(command)
      process.close_output()
      expect process.wait_for_exit(1m) == 3
    }
  })
}
