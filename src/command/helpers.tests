// What the command's tests share. Those tests run the real main on a simulated machine.
import server/scenarios { CommandResult, run_command }
import /src/main

pub const no_rules = `{}`
pub const six_overs = `{"overs": {"innings": 6, "per_bowler": 2}}`
pub const twenty_overs = `{"overs": {"innings": 20, "per_bowler": 4}}`
pub const only_stoppages_count = `{"time_owed": {"grace": 8, "stoppages_count": true}}`
pub const two_a_day = `{"age_rules": [{"max_age": 13, "spell": 2, "day": 2}]}`

const demo_rules: [u8] = embed "../../demo/juniors.json"
const demo_book: [u8] = embed "../../demo/match.txt"

// The top of a scorebook, from lists such as "13 Ann, Bea". A player with no age is an adult.
pub fn teams(hawks: Str, owls: Str = "Zoe") -> Text {
  "team Hawks\n{player_lines(hawks)}team Owls\n{player_lines(owls)}"
}

fn player_lines(players: Str) -> Text {
  players.split_text(", ")
    .map(player => if player[0].is_digit() {
      "player {player}\n"
    } else {
      "player adult {player}\n"
    })
    .join("")
}

// The machine starts with the demo's two files, as `rules` and `demo`.
pub fn with_tool(scene: fn()) {
  main.on_machine(() => {
    scenarios.write_file("rules", demo_rules)
    scenarios.write_file("demo", demo_book)
    scene()
  })
}

pub fn run_with(competition: Str, book: Str, options: Str = "") -> CommandResult {
  scenarios.write_file("rules", competition)
  run_command("rules - {options}", input: book)
}

pub fn failure(exit_code: u8, message: Str) -> CommandResult {
  CommandResult { exit_code, stderr: "who-bowls: {message}\n" }
}
