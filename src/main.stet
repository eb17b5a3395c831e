// Replays a scorebook under a competition's rules, and prints who may bowl next.

import cli
import io
import json
import system
import ./bowling/bowling { Competition, Match, Pace }
import ./report
import ./scorebook { Cutoff, EarlyCutoff, Problem, Scorebook }

// Says who may bowl the next ball of a cricket match. RULES is the competition's JSON file, and
// SCOREBOOK is the match so far, or - for standard input.
data Options {
  rules: cli.File,
  scorebook: cli.FileOrDash,
  at: Text?,            // answer as of this time, and not that of the last entry
  day: Day?,            // the day for --at, if it isn't the last entry's
  plan: Bool,           // add the overs bowled, and a plan for those that are left
  bowlers: List<Text>,  // a bowler for --plan, in order of preference (default: the fielding team)
  pace: Pace?,          // the minutes that an over takes in --plan (default: 4)
  last: Text?,          // the bowler who has the last over of the innings in --plan
}
  where at is not none or day is none, "--day needs --at",
    plan or bowlers.is_empty(), "--with needs --plan",
    plan or pace is none, "--pace needs --plan",
    plan or last is none, "--last needs --plan"

type Day = Int where it >= 1

Options is cli.Cli {
  rules as "RULES",
  scorebook as "SCOREBOOK",
  at as "--at HH:MM",
  bowlers as "--with NAME",
  pace as "--pace N",
  last as "--last NAME"
}

table FailureKind | exit_code: u8 {
  bad_scorebook   | 1
  bad_setup       | 2  // An option, a file or a rule.
  plan_too_long   | 2  // In overs, or in the steps of its search.
  output_lost     | 3
}

data Failure { kind: FailureKind, message: Text }

fn read_competition(file: cli.File) -> Competition {
  bytes = io.read(file.path()) catch e { fail Failure { kind: :bad_setup, message: "{e}" } }

  // A misspelled rule is refused, since skipping it would let through bowlers whom it should stop.
  competition = json.decode_strict<Competition>(bytes) catch e {
    fail Failure { kind: :bad_setup, message: "in the rules: {e}" }
  }

  // The match would refuse this too, but that would look like the scorebook's fault.
  if competition.repeated_age() is some(age) {
    message = "in the rules: {bowling.Refusal.repeated_age(age).text()}"
    fail Failure { kind: :bad_setup, message }
  }

  competition
}

fn read_scorebook(file: cli.FileOrDash) -> Text {
  bytes = io.reader_or_stdin(file.path()).read_all() catch e {
    fail Failure { kind: :bad_setup, message: "{e}" }
  }

  bytes.into_text() else fail Failure { kind: :bad_scorebook, message: "the scorebook isn't UTF-8" }
}

fn read_cutoff(options: Options) -> Cutoff? {
  time = scorebook.parse_time(try options.at)
    else fail Failure { kind: :bad_setup, message: "--at needs a time such as 14:05" }
  Cutoff { day: options.day, time }
}

fn replay(text: Str, competition: Competition, cutoff: Cutoff?) -> Match {
  Scorebook.parse(text).replay(competition, until: cutoff) catch e {
    match e {
      Problem(problem) => fail Failure { kind: :bad_scorebook, message: problem.text() }
      EarlyCutoff(early) => {
        time = bowling.clock_text(early.first_entry)
        message =
          "--at is before the first entry of day {early.day}, at {time} on the 24-hour clock"
        fail Failure { kind: :bad_setup, message }
      }
    }
  }
}

fn print(answer: Str) {
  io.write_stdout(answer) catch e {
    fail Failure { kind: :output_lost, message: "the output is incomplete: {e}" }
  }
}

// A bad name fails before anything is printed. A plan that's too long fails only after the lines
// that don't depend on it.
fn print_with_plan(game: Match, options: Options) {
  bowlers = if options.bowlers.is_empty() { game.fielders() } else { options.bowlers }
  pace = options.pace else bowling.default_pace
  attempt = game.attempt_plan(bowlers, pace, last: options.last) catch e {
    fail Failure { kind: :bad_setup, message: e.text() }
  }

  plan = report.overs_and_plan(game, bowlers, options.last, attempt.plan)
  print("{report.who_may_bowl(game)}\n{plan}")
  if attempt.refusal is some(reason) {
    fail Failure { kind: :plan_too_long, message: reason.text() }
  }
}

fn run(options: Options) {
  cutoff = read_cutoff(options)
  competition = read_competition(options.rules)
  game = replay(read_scorebook(options.scorebook), competition, cutoff)
  if options.plan { print_with_plan(game, options) } else { print(report.who_may_bowl(game)) }
}

fn main() -> u8 {
  options = cli.read<Options>("who-bowls") catch e { return cli.report(e) }
  run(options) catch failure {
    return io.report(failure.kind.exit_code, "who-bowls: {system.unquoted_line(failure.message)}")
  }

  0
}
