// Lays out the answer for a scorer.

import ./bowling/bowling { Figures, Match, Phase, Plan, clock_text, reasons_text }

pub fn who_may_bowl(game: Match) -> Text {
  var excluded = "", batters = List<Text>(), is_anyone_resting = false
  for name in game.names() {
    reasons = game.exclusions(name) catch _ { panic("the name came from the match") }
    earliest = game.earliest_return(name) catch _ { panic("the name came from the match") }
    if reasons.any(reason => reason is :resting(_)) { is_anyone_resting = true }
    if reasons == [:batting] {
      batters.push(name)
    } else if not reasons.is_empty() {
      excluded.add("  {name} {reasons_text(reasons)}.\n    Earliest: {earliest.text()}.\n")
    }
  }

  var text = "{heading(game)}\n\n"
  text.add("May bowl: {names_text(game.eligible())}\n")
  if not excluded.is_empty() { text.add("May not bowl:\n{excluded}") }
  if not batters.is_empty() {
    text.add("Not until their team fields: {batters.join(", ")}\n")
  }

  if is_anyone_resting and game.long_break_time() is some(time) {
    text.add("If this break lasts until {clock_text(time)}, everyone will have rested.\n")
  }

  text
}

// The bowlers, and any who is kept for last, are those that the plan was made for.
pub fn overs_and_plan(game: Match, bowlers: [Text], last: Str?, plan: Plan?) -> Text {
  var text = "Overs bowled:\n"
  for name in bowlers {
    figures = game.figures(name) catch _ { panic("the plan checked the names") }
    text.add("  {name}: {figures_text(figures)}\n")
  }

  if game.extra_overs_left() is some(left) { text.add("Extra overs left: {left}\n") }

  found = plan else return text
  text.add("Overs covered: {found.covered} of {found.overs_left}\n")
  if found.covered > 0 { text.add("Safe next: {names_text(found.safe_next)}\n") }
  if last is some(name) and found.safe_with_last is some(safe) {
    text.add("Safe with {name} last: {names_text(safe)}\n")
  }

  if found.overs.is_empty() { return text }

  text.add("Plan: {found.overs.map(over => "{over.number} {over.bowler}").join(", ")}\n")
  text
}

fn names_text(names: [Text]) -> Text {
  if names.is_empty() { "nobody" } else { names.join(", ") }
}

fn figures_text(figures: Figures) -> Text {
  var text = "innings {figures.innings}"
  if figures.innings_limit is some(limit) { text.add(" of {limit}") }
  if figures.rule is some(rule) {
    text.add(", day {figures.day} of {rule.day}, spell {figures.spell} of {rule.spell}")
  }

  text
}

fn heading(game: Match) -> Text {
  over = game.over()
  bowled = "{over.number - 1}.{game.balls_in_over()}"
  "Day {game.day}, {clock_text(game.now)}, {phase_text(game.phase)}. "
    + "{game.fielding} have bowled {bowled} overs of innings {over.innings}."
}

table phase_text(phase: Phase) -> Str {
  :before_play => "before play"
  :playing     => "in play"
  :interval    => "in an interval"
  :stoppage    => "in a stoppage"
}
