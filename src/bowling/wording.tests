import ./bowling { OverRange, Refusal, Rest, Return, clock_text, reasons_text }

expect clock_text(545) == "09:05"
expect clock_text(1450) == "24:10"

test "every reason is given" {
  expect reasons_text([:off_field(0), :injured]) == "is off the field; is injured"
  expect reasons_text([:off_field(1)]) == "is off the field, and would owe 1 minute if back now"
  expect reasons_text([:resting(Rest { spell_overs: 5, overs_left: 9 }), :daily_limit(10)])
    == "has 9 overs of rest left after a spell of 5; has reached the limit of 10 overs in a day"
  expect Refusal.may_not_bowl("Bea", [:bowled_last_over, :owes_time(3)]).text()
    == "Bea may not bowl: bowled in the last over; owes 3 minutes"
}

test "a limit and an unfinished over are each named" {
  expect reasons_text([:innings_limit(1), :over_in_progress("Bea")])
    == "has reached the limit of 1 over in an innings; has to wait for Bea to finish the over"
  expect reasons_text([:innings_complete])
    == "has no overs left to bowl in, as the innings is complete"
}

test "a refusal says what was wrong" {
  cases: List<(Refusal, Text)> = [
    (:unknown_player("Max"), "there's no player called Max"),
    (:unknown_team("Wrens"), "there's no team called Wrens"),
    (:already_injured("Bea"), "Bea is already injured"),
    (:not_injured("Bea"), "Bea isn't injured"),
    (:already_off("Bea"), "Bea is already off the field"),
    (:already_on("Bea"), "Bea isn't off the field"),
    (:not_playing, "a ball can't be bowled until play starts"),
    (:already_playing, "play has already started"),
    (:no_overs_left, "the innings has no overs left"),
    (:overs_already_begun(2), "the innings can't be cut to less than 2 overs"),
  ]

  for (refusal, text) in cases { expect refusal.text() == text }
}

test "a return lists all that has to happen first" {
  expect Return {}.text() == "now"
  expect Return { owed: 5, time: 620, when_back: true }.text() == "10:20, once back on the field"
  expect Return { owed: 5, over: 7, time: 620, except: OverRange { first: 9, last: 11 } }.text()
    == "over 7, not before 10:20, but not in overs 9 to 11"
  expect Return { when_fit: true, except: OverRange { first: 4, last: 4 } }.text()
    == "once fit, but not in over 4"
  expect Return { when_fit: true, over: 7, may_finish_over: true }.text()
    == "over 7, once fit; or the rest of this over, if ready in time"
  expect Return { when_fit: true, over: 7, may_finish_over: true, needs_place: true }.text()
    == "over 7, once fit, if an extra over is left; or the rest of this over, if ready in time"
  expect Return { next_day: true, needs_place: true }.text() == "tomorrow, if an extra over is left"
  expect Return { next_day: true, owed: 2 }.text() == "tomorrow, after working off 2 minutes"
  expect Return { next_innings: true, next_day: true }.text()
    == "their team's next innings in the field, not before tomorrow"
}
