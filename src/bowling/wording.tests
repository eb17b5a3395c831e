import ./bowling { OverRange, Refusal, Rest, Return, clock_text, reasons_text }

expect clock_text(545) == "09:05"
expect clock_text(1450) == "24:10"

test "every reason is given" {
  expect reasons_text([:off_field(0), :injured]) == "is off the field; is injured"
  expect reasons_text([:off_field(1)]) == "is off the field, and would owe 1 minute if back now"
  expect reasons_text([:resting(Rest { spell_overs: 5, overs_left: 9 }), :daily_limit(10)])
    == "has 9 overs of rest left after a spell of 5; has reached the limit of 10 overs in a day"
  expect Refusal.may_not_bowl("Bea", [:bowled_last_over, :owes_time(3)]).text()
    == "Bea may not bowl: bowled in the last over; owes 3 minutes"
}

test "a return lists all that has to happen first" {
  expect Return {}.text() == "now"
  expect Return { owed: 5, time: 620, when_back: true }.text() == "10:20, once back on the field"
  expect Return { owed: 5, over: 7, time: 620, except: OverRange { first: 9, last: 11 } }.text()
    == "over 7, not before 10:20, but not in overs 9 to 11"
  expect Return { when_fit: true, except: OverRange { first: 4, last: 4 } }.text()
    == "once fit, but not in over 4"
  expect Return { next_day: true, owed: 2 }.text() == "tomorrow, after working off 2 minutes"
  expect Return { next_innings: true, next_day: true }.text()
    == "their team's next innings in the field, not before tomorrow"
}
