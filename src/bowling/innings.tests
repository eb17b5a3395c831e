fn Innings.bowl_balls(edit self, name: Str, count: Int) {
  for _ in 0..count { _ = @bowl(name, :fair) }
}

test "an over takes six fair balls, however many wides and no-balls it has" {
  var innings = Innings.new(1)
  innings.bowl_balls("Ann", 5)
  expect not innings.bowl("Ann", :wide)
  expect not innings.bowl("Ann", :no_ball)
  expect innings.over().number == 1
  expect innings.current_bowler() == "Ann"

  expect innings.bowl("Ann", :fair)
  expect innings.over().number == 2
  expect innings.current_bowler() is none
}

test "a single wide is part of an over" {
  var innings = Innings.new(1)
  _ = innings.bowl("Ann", :wide)
  expect innings.overs_by("Ann") == 1

  innings.bowl_balls("Bea", 6)
  expect innings.bowled_in_last_over("Ann") and innings.bowled_in_last_over("Bea")
  expect not innings.bowled_in_last_over("Cat")

  innings.bowl_balls("Cat", 6)
  expect not innings.bowled_in_last_over("Ann")
}

test "a bowler who takes an over back is charged for it once" {
  var innings = Innings.new(1)
  for name in ["Ann", "Bea", "Ann"] { innings.bowl_balls(name, 1) }
  expect innings.current_bowler() == "Ann"
  expect innings.overs_by("Ann") == 1
}
