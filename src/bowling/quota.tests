test "a place that's free, or already held, adds one over to the limit" {
  cases: List<(Int, Int?, i128, i128)> = [
    // The overs bowled and the places left, and then the limit and the overs left.
    (3, none, 4, 1),
    (5, none, 4, 0),
    (3, 1, 5, 2),
    (4, 2, 5, 1),
    (4, 0, 4, 0),
    (5, 0, 5, 0),
    (7, 1, 5, 0),
  ]

  for (overs, places_left, limit, left) in cases {
    quota = Quota { overs, plain: 4 }
    expect (quota.limit(places_left), quota.overs_left(places_left)) == (limit, left)
  }
}

test "only an over past the plain limit needs a place" {
  quota = Quota { overs: 3, plain: 4 }
  expect not quota.needs_place_for(1) and quota.needs_place_for(2)
  expect not Quota { overs: 5, plain: 4 }.needs_place_for(0)
  expect not Quota { overs: 0, plain: Int.max_value() }.needs_place_for(Int.max_value())
}
