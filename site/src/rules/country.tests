test "only turnpikes charge, at a shilling a score, rounded up" {
  expect [1, 20, 21].map(geese => Way.kings_road.toll(geese)) == [1, 12, 13]
  expect Way.long_drift.toll(20) == 0 and Way.mill_path.toll(20) == 0
}

test "a drove starts with a choice of all three surfaces" {
  expect home.ways_out().map(way => way.surface) == [:stubble, :lane, :turnpike]
}

test "every place can be reached" (place: Place) {
  expect place == home or Way.all.any(way => way.to == place)
}

test "the distance to the fair is that of the shortest route" {
  expect fair_town.distance_to_fair() == 0
  expect Place.tollerton.distance_to_fair() == 29 * 4
  expect home.distance_to_fair() == (33 + 15 + 16 + 29) * 4
}
