test "only turnpikes charge, at a shilling a score, rounded up" {
  expect [1, 20, 21].map(geese => Way.kings_road.toll(geese)) == [1, 12, 13]
  expect Way.long_drift.toll(20) == 0 and Way.mill_path.toll(20) == 0
}

test "a drove starts with a choice of all three surfaces" {
  expect home.ways_out().map(way => way.surface) == [:stubble, :lane, :turnpike]
}

test "every place can be reached" (place: Place) {
  expect place == home or Way.all.any(way => way.to == place)
}

test "the distance to the fair is that of the shortest route" {
  expect fair_town.distance_to_fair() == 0
  expect Place.tollerton.distance_to_fair() == 29 * 4
  expect home.distance_to_fair() == (33 + 15 + 16 + 29) * 4
}

test "a town is as far as the shortest route to it, and no route leads back or across" {
  expect home.distance_to(:otterford) == 33 * 4
    and home.distance_to(:quilling) == (19 + 16 + 18) * 4
  expect Place.saltby.distance_to(:saltby) == 0
  expect not Place.otterford.leads_to(:saltby) and not Place.sheafley.leads_to(:maltham)
}
