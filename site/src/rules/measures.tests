test "money is written in pounds, shillings and pence" {
  expect [0, 11, 12, 239, 240, 245, 294].map(money)
    == ["0d", "11d", "1s", "19s 11d", "£1", "£1 5d", "£1 4s 6d"]
  expect money(-30) == "−2s 6d"
}

test "weight is written in pounds and ounces" {
  expect [0, 15, 16, 165].map(weight) == ["0 oz", "15 oz", "1 lb", "10 lb 5 oz"]
}

test "distances and prices are written with fractions" {
  expect [0, 1, 4, 6, 23].map(miles) == ["0 miles", "¼ mile", "1 mile", "1½ miles", "5¾ miles"]
  expect price_a_pound(9) == "2¼d a lb"
}
