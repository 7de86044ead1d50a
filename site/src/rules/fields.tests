// Every field has this grade. It's here since only this module can build a Countryside.
pub fn land_in(heart: Heart) -> Countryside {
  Countryside { grazed: Map.of(Farm.all, farm => (farm, Field { farm, heart })) }
}

// Mill Field has 18 acres, and so 1,800 ounces while it's in fair heart.
fn mill_field(eaten: Int) -> Field { Field { farm: :mill_field, eaten } }

test "the ration shrinks with the grain, and is shared out when there's little" {
  expect [0, 900, 1800].map(eaten => mill_field(eaten).ration(20)) == [11, 6, 0]
  expect mill_field(1750).ration(50) == 1 and mill_field(1750).ration(51) == 0
}

test "taking up to half improves a field, and over three quarters strips it" {
  hearts = [0, 1, 900, 901, 1350, 1351].map(eaten => mill_field(eaten).next_year().heart)
  expect hearts == [:fair, :good, :good, :thin, :thin, :bare]
}

test "a stripped field costs double, and takes two years alone to recover" {
  var land = Countryside()
  land.glean(:mill_field, 1800)
  land = land.next_year()
  expect (land.field(:mill_field).left(), land.field(:mill_field).fee(20)) == (630, 20)
  expect land.field(:eel_acres).fee(20) == 10
  expect land.next_year().field(:mill_field).heart == :thin
  expect land.next_year().next_year().field(:mill_field).heart == :fair
}

test "a day's grazing is charged by the score, rounded up" {
  expect [1, 20, 21].map(geese => mill_field(0).fee(geese)) == [1, 10, 11]
}
