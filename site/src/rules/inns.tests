import ./measures { price_a_pound }

test "an inn wants two geese for each whole pound, from two to ten, and a shilling for each" {
  (purse, geese) = each((720, 6), (719, 4), (228, 2), (0, 2), (1199, 8), (1200, 10), (4800, 10))
  offers = offers_for(1001, purse)
  expect offers.map(terms => (Int(terms.geese), Int(terms.pledge())))
    == List.filled(3, (geese, geese * 12))
}

test "three different inns offer, and the purse changes neither them nor their prices" (
  luck: Int,
  purse: u16,
) {
  offers = offers_for(luck, purse).map(terms => (terms.inn, terms.rate()))
  expect Set.of(offers.map(offer => offer.0)).size == 3
  expect offers == offers_for(luck, 720).map(terms => (terms.inn, terms.rate()))
}

test "over a hundred new games, every inn turns up at each of its three prices" {
  offers = List.filled_by(100, seed => seed * 1000 + 1).flat_map(luck => offers_for(luck, 720))
  for inn in Inn.all {
    rates = offers.filter(terms => terms.inn == inn).map(terms => terms.rate()).sorted()
    prices = Set.of(rates.map(price_a_pound))
    expect prices == Set.of(
      if inn == :wheatsheaf {
        ["10d a lb", "11d a lb", "1s a lb"].map(price => "{price}")
      } else {
        ["8d a lb", "9d a lb", "10d a lb"].map(price => "{price}")
      }
    )
  }
}

test "each inn has its town, its least weight and its last day" {
  expect Inn.all.map(inn => (inn.town, inn.least_ounces(), inn.last_day)) == [
    (:saltby, 144, 4),
    (:otterford, 160, 12),
    (:quilling, 176, 18),
    (:sheafley, 144, 24),
    (:tollerton, 176, 26),
    (:maltham, 192, 33),
  ]
}
