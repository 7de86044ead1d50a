// The same flock, had its ledger opened with this many more pence.
pub fn opening_with_more(flock: Flock, pence: Size) -> Flock {
  var ledger = Ledger(flock.ledger.opening + pence)
  for entry in flock.ledger.entries { ledger.record(entry) }

  Flock { ..flock, ledger }
}

// Ten-pound saddlebacks, bought with a pound, whose feet are this sore.
fn flock_of(soreness: [Percent]) -> Flock {
  var flock = Flock(240, :trap)
  flock.buy(:saddleback, soreness.map(sore => Goose {
    breed: :saddleback,
    ounces: 160,
    soreness: sore,
  }))

  flock
}

test "the sorest walker sets the pace, until it's carted or sold" {
  var flock = flock_of([0, 100, 50])
  expect (flock.straggler(), flock.pace(:hard)) == (some(1), 7)
  flock.lift(1)
  expect (flock.straggler(), flock.pace(:hard)) == (some(2), 18)
  flock.sell(2, 1, :higgler)
  expect (flock.straggler(), flock.pace(:hard)) == (some(0), 28)
}

test "with every bird in the cart, the donkey keeps a fresh goose's pace" {
  var flock = flock_of([90])
  flock.lift(0)
  expect flock.straggler() is none and flock.pace(:muddy) == 13
}

test "the cart holds no more than its seats" {
  var flock = flock_of([0, 0, 0])
  flock.lift(0)
  flock.lift(1)
  flock.lift(1)
  expect flock.lift(2) fails Refusal.cart_is_full
}

test "carting the sorest turns out the riders that have mended" {
  var flock = flock_of([5, 60, 30, 90])
  flock.lift(0)
  flock.sell(3, 1, :higgler)
  flock.cart_the_sorest()
  expect flock.birds.map(bird => bird.status) == [:walking, :riding, :riding, :sold(:higgler, 22)]
}

test "the cart is filled even if no bird is sore" {
  var flock = flock_of([0, 0, 0])
  expect flock.could_load_better()
  flock.cart_the_sorest()
  expect flock.riding() == 2 and not flock.could_load_better()
}

test "a goose is sold once, and then can't be carted" {
  var flock = flock_of([0, 0])
  flock.sell(0, 1, :cottager)
  expect flock.sell(0, 1, :poulterer) fails Refusal.no_such_bird
  expect flock.lift(0) fails Refusal.no_such_bird
  flock.sell_all(2, :fair)
  expect flock.ledger.purse == 240 - 66 + 17 + 60
  expect (flock.walking(), flock.riding(), flock.sold()) == (0, 0, 2)
}

type FewBirds = List<(Percent, Status)> where it.size <= 7

test "carting the sorest leaves no walker sorer than a rider, and no seat empty" (birds: FewBirds) {
  var flock = flock_of(birds.map(bird => bird.0))
  for id, (_, status) in birds {
    if status is :sold(buyer, _) { flock.sell(id, 1, buyer) }
    if status is :riding and flock.riding() < 2 { flock.lift(id) }
  }

  flock.cart_the_sorest()
  sorest = flock.geese_in_hand().map(goose => goose.soreness).sorted().reversed()
  riders = flock.birds.filter(bird => bird.is_riding()).map(bird => bird.goose.soreness)
  expect riders.sorted().reversed() == sorest[..min(2, sorest.size)]
  expect not flock.could_load_better()
}

test "a full cart could be loaded better if a walker is any sorer than a rider" {
  soreness: Percent = each(30, 31)
  var flock = flock_of([30, 90, soreness])
  flock.lift(0)
  flock.lift(1)
  expect flock.could_load_better() == (soreness == 31)
}
