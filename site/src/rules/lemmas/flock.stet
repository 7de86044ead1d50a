// Facts about a flock that the proofs of paying with a goose need.
part of flock

// As a claim of `Flock.appetite`, this would slow the proof of grazing.
pub proof fn only_the_hungry_eat(flock: Flock, ration: Size) {
  claim flock.appetite(ration) >= 0
  claim (flock.appetite(ration) > 0)
    == (ration > 0 and any bird in flock.birds { bird.is_hungry() })
}

pub proof fn selling_one_adds_its_price(earlier: Flock, id: Int, later: Flock, day: Int) {
  require later.has_paid(0, earlier, day), later.keeps_sales_of(earlier), earlier.has_in_hand(id)
  require every other, bird in earlier.birds {
    other == id or later.birds[other].is_sold() == bird.is_sold()
  }

  claim if later.birds[id].status is :sold(_, pence) {
    later.ledger.purse == earlier.ledger.purse + pence
  }

  prove later.takings() == earlier.takings() + later.birds[id].takings()
}

pub proof fn selling_none_adds_nothing(earlier: Flock, paid: Int, later: Flock, day: Int) {
  require later.has_paid(paid, earlier, day), later.keeps_sales_of(earlier)
  require every id, bird in earlier.birds { later.birds[id].is_sold() == bird.is_sold() }
  claim later.ledger.purse == earlier.ledger.purse - paid
}
