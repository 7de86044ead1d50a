// Which steps and payments have to be accepted. Without these, refusing them all would keep every
// promise. `Stage.allows`, in game.stet, adds the moves that are made at home.
part of promises

pub spec fn is_allowed(drove: Drove, step: Step) -> Bool {
  flock = drove.flock
  price_of(drove, step) <= flock.ledger.purse and match step {
    :walk(way) => not drove.is_over() and drove.trail.can_take(way)
    :graze => drove.gleanings() > 0
    :rest => not drove.is_over()
    :shoe => drove.trail.has_tar() and flock.needing_shoes() > 0
    :lift(id) =>
      flock.has_in_hand(id) and (flock.birds[id].is_riding() or flock.riding() < flock.cart.seats)
    :set_down(id) => flock.has_in_hand(id)
    :cart_the_sorest => true
    :sell(ids) => flock.has_each_in_hand(ids)
    :deliver(inn, ids) => any bargain in drove.bargains {
      bargain.terms.inn == inn and bargain.outcome == :open and meets(bargain.terms, drove, ids)
    }
  }
}

// The flock is in the inn's town, and no day has been spent since the last. These are just as many
// birds as the inn wants, each in hand and none under the least weight.
spec fn meets(terms: Terms, drove: Drove, ids: [Int]) -> Bool {
  drove.trail.place() == terms.inn.town
    and drove.diary.size <= terms.inn.last_day
    and ids.size == terms.geese
    and drove.flock.has_each_in_hand(ids)
    and every id in ids {
      drove.flock.birds[id].goose.ounces >= terms.inn.least_pounds * 16
    }
}

// A goose may pay just when the step lacks nothing but coin, and the lightest one's price makes up
// what's due for the others. There has to be another, and for grazing, another that would eat.
pub spec fn may_pay_with_goose(drove: Drove, charge: Charge) -> Bool {
  (flock, others) = (drove.flock, drove.flock.in_hand() - 1)
  id = flock.lightest() else return false
  means = flock.ledger.purse + flock.birds[id].goose.worth(drove.trail.buyer().rate())
  others > 0 and price_of(drove, charge.step()) > flock.ledger.purse and match charge {
    :toll(way) => drove.trail.can_take(way) and way.toll(others) <= means
    :grazing => drove.gleanings() > 0
      and drove.field() is some(field)
      and field.fee(others) <= means
      and any other, bird in flock.birds { other != id and bird.is_hungry() }
  }
}
