// Steps in the proofs that moves keep their promises.
part of promises

pub proof fn are_kept_by_carting(before: Drove, step: Step, after: Drove) {
  require step is :lift(_) | :set_down(_) | :cart_the_sorest, after.is_reseating_of(before)

  about are_kept(before, step, after)
  claim are_kept(before, step, after)
}

// This is why the boy may reload the cart after any step.
pub proof fn outlast_reseating(before: Drove, step: Step, after: Drove, reseated: Drove) {
  require are_kept(before, step, after), reseated.is_reseating_of(after)

  about are_kept(before, step, after), are_kept(before, step, reseated)
  claim are_kept(before, step, reseated)
}

// This is why he may reload it after a payment with a goose too.
pub proof fn payments_outlast_reseating(
  before: Drove,
  charge: Charge,
  after: Drove,
  reseated: Drove,
) {
  require sells_and_then_steps(before, charge, true, after), reseated.is_reseating_of(after)

  about sells_and_then_steps(before, charge, true, after),
    sells_and_then_steps(before, charge, true, reseated)
  claim sells_and_then_steps(before, charge, true, reseated)
}

// How things stand once one goose of several is sold.
pub proof fn after_selling_one(before: Drove, id: Int, after: Drove) {
  require are_kept(before, :sell([id]), after), before.flock.has_in_hand(id)

  spec buyer = before.trail.buyer()
  spec fetched = before.flock.birds[id].goose.worth(buyer.rate())
  claim after.trail == before.trail
    and identical(after.land, before.land)
    and after.diary.size == before.diary.size
  claim after.flock.birds.size == before.flock.birds.size
    and after.flock.birds[id].status == :sold(buyer, fetched)
  claim every other, bird in before.flock.birds {
    other == id
      or (after.flock.birds[other].is_hungry() == bird.is_hungry()
        and after.flock.birds[other].is_sold() == bird.is_sold())
  }

  claim after.flock.in_hand() == before.flock.in_hand() - 1
  claim after.flock.ledger.purse == before.flock.ledger.purse + fetched

  selling_one_adds_its_price(before.flock, id, after.flock, before.diary.size + 1)
}

// How things stand once a step that was charged for is over, unless it ended the drove.
pub proof fn after_paying(before: Drove, charge: Charge, after: Drove) {
  require are_kept(before, charge.step(), after), is_allowed(before, charge.step())
  require price_of(before, charge.step()) > 0
  claim after.diary.size == before.diary.size + 1 and after.flock.keeps_sales_of(before.flock)
  claim if after.diary.size < days_to_fair { after.flock.in_hand() == before.flock.in_hand() }
  claim if after.diary.size < days_to_fair {
    after.flock.ledger.purse == before.flock.ledger.purse - price_of(before, charge.step())
  }

  if after.diary.size < days_to_fair {
    prove not after.trail.is_at_fair()
    selling_none_adds_nothing(
      before.flock,
      price_of(before, charge.step()),
      after.flock,
      after.diary.size,
    )
  }
}
