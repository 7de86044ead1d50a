// What a step on the road may and must do. Each promise compares the drove before an accepted step
// with the drove after it.
import ./drove { Drove, Step }
import ./weather { days_to_fair }

// A goose is sold just when the drover asks, the flock reaches the fair or the last day ends. It
// goes to the buyer where the flock then stands, for the price of what it then weighs.
pub spec fn sells_on_the_spot(before: Drove, step: Step, after: Drove) -> Bool {
  is_the_end = after.trail.is_at_fair() or after.diary.size == days_to_fair
  buyer = after.trail.buyer()
  after.flock.birds.size == before.flock.birds.size and every id, bird in after.flock.birds {
    if not before.flock.birds[id].is_sold() {
      if is_the_end or (step is :sell(ids) and ids.has(id)) {
        bird.status == :sold(buyer, bird.goose.worth(buyer.rate))
      } else {
        not bird.is_sold()
      }
    }
  }
}
