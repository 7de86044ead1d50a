// What a player can count on, given what's allowed and promised. No other proof uses these, so each
// is here for its own sake.
part of promises

// The slowest walking bird sets the day's distance, unless the way ends sooner. So no bird is
// driven farther than it can walk, and no day's walk gets nowhere.
pub proof fn the_slowest_sets_the_distance(before: Drove, way: Way, after: Drove) {
  require is_allowed(before, :walk(way)), are_kept(before, :walk(way), after)

  spec distance = after.trail.traveled() - before.trail.traveled()
  claim distance == min(before.flock.pace(before.going(way)), before.trail.left_of(way))
  claim every bird in before.flock.birds {
    if bird.is_walking() { 0 < distance <= bird.goose.pace(before.going(way)) }
  }
}

// On arrival, the fair buys every goose that was still in hand.
pub proof fn the_fair_buys_on_arrival(before: Drove, way: Way, after: Drove) {
  require are_kept(before, :walk(way), after), after.trail.is_at_fair()
  claim every id, bird in before.flock.birds {
    bird.is_sold() or after.flock.birds[id].status is :sold(:fair, _)
  }
}

// However empty the purse and however lame the flock, there's always a way to walk on.
pub proof fn nobody_is_trapped(drove: Drove) {
  claim drove.is_over() or any way: Way { is_allowed(drove, :walk(way)) }
}

// The reckoning never has a bargain that's still open, so no pledge is left in doubt.
pub proof fn every_bargain_ends(drove: Drove) {
  claim if drove.is_over() {
    every bargain in drove.bargains { bargain.outcome != :open }
  }
}

// This is why the page needn't ask before shoeing the flock or changing a seat.
pub proof fn chores_lose_no_bargain(before: Drove, step: Step, after: Drove) {
  require step is :shoe | :lift(_) | :set_down(_) | :cart_the_sorest, are_kept(before, step, after)
  claim after.bargains == before.bargains
}
