// What a player can count on, given what's allowed and promised. No other proof uses these, so each
// is here for its own sake.
part of promises

// However empty the purse and however lame the flock, there's always a way to walk on.
pub proof fn nobody_is_trapped(drove: Drove) {
  claim drove.is_over() or any way: Way { is_allowed(drove, :walk(way)) }
}

// The reckoning never has a bargain that's still open, so no pledge is left in doubt.
pub proof fn every_bargain_ends(drove: Drove) {
  claim if drove.is_over() {
    every bargain in drove.bargains { bargain.outcome != :open }
  }
}

// This is why the page needn't ask before shoeing the flock or changing a seat.
pub proof fn chores_lose_no_bargain(before: Drove, step: Step, after: Drove) {
  require step is :shoe | :lift(_) | :set_down(_) | :cart_the_sorest, are_kept(before, step, after)
  claim after.bargains == before.bargains
}
