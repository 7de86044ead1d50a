// Paying a toll or a grazing fee with a goose, when the purse is short of it.
import ./country { Way }
import ./drove { Drove, Step }
import ./flock { only_the_hungry_eat }
import ./promises

// What a goose may pay for. Tar is for coin alone.
pub type Charge = toll(Way) | grazing

// `bird` is sold, `due` is then paid for the others, and `purse` is what that leaves.
pub data Payment { bird: Int, fetches: Int, due: Int, purse: Int }

pub data NoGooseWillDo {}

// The step that the charge is for.
pub fn Charge.step(self) -> Step {
  if self is :toll(way) { :walk(way) } else { :graze }
}

// This is none if coin will do, or if the lightest goose won't.
pub fn payment_for(drove: Drove, charge: Charge) -> Payment? {
  claim (result is not none) == promises.may_pay_with_goose(drove, charge)

  (geese, purse) = (drove.flock.in_hand(), drove.flock.ledger.purse)
  if geese < 2 or (try price_for(drove, charge, geese)) <= purse { return none }

  bird = try drove.flock.lightest()
  proof only_the_hungry_eat(drove.flock, drove.ration())
  if charge is :grazing and (drove.gleanings() == 0 or drove.gleanings_without(bird) == 0) {
    return none
  }

  fetches = drove.flock.birds[bird].goose.worth(drove.trail.buyer().rate())
  due = try price_for(drove, charge, geese - 1)
  if due > purse + fetches { return none }
  Payment { bird, fetches, due, purse: purse + fetches - due }
}

// This is none unless the flock is at that gate, or in a field.
fn price_for(drove: Drove, charge: Charge, geese: Size) -> Int? {
  match charge {
    :toll(way) => if drove.trail.place() == way.from { way.toll(geese) } else { none }
    :grazing => (try drove.field()).fee(geese)
  }
}

// This is a sale and then a step, so the boy may fill the bird's seat between them.
pub fn pay_with_goose(edit drove: Drove, charge: Charge, boy_loads_cart: Bool) {
  claim succeeds == promises.may_pay_with_goose(old drove, charge)
  claim if succeeds {
    promises.sells_and_then_steps(old drove, charge, boy_loads_cart, drove)
  }

  claim if succeeds { promises.takes_just_what_was_asked(old drove, charge, drove) }
  claim drove.flock.keeps_sales_of(old drove.flock)

  payment = payment_for(drove, charge) else fail NoGooseWillDo {}
  drove.take_step(:sell([payment.bird]))
  if boy_loads_cart { drove.take_step(:cart_the_sorest) }

  spec between = drove
  proof promises.after_selling_one(old drove, payment.bird, between)
  proof only_the_hungry_eat(between.flock, between.ration())
  prove promises.is_allowed(between, charge.step())
  drove.take_step(charge.step())
  proof promises.after_paying(between, charge, drove)
}
