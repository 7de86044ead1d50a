// The four things that a drover can do with the whole flock, and what each would bring or cost.
import ../names { goose_name }
import ../rules/country { Way }
import ../rules/drove { Drove }
import ../rules/game { Move }
import ../rules/measures { miles, money, weight }
import ../rules/payment { Charge, payment_for }

pub table Deed | title: Str {
  walk         | "Walk"
  graze        | "Graze"
  rest         | "Rest"
  shoe         | "Shoe"
}

// `move` is what pressing the button would do. If it's none, the deed can't be done now, and
// `terms` says why not.
pub data Offer { key deed: Deed, terms: Text, move: Move? = none }

pub fn offers(drove: Drove, way_ahead: Way?) -> List<Offer> {
  [walking(drove, way_ahead), grazing(drove), resting(), shoeing(drove)]
}

fn walking(drove: Drove, way_ahead: Way?) -> Offer {
  way = way_ahead else return Offer { deed: :walk, terms: "Choose a way" }
  if drove.toll(way) > drove.flock.ledger.purse {
    return with_a_goose(:walk, drove, :toll(way)) else too_dear(:walk, drove.toll(way))
  }

  Offer { deed: :walk, terms: "{miles(drove.reach(way))} today", move: :on_the_road(:walk(way)) }
}

fn grazing(drove: Drove) -> Offer {
  field = drove.field() else return Offer { deed: :graze, terms: "Only in fields" }
  if drove.ration() == 0 { return Offer { deed: :graze, terms: "Picked clean" } }
  if drove.gleanings() == 0 { return Offer { deed: :graze, terms: "Fully fattened" } }

  fee = field.fee(drove.flock.in_hand())
  if fee > drove.flock.ledger.purse {
    return with_a_goose(:graze, drove, :grazing) else too_dear(:graze, fee)
  }

  Offer {
    deed: :graze,
    terms: "+{weight(drove.gleanings())} for {money(fee)}",
    move: :on_the_road(:graze),
  }
}

fn resting() -> Offer {
  Offer { deed: :rest, terms: "A day to mend", move: :on_the_road(:rest) }
}

fn shoeing(drove: Drove) -> Offer {
  price = drove.flock.shoeing_price()
  if not drove.trail.has_tar() { return Offer { deed: :shoe, terms: "Only in towns" } }
  if price == 0 { return Offer { deed: :shoe, terms: "Freshly shod" } }
  if price > drove.flock.ledger.purse { return too_dear(:shoe, price) }
  Offer { deed: :shoe, terms: "Tar for {money(price)}", move: :on_the_road(:shoe) }
}

fn with_a_goose(deed: Deed, drove: Drove, charge: Charge) -> Offer? {
  payment = try payment_for(drove, charge)
  Offer { deed, terms: "Pay with {goose_name(payment.bird)}", move: :pay_with_goose(charge) }
}

fn too_dear(deed: Deed, price: Int) -> Offer { Offer { deed, terms: "Can't pay {money(price)}" } }
