// The four things that a drover can do with the whole flock, and what the button for each says.
import ../names { goose_name }
import ../rules/country { Way }
import ../rules/drove { Drove }
import ../rules/game { Move }
import ../rules/measures { miles, money, weight }
import ../rules/payment { Charge, payment_for }

pub table Deed | title: Str {
  walk         | "Walk"
  graze        | "Graze"
  rest         | "Rest"
  shoe         | "Shoe"
}

// `move` is what a press would do. If it's none, the deed can't be done now, and the caption says
// why.
pub data DeedButton { key deed: Deed, caption: Text, move: Move? = none }

pub fn deed_buttons(drove: Drove, way_ahead: Way?) -> List<DeedButton> {
  [walking(drove, way_ahead), grazing(drove), resting(), shoeing(drove)]
}

fn walking(drove: Drove, way_ahead: Way?) -> DeedButton {
  way = way_ahead else return DeedButton { deed: :walk, caption: "Choose a way" }
  if drove.toll(way) > drove.flock.ledger.purse {
    return with_a_goose(:walk, drove, :toll(way)) else too_dear(:walk, drove.toll(way))
  }

  DeedButton {
    deed: :walk,
    caption: "{miles(drove.reach(way))} today",
    move: :on_the_road(:walk(way)),
  }
}

fn grazing(drove: Drove) -> DeedButton {
  field = drove.field() else return DeedButton { deed: :graze, caption: "Only in fields" }
  if drove.ration() == 0 { return DeedButton { deed: :graze, caption: "Picked clean" } }
  if drove.gleanings() == 0 {
    return DeedButton { deed: :graze, caption: "Fully fattened" }
  }

  fee = field.fee(drove.flock.in_hand())
  if fee > drove.flock.ledger.purse {
    return with_a_goose(:graze, drove, :grazing) else too_dear(:graze, fee)
  }

  DeedButton {
    deed: :graze,
    caption: "+{weight(drove.gleanings())} for {money(fee)}",
    move: :on_the_road(:graze),
  }
}

fn resting() -> DeedButton {
  DeedButton { deed: :rest, caption: "A day to mend", move: :on_the_road(:rest) }
}

fn shoeing(drove: Drove) -> DeedButton {
  price = drove.flock.shoeing_price()
  if not drove.trail.has_tar() { return DeedButton { deed: :shoe, caption: "Only in towns" } }
  if price == 0 { return DeedButton { deed: :shoe, caption: "Freshly shod" } }
  if price > drove.flock.ledger.purse { return too_dear(:shoe, price) }
  DeedButton { deed: :shoe, caption: "Tar for {money(price)}", move: :on_the_road(:shoe) }
}

fn with_a_goose(deed: Deed, drove: Drove, charge: Charge) -> DeedButton? {
  payment = try payment_for(drove, charge)
  DeedButton { deed, caption: "Pay with {goose_name(payment.bird)}", move: :pay_with_goose(charge) }
}

fn too_dear(deed: Deed, price: Int) -> DeedButton {
  DeedButton { deed, caption: "Can't pay {money(price)}" }
}
