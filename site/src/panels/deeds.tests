import random
import ../helpers/games { drove_in, game_of }
import ../rules/drove { Step }
import ../rules/goose { Goose, Ounces }
import ../rules/payment { pay_with_goose }

// Twenty barefoot Fen Greys of this weight, with this much left in the purse.
fn twenty_greys(ounces: Ounces, pence: Size, seed: u32 = 1) -> Drove {
  drove_in(game_of(List.filled(20, Goose { breed: :grey, ounces }), pence: pence, seed: seed))
}

fn total_ounces(drove: Drove) -> Int { drove.flock.birds.sum(bird => bird.goose.ounces) }

// What the button should have said, going by what then happened.
fn true_caption(deed: Deed, before: Drove, after: Drove) -> Text {
  paid = -(after.flock.ledger.entries.get(before.flock.ledger.entries.size)?.pence else 0)
  match deed {
    :walk => "{miles(after.trail.traveled() - before.trail.traveled())} today"
    :graze => "+{weight(total_ounces(after) - total_ounces(before))} for {money(paid)}"
    :rest => "A day to mend"
    :shoe => "Tar for {money(paid)}"
  }
}

test "a deed has a step just when the rules accept it, and a true caption" (seed: u32, pence: u8) {
  var drove = twenty_greys(170, pence, seed: seed), rng = random.new(seed)
  while not drove.is_over() {
    way = drove.trail.way() else rng.choice(drove.open_ways()) else panic("no way on")
    button = deed_buttons(drove, way)[max(0, rng.between(-2, 3))]
    step: Step = match button.deed {
      :walk => :walk(way)
      :graze => :graze
      :rest => :rest
      :shoe => :shoe
    }

    before = copy drove
    drove.take_step(step) catch _ {
      expect button.move is not some(:on_the_road(_))
      continue
    }

    expect button.move == Move.on_the_road(step)
      and button.caption == true_caption(button.deed, before, drove)
  }
}

test "a goose is named just when the rules would take one, and it's the one that goes" (seed: u32) {
  var rng = random.new(seed), drove = twenty_greys(170, seed % 12, seed: seed)
  while not drove.is_over() {
    way = drove.trail.way() else rng.choice(drove.open_ways()) else panic("no way on")
    charge: Charge = if rng.below(2) == 0 { :grazing } else { :toll(way) }
    button = deed_buttons(drove, way)[if charge is :grazing { 1 } else { 0 }]
    entries = drove.flock.ledger.entries.size
    pay_with_goose(edit drove, charge, false) catch _ {
      expect button.move is not some(:pay_with_goose(_))
        and not button.caption.starts_with("Pay with")
      drove.take_step(if button.move is some(:on_the_road(step)) { step } else { :rest })
      continue
    }

    :sale(sale) = drove.flock.ledger.entries[entries].item else panic("no goose was sold")
    expect button.move == Move.pay_with_goose(charge)
    expect button.caption == "Pay with {goose_name(sale.bird)}"
  }
}

test "the last penny is enough for a toll, for tar or for a day's grazing" {
  expect walking(twenty_greys(128, 12), Way.fen_causeway).move
    == Move.on_the_road(:walk(:fen_causeway))
  expect shoeing(twenty_greys(128, 40)).move == Move.on_the_road(:shoe)

  var drove = twenty_greys(128, 10)
  drove.walk(:parsons_path)
  expect grazing(drove).move == Move.on_the_road(:graze)
}

test "grazing stops, and says why, when the birds are full or the field is bare" {
  for (ounces, reason) in [(190, "Fully fattened"), (100, "Picked clean")] {
    var drove = twenty_greys(ounces, 1000)
    drove.walk(:parsons_path)
    while grazing(drove).move is some(:on_the_road(step)) { drove.take_step(step) }

    expect grazing(drove).caption == reason and not drove.is_over()
  }
}
