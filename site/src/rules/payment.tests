import ../helpers { bargaining, drove_in, eleven_in_the_field, game_of, geese_of, sixteen_at_home }
import ./game { Game }
import ./goose { Goose }

const to_saltby = Charge.toll(:fen_causeway)

fn quote(game: Game, charge: Charge) -> Payment? { payment_for(drove_in(game), charge) }

fn in_parsons_piece(geese: [Goose], pence: Size = 0) -> Game {
  bargaining(geese, [], ways: [:parsons_path], to_go: 40, pence: pence)
}

test "a goose is asked for only when the purse is short, and the rest are charged for" {
  expect quote(sixteen_at_home(), to_saltby) == Payment { bird: 1, fetches: 17, due: 9, purse: 12 }
  expect quote(sixteen_at_home(pence: 9), to_saltby)?.purse == 17
  expect quote(sixteen_at_home(pence: 10), to_saltby) is none
  expect quote(sixteen_at_home(), :toll(:long_drift)) is none
  expect quote(eleven_in_the_field(), :grazing)
    == Payment { bird: 10, fetches: 16, due: 5, purse: 13 }
}

test "no goose is asked for at another gate, past the gate or outside a field" {
  expect quote(sixteen_at_home(), each(Charge.toll(:salt_road), Charge.grazing)) is none
  on_the_way =
    bargaining(geese_of([(160, 0), (160, 0)]), [], ways: [:fen_causeway], to_go: 1, pence: 0)
  expect quote(on_the_way, to_saltby) is none
}

test "the lightest bird in hand is taken, then the sorer, then the first bought" {
  birds = geese_of([(145, 90), (144, 20), (144, 21), (144, 21), (143, 0)])
  var flock = drove_in(game_of(birds)).flock, taken = List<Int>()
  flock.lift(3)
  while flock.lightest() is some(id) {
    taken.push(id)
    flock.sell(id, 1, :higgler)
  }

  expect taken == [4, 2, 3, 1, 0]
}

test "the last goose in hand is never taken" {
  expect quote(game_of(geese_of([(160, 0)]), pence: 0), to_saltby) is none
  expect quote(in_parsons_piece(geese_of([(160, 0)])), :grazing) is none
}

// The lightest fetches 1s 5d, and the toll for the other 79 is 4s. Any of those would fetch 3s.
test "a goose that fetches too little isn't taken, and nor is a heavier one" {
  geese = geese_of(List.filled_by(80, id => (if id == 79 { 123 } else { 256 }, 0)))
  expect quote(game_of(geese, pence: 30), to_saltby) is none
  expect quote(game_of(geese, pence: 31), to_saltby)
    == Payment { bird: 79, fetches: 17, due: 48, purse: 0 }
}

// A Saddleback stops gaining at 256 ounces.
test "no goose pays for grazing that none of the others would eat" {
  expect quote(in_parsons_piece(geese_of([(160, 0), (256, 0)])), :grazing) is none
  expect quote(in_parsons_piece(geese_of([(160, 0), (255, 0)])), :grazing)?.bird == 0
}
