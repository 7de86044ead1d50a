import random
import ../helpers/games {
  drove_in, eleven_in_the_field, game_of, geese_of, in_parsons_piece, sixteen_at_home, ten_pounders,
  two_for,
}
import ./drove { with_loan }
import ./game { Game }
import ./goose { Goose, Ounces, Percent }
import ./ledger { Entry, Sale }

const to_saltby = Charge.toll(:fen_causeway)

fn quote(game: Game, charge: Charge) -> Payment? { payment_for(drove_in(game), charge) }

test "a goose is asked for only when the purse is short, and the rest are charged for" {
  expect quote(sixteen_at_home(), to_saltby) == Payment { bird: 1, fetches: 17, due: 9, purse: 12 }
  expect quote(sixteen_at_home(pence: 9), to_saltby)?.purse == 17
  expect quote(sixteen_at_home(pence: 10), to_saltby) is none
  expect quote(sixteen_at_home(), :toll(:long_drift)) is none
  expect quote(eleven_in_the_field(), :grazing)
    == Payment { bird: 10, fetches: 16, due: 5, purse: 13 }
}

test "no goose is asked for at another gate, past the gate or outside a field" {
  expect quote(sixteen_at_home(), each(Charge.toll(:salt_road), Charge.grazing)) is none
  on_the_way = game_of(ten_pounders(2), ways: [:fen_causeway], to_go: 1, pence: 0)
  expect quote(on_the_way, to_saltby) is none
}

test "the lightest bird in hand is taken, then the sorer, then the first bought" {
  birds = geese_of([(145, 90), (144, 20), (144, 21), (144, 21), (143, 0)])
  var flock = drove_in(game_of(birds)).flock, taken = List<Int>()
  flock.lift(3)
  while flock.lightest() is some(id) {
    taken.push(id)
    flock.sell(id, 1, :higgler)
  }

  expect taken == [4, 2, 3, 1, 0]
}

test "the last goose in hand is never taken" {
  expect quote(game_of(ten_pounders(1), pence: 0), to_saltby) is none
  expect quote(in_parsons_piece(ten_pounders(1)), :grazing) is none
}

// The lightest fetches 1s 5d, and the toll for the other 79 is 4s. Any of those would fetch 3s.
test "a goose that fetches too little isn't taken, and nor is a heavier one" {
  geese = geese_of(List.filled_by(80, id => (if id == 79 { 123 } else { 256 }, 0)))
  expect quote(game_of(geese, pence: 30), to_saltby) is none
  expect quote(game_of(geese, pence: 31), to_saltby)
    == Payment { bird: 79, fetches: 17, due: 48, purse: 0 }
}

// A Saddleback stops gaining at 256 ounces.
test "no goose pays for grazing that none of the others would eat" {
  expect quote(in_parsons_piece(geese_of([(160, 0), (256, 0)])), :grazing) is none
  expect quote(in_parsons_piece(geese_of([(160, 0), (255, 0)])), :grazing)?.bird == 0
}

fn pay(edit game: Game, charge: Charge) -> Drove {
  expect game.play(:pay_with_goose(charge))
  drove_in(game)
}

test "the goose is sold, the toll is paid and the rest walk, all in one day" {
  var game = sixteen_at_home()
  drove = pay(edit game, to_saltby)
  expect (drove.flock.in_hand(), drove.trail.traveled(), drove.today()) == (15, 28, 2)
  expect game.purse() == 12
    and drove.flock.ledger.entries[1..] == [
      Entry { day: 1, item: :sale(Sale { bird: 1, ounces: 123, buyer: :higgler }), pence: 17 },
      Entry { day: 1, item: :expense(:toll(:fen_causeway)), pence: -9 },
    ]
  expect (drove.flock.ledger.total(:wayside), drove.flock.ledger.total(:tolls)) == (17, -9)
}

test "a drover who has the coin can't pay with a goose" {
  var game = sixteen_at_home(pence: 10)
  expect not game.play(:pay_with_goose(to_saltby)) and game == sixteen_at_home(pence: 10)
}

test "only the birds that remain are grazed" {
  var game = eleven_in_the_field()
  drove = pay(edit game, :grazing)
  expect drove.flock.birds[10].status == :sold(:cottager, 16) and game.purse() == 13
  expect drove.flock.birds.map(bird => Int(bird.goose.ounces)) == List.filled(10, 171) + [152]
  expect (drove.land.field(:parsons_piece).eaten, drove.today()) == (6 * 16 + 14, 2)
}

test "a lame goose that pays the toll doesn't hold the others back" {
  var game = game_of(geese_of([(160, 0), (128, 80), (160, 0)]), pence: 0)
  expect pay(edit game, to_saltby).trail.traveled() == 28 and game.purse() == 16
}

// The two lamest ride. The third would walk 4½ miles, and the sound one walks 7.
test "the boy fills the goose's seat before the flock sets off, if he has the job" {
  (has_the_job, quarters, riding) = each((true, 28, 2), (false, 18, 1))
  var game = game_of(geese_of([(128, 90), (160, 80), (160, 50), (160, 0)]), pence: 0)
  expect game.play(:on_the_road(:cart_the_sorest)) and game.play(:let_boy_load_cart(has_the_job))
  drove = pay(edit game, to_saltby)
  expect (drove.trail.traveled(), drove.flock.riding()) == (quarters, riding)
  expect game.boy_loads_cart == has_the_job
}

test "a bargain that both the sale and the way would lose is lost for too few geese" {
  geese = geese_of([(160, 0), (176, 0)])
  var game = game_of(geese, bargains: [two_for(:anchor)], ways: [:fen_causeway], pence: 0)
  expect pay(edit game, :toll(:salt_road)).bargains[0].outcome == :lost(:too_few_geese)
}

// A model of the rule, made of a sale and a step. If a loan is all that the step needs, it sells
// the lightest and goes on. It shares nothing with `payment_for`.
fn paid_by_hand(game: Game, step: Step) -> Game? {
  flock = drove_in(game).flock
  var lent = Game.at_stage(1, :away(with_loan(drove_in(game), 999)))
  var by_hand = copy game
  if by_hand.play(:on_the_road(step)) or not lent.play(:on_the_road(step)) { return none }

  var ids = List.filled_by(flock.birds.size, id => id).filter(id => flock.has_in_hand(id))
  ids.sort_by(id => -flock.birds[id].goose.soreness)
  ids.sort_by(id => flock.birds[id].goose.ounces)
  expect by_hand.play(:on_the_road(:sell([ids[0]])))
  if by_hand.play(:on_the_road(step)) { by_hand } else { none }
}

// Plays a year on a thin purse, paying with a goose whenever that's allowed. Returns what was paid.
fn play_at_random(seed: Int) -> List<Charge> {
  var rng = random.new(seed), paid = List<Charge>()
  birds = List.filled_by(rng.between(1, 40), _ => (80 + 44 * rng.below(5), 10 * rng.below(3)))
  var game = game_of(
    geese_of(birds.map(((ounces, sore)) => (Ounces(ounces), Percent(sore)))),
    pence: rng.below(12),
  )
  expect game.play(:let_boy_load_cart(seed % 2 == 0))
  while not drove_in(game).is_over() {
    before = copy game
    way = rng.choice(Way.all.filter(way => drove_in(game).trail.can_take(way)))
      else panic("no way on")
    charge: Charge = if rng.below(2) == 0 { :grazing } else { :toll(way) }
    expected = paid_by_hand(before, charge.step())
    expect game.play(:pay_with_goose(charge)) == (expected is not none)
    expect game == (expected else before)
    if expected is none { _ = game.play(:on_the_road(charge.step())) } else { paid.push(charge) }
  }

  paid
}

test "over random droves, paying with a goose is just selling the lightest and going on" {
  set_time_limit(120s)
  paid = List.filled_by(60, seed => seed).flat_map(play_at_random)
  expect 20 <= paid.count(charge => charge is :grazing) <= paid.size - 20
}
