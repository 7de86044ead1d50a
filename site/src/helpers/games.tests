// The games that tests start from.
import json
import ../rules/country { Way }
import ../rules/drove { Drove, moved_on }
import ../rules/fields { Countryside }
import ../rules/flock { Flock }
import ../rules/game { Game, Homestead, first_purse }
import ../rules/goose { Breed, Goose, Ounces, Percent }
import ../rules/inns { BasePrice, Inn, Terms }
import ../rules/order { Order }
import ../rules/trail { Trail }

pub fn at_home_with(purse: Size, seed: u32 = 1) -> Game {
  Game.at_stage(seed, :at_home(Homestead { purse, land: Countryside() }))
}

// The first game at home whose offers include all these inns.
pub fn game_offering(inns: [Inn], purse: Size = first_purse) -> Game {
  var seed: u32 = 0
  while terms_from(at_home_with(purse, seed: seed), inns).size < inns.size { seed += 1 }

  at_home_with(purse, seed: seed)
}

pub fn terms_from(game: Game, inns: [Inn]) -> List<Terms> {
  game.offers().filter(terms => inns.has(terms.inn))
}

// A new game in which this order has just been bought. Like every year, it starts with two fine
// days.
pub fn game_with(order: Order) -> Game {
  var game = Game(1)
  expect game.play(:set_out(order))
  game
}

// A game on the road with these very birds, which are of one breed and were bought at its price.
// They have the trap, and `pence` is what's left after their price and any pledges.
//
// They've come by `ways`, and on the morning of `day` are `to_go` quarter miles from the end of the
// last. They're put there without walking, since that would change their weights, feet and purse.
pub fn game_of(
  geese: [Goose],
  bargains: List<Terms> = [],
  ways: List<Way> = [],
  to_go: Size = 0,
  day: Int = 1,
  pence: Size = 240,
  land: Countryside = Countryside(),
  seed: u32 = 1,
) -> Game {
  breed = geese[0].breed
  expect geese.all(goose => goose.breed == breed)
  var flock = Flock(pence + geese.size * breed.price + bargains.sum(terms => terms.pledge()), :trap)
  flock.buy(breed, geese)

  var drove = Drove(seed, flock, land)
  for terms in bargains { drove.take_bargain(terms) }

  // Reading it as a save checks its claims, so a test can't start with a bargain that's past hope.
  game = Game.at_stage(seed, :away(moved_on(drove, trail_by(ways, to_go), day)))
  json.decode<Game>(json.encode(game))
}

fn trail_by(ways: [Way], to_go: Size) -> Trail {
  var trail = Trail()
  for index, way in ways {
    trail.advance(way, way.length() - (if index == ways.size - 1 { to_go } else { 0 }))
  }

  trail
}

pub fn drove_in(game: Game) -> Drove {
  :away(drove) = game.stage else panic("the drover is at home")
  drove
}

pub fn two_for(inn: Inn, base_price: BasePrice = 9) -> Terms { Terms { inn, geese: 2, base_price } }

// Each bird has these ounces, and is this sore. They're barefoot.
pub fn geese_of(birds: [(Ounces, Percent)], breed: Breed = :saddleback) -> List<Goose> {
  birds.map(((ounces, soreness)) => Goose { breed, ounces, soreness })
}

pub fn ten_pounders(count: Size) -> List<Goose> { geese_of(List.filled(count, (160, 0))) }

// These weigh 12 lb 8 oz, which is enough for any inn, and are freshly shod.
pub fn sound_geese(count: Size, breed: Breed = :white) -> List<Goose> {
  List.filled(count, Goose { breed, ounces: 200, tar: 100 })
}

// Both fit in the trap, where the turnpikes to the fair cost each 35 ounces in this weather.
pub const two_riders: List<Goose> = [
  Goose { breed: :grey, ounces: 160 },
  Goose { breed: :grey, ounces: 184 },
]

// Agnes is sound, Barnaby lame and Clover tender.
pub const three_greys: List<Goose> = [
  Goose { breed: :grey, ounces: 128 },
  Goose { breed: :grey, ounces: 160, soreness: 75 },
  Goose { breed: :grey, ounces: 150, soreness: 25, tar: 40 },
]

// Agnes, Barnaby, Clover and Dorcas weigh ten pounds each, and haven't left home.
pub fn four_footsore_greys() -> Game {
  game_of(geese_of([(160, 10), (160, 100), (160, 50), (160, 70)], breed: :grey))
}

// Twenty shod Fen Greys cost £2 3s 4d, which leaves 16s 8d.
pub fn a_score_of_greys() -> Game { game_with(Order { geese: List.filled(20, Breed.grey) }) }

// Agnes, a Fen Grey of 10 lb, is the whole flock, and hasn't left home. She'd fetch 1s 10d there.
pub fn one_goose(pence: Size = 240) -> Game {
  game_of(geese_of([(160, 0)], breed: :grey), pence: pence)
}

// She's sold after a day on the lane, which leaves £1 1s 5d.
pub fn sold_up_early() -> Game {
  var game = one_goose()
  expect game.play(:on_the_road(:walk(:long_drift))) and game.play(:on_the_road(:sell([0])))
  game
}

// The Anchor wants two of these by day 4. They can walk seven miles of the turnpike in a day.
pub fn near_saltby(geese: [Goose], to_go: Size = 0, day: Int = 1) -> Game {
  game_of(geese, bargains: [two_for(:anchor)], ways: [:fen_causeway], to_go: to_go, day: day)
}

// The Anchor wants two at 9d. Agnes and Clover walk, and Barnaby, who's lame, rides.
pub fn three_at_saltby() -> Game {
  var game = near_saltby(geese_of([(191, 0), (144, 80), (143, 0)], breed: :grey), day: 4)
  expect game.play(:on_the_road(:lift(1)))
  game
}

// These birds are in the first field, ten miles from Thorney.
pub fn in_parsons_piece(
  geese: [Goose],
  pence: Size = 0,
  land: Countryside = Countryside(),
) -> Game {
  game_of(geese, ways: [:parsons_path], to_go: 40, pence: pence, land: land)
}

// Agnes and the next nine weigh 10 lb, and Keziah 9 lb 8 oz. They're in Parson's Piece, with 2d.
pub fn eleven_in_the_field(land: Countryside = Countryside()) -> Game {
  in_parsons_piece(ten_pounders(10) + geese_of([(152, 0)]), pence: 2, land: land)
}

// Barnaby is the lightest, at 7 lb 11 oz. The toll to Saltby is 10d for them all.
pub fn sixteen_at_home(pence: Size = 4) -> Game {
  game_of(geese_of(List.filled_by(16, id => (if id == 1 { 123 } else { 160 }, 0))), pence: pence)
}
