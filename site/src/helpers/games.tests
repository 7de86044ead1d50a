// The games that tests start from.
import json
import ../rules/country { Way }
import ../rules/drove { Day, Drove }
import ../rules/fields { Countryside }
import ../rules/flock { Flock }
import ../rules/game { Game, Stage }
import ../rules/goose { Breed, Goose, Ounces, Percent }
import ../rules/inns { BasePrice, Inn, Terms }
import ../rules/order { Order }
import ../rules/trail { Trail }

// This year's weather starts with at least two fine days, as every year's does.
pub fn game_with(order: Order) -> Game {
  var game = Game(1)
  expect game.play(:set_out(order))
  game
}

// These very birds are ready to leave home, with the trap and this many pence.
pub fn game_of(geese: [Goose], pence: Size = 240) -> Game {
  var flock = Flock(pence + geese.size * Breed.grey.price, :trap)
  flock.buy(:grey, geese)
  Game.at_stage(1, Stage.away(Drove(1, flock, Countryside())))
}

pub fn two_for(inn: Inn, base_price: BasePrice = 9) -> Terms { Terms { inn, geese: 2, base_price } }

pub fn sound_geese(count: Size) -> List<Goose> {
  List.filled(count, Goose { breed: :white, ounces: 200, tar: 100 })
}

// These very birds have come by these ways, and are `to_go` quarter miles from the end of the last.
// They have these bargains, and this many pence left after the pledges.
pub fn bargaining(
  geese: [Goose],
  bargains: [Terms],
  ways: List<Way> = [],
  to_go: Size = 0,
  days_spent: Size = 0,
  pence: Size = 240,
) -> Game {
  var drove = drove_in(game_of(geese, pence: pence + bargains.sum(terms => terms.pledge())))
  for terms in bargains { drove.take_bargain(terms) }

  trail = json.fill(`{"ways":?,"to_go":?}`, ways, to_go)
  diary = json.encode(List.filled(days_spent, Day.rested))
  at_home = json.encode(Game.at_stage(1, :away(drove)))
  json.decode<Game>(
    at_home.replace(json.encode(Trail()), trail).replace(`"diary":[]`, `"diary":` + diary)
  )
}

// The Anchor wants two at 9d. Agnes and Clover walk, and Barnaby, who's lame, rides.
pub fn three_at_saltby() -> Game {
  geese = [(191, 0), (144, 80), (143, 0)].map(((ounces, soreness)) => Goose {
    breed: :grey,
    ounces,
    soreness,
  })

  var game = bargaining(geese, [two_for(:anchor)], ways: [:fen_causeway], days_spent: 3)
  expect game.play(:on_the_road(:lift(1)))
  game
}

// Each bird has these ounces, and is this sore.
pub fn geese_of(birds: [(Ounces, Percent)]) -> List<Goose> {
  birds.map(((ounces, soreness)) => Goose { breed: :saddleback, ounces, soreness })
}

// Agnes and the next nine weigh 10 lb, and Keziah 9 lb 8 oz. They're in Parson's Piece, with 2d.
pub fn eleven_in_the_field() -> Game {
  geese = geese_of(List.filled_by(11, id => (if id == 10 { 152 } else { 160 }, 0)))
  bargaining(geese, [], ways: [:parsons_path], to_go: 40, pence: 2)
}

// Barnaby is the lightest, at 7 lb 11 oz. The toll to Saltby is 10d for them all.
pub fn sixteen_at_home(pence: Size = 4) -> Game {
  game_of(geese_of(List.filled_by(16, id => (if id == 1 { 123 } else { 160 }, 0))), pence: pence)
}

pub fn drove_in(game: Game) -> Drove {
  :away(drove) = game.stage else panic("the drover is at home")
  drove
}

// The first new game whose offers include all these inns.
pub fn game_offering(inns: [Inn]) -> Game {
  var seed: u32 = 0
  while terms_from(Game(seed), inns).size < inns.size { seed += 1 }

  Game(seed)
}

pub fn terms_from(game: Game, inns: [Inn]) -> List<Terms> {
  game.offers().filter(terms => inns.has(terms.inn))
}

// Twenty shod Fen Greys cost £2 3s 4d, which leaves 16s 8d.
pub fn a_score_of_greys() -> Game { game_with(Order { geese: List.filled(20, Breed.grey) }) }
