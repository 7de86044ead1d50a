import random
import ../helpers/games { drove_in }
import ./country { Way }
import ./ledger { Heading }
import ./order { suggested_order }

fn Game.must(edit self, move: Move) { expect @play(move) }

// A simple drover, who grazes while each bird finds at least `least_ration` and time allows. One
// who `spares` the fields also stops before taking more than half of one.
data Habits {
  route: List<Way>,
  least_ration: Int = 6,
  spares: Bool = false,
  shoes: Bool = true,
  carts: Bool = true,
  days_in_hand: Int = 3,
}

fn Habits.next_step(self, drove: Drove) -> Step {
  (flock, purse) = (drove.flock, drove.flock.ledger.purse)
  way = @route.first_where(way => drove.trail.can_take(way)) else panic("off the route")
  distance = @route.sum(leg => leg.length()) - drove.trail.traveled()
  has_time = drove.days_left() > distance / 12 + @days_in_hand
  spare = purse - 2 * flock.in_hand()
  is_worn = flock.geese_in_hand().any(goose => goose.tar < 45)

  if @shoes and is_worn and drove.trail.has_tar() and flock.shoeing_price() <= spare {
    return :shoe
  }

  if drove.field() is some(field) and has_time and field.fee(flock.in_hand()) <= spare {
    holds_back = @spares and (field.eaten + drove.gleanings()) * 2 > field.grain()
    if drove.gleanings() >= @least_ration * flock.in_hand() and not holds_back { return :graze }
  }

  if flock.pace(drove.going(way)) * 2 < drove.going(way).pace and drove.reach(way) < distance {
    :rest
  } else {
    :walk(way)
  }
}

fn Game.drive(edit self, habits: Habits) {
  @must(:set_out(Order { ..suggested_order(@purse()), is_shod: habits.shoes }))
  @must(:let_boy_load_cart(habits.carts))
  while not drove_in(self).is_over() { @must(:on_the_road(habits.next_step(drove_in(self)))) }
}

const by_turnpike: List<Way> = [:fen_causeway, :salt_road, :tollerton_road, :kings_road]

const by_the_north: List<Way> = [
  :parsons_path, :thorn_lane, :barley_path, :ridge_road, :squires_path, :north_road,
]

fn career(seed: u32, years: Int, habits: Habits) -> Game {
  var game = Game(seed)
  for _ in 0..years {
    game.drive(habits)
    game.must(:go_home)
  }

  game
}

fn purse_after(years: Int, habits: Habits) -> Int { career(1, years, habits).purse() }

// Each seed has its own weather, birds and thorns. They're fixed, since care pays only as a rule,
// and a generated seed would sooner or later be an unlucky one.
fn a_hundred_careers(years: Int, habits: Habits) -> List<Game> {
  List.filled_by(100, seed => career(u32(seed), years, habits))
}

fn mean_purse(games: [Game]) -> Int { games.sum(game => game.purse()) / games.size }

fn count_richer(games: [Game], rivals: [Game]) -> Int {
  leads = List.filled_by(games.size, seed => games[seed].purse() - rivals[seed].purse())
  leads.count(lead => lead > 0)
}

fn years_to_the_farm(games: [Game]) -> List<Int> {
  games.filter_map(game => game.year_of_the_farm())
}

fn Game.was_never_late(self) -> Bool { @past.all(season => season.sold_at_fair == season.geese) }

// The next six tests keep the game worth playing when its numbers are tuned.
test "grazing, shoeing and carting all pay" {
  careful = purse_after(1, Habits { route: by_the_north })
  expect careful > first_purse * 3 / 2
  expect purse_after(1, Habits { route: by_turnpike }) < careful
  expect purse_after(1, Habits { route: by_the_north, shoes: false }) < careful
  expect purse_after(1, Habits { route: by_the_north, carts: false }) < careful
}

test "in one run of weather, moderate grazing wins the farm in five years, and beats greed" {
  moderate = Habits { route: by_the_north }
  greedy_purse = purse_after(4, Habits { ..moderate, least_ration: 2 })
  expect purse_after(5, moderate) >= price_of_a_farm
  expect greedy_purse < price_of_a_farm and greedy_purse < purse_after(4, moderate)
}

test "grazing, shoeing and carting each pay in nine runs of weather out of ten" {
  careful = a_hundred_careers(1, Habits { route: by_the_north })
  expect mean_purse(careful) > first_purse * 3 / 2
  for habits in [
    Habits { route: by_turnpike },
    Habits { route: by_the_north, least_ration: 999 },
    Habits { route: by_the_north, shoes: false },
    Habits { route: by_the_north, carts: false },
  ] {
    careless = a_hundred_careers(1, habits)
    expect count_richer(careful, careless) >= 90
    expect mean_purse(careful) > mean_purse(careless) * 3 / 2
  }
}

test "a drover who keeps a week in hand reaches the fair at a profit in every run" {
  games = a_hundred_careers(1, Habits { route: by_the_north, days_in_hand: 7 })
  expect games.all(game => game.was_never_late() and game.purse() > first_purse)
}

test "a careful drover wins in the fourth or fifth year in nine runs of ten, and never sooner" {
  years = a_hundred_careers(5, Habits { route: by_the_north }).map(game => game.year_of_the_farm())
  expect years.count(year => year is some(4 | 5)) >= 90
  expect years.all(year => year is none | some(4 | 5))
}

// Neither drover is ever late, so missing the fair can't be what parts them.
test "over eight years, sparing the fields beats stripping them in every run" {
  set_time_limit(120s)
  greedy = Habits { route: by_the_north, least_ration: 2, days_in_hand: 7 }
  stripped = a_hundred_careers(8, greedy)
  spared = a_hundred_careers(8, Habits { ..greedy, spares: true })
  expect (spared + stripped).all(game => game.was_never_late())
  expect count_richer(spared, stripped) == 100

  // Stripping them only delays the farm.
  (sooner, later) = (years_to_the_farm(spared), years_to_the_farm(stripped))
  expect sooner.size == later.size == 100 and sooner.sum() < later.sum()
}

// The sums are those of the last version that had no inns.
test "a drover who takes no bargain has the takings that there were before the inns" {
  (route, total) = each((by_the_north, 241_223), (by_turnpike, 70_095))
  expect a_hundred_careers(2, Habits { route }).sum(game => game.purse()) == total
}

// A day on the turnpike leaves the walker sorest, so the boy gives it a rider's seat that night.
test "where a bird is when the walk begins decides what it loses" {
  var game = Game(1)
  game.must(:set_out(Order { geese: [:grey, :grey, :grey], is_shod: false }))
  game.must(:let_boy_load_cart(true))
  before = drove_in(game).flock.birds
  game.must(:on_the_road(:walk(:fen_causeway)))
  after = drove_in(game).flock.birds
  expect before.map(bird => bird.is_riding()) == [true, true, false]
  expect after.map(bird => bird.is_riding()) == [true, false, true]
  expect List.filled_by(3, id => before[id].goose.ounces - after[id].goose.ounces) == [2, 2, 4]
}

test "a sale of several birds is refused whole if one has gone" {
  var game = Game(1)
  game.must(:set_out(Order { geese: [:grey, :grey] }))
  expect not game.play(:on_the_road(:sell([0, 0]))) and drove_in(game).flock.sold() == 0
  expect not game.play(:go_home)
}

test "a drover who can't buy one goose is ruined" {
  expect Homestead { purse: 23, land: Countryside() }.is_ruined()
  expect not Homestead { purse: 24, land: Countryside() }.is_ruined()
}

test "each kind of spending goes under its own heading, and the year goes in the book" {
  var game = Game(1)
  game.must(:set_out(Order { geese: [:grey, :grey, :grey], cart: :tumbril }))
  steps: List<Step> = [:walk(:parsons_path), :graze, :sell([0, 1, 2])]
  for step in steps { game.must(:on_the_road(step)) }

  ledger = drove_in(game).flock.ledger
  takings = drove_in(game).flock.birds.sum(bird => bird.goose.ounces * 7 / 64)
  expect Heading.all.map(heading => ledger.total(heading))
    == [-72, -48, -6, 0, -2, 0, 0, 0, takings, 0]
  game.must(:go_home)
  expect game.past == [Season { geese: 3, sold_at_fair: 0, opening: 720, closing: 592 + takings }]
}

test "each year has its own weather" {
  var first = Game(1), second = career(1, 1, Habits { route: by_the_north })
  first.must(:set_out(Order { geese: [:grey] }))
  second.must(:set_out(Order { geese: [:grey] }))
  expect drove_in(first).weather != drove_in(second).weather
}

test "the farm is won by the first year that ends with its price" {
  past = [5999, 6000, 100, 7000].map(closing => Season {
    geese: 1,
    sold_at_fair: 1,
    opening: 0,
    closing,
  })

  expect Game { ..Game(1), past }.year_of_the_farm() == 2
}

fn any_step(drove: Drove, edit rng: random.Rng) -> Step {
  bird = rng.below(drove.flock.birds.size)
  match rng.below(12) {
    0 => :rest
    1 => :shoe
    2 => :lift(bird)
    3 => :set_down(bird)
    4 => :sell([bird])
    5 => :cart_the_sorest
    6 | 7 => :graze
    else =>
      :walk(rng.choice(Way.all.filter(way => drove.trail.can_take(way))) else panic("no way on"))
  }
}

test "a drove played at random ends, adds up and can be saved" (seed: u32) {
  var game = Game(seed), rng = random.new(seed)
  game.must(:set_out(suggested_order(first_purse)))
  while not drove_in(game).is_over() {
    before = drove_in(game)
    step = any_step(before, edit rng)
    if not game.play(:on_the_road(step)) { continue }

    // Weight only ever comes from a field, ounce for ounce.
    gained = drove_in(game).flock.birds.sum(bird => bird.goose.ounces)
      - before.flock.birds.sum(bird => bird.goose.ounces)
    eaten = drove_in(game).land.fields().sum(field => field.eaten)
      - before.land.fields().sum(field => field.eaten)
    expect if step is :graze { gained == eaten > 0 } else { gained <= 0 and eaten == 0 }
  }

  ledger = drove_in(game).flock.ledger
  expect first_purse + Heading.all.sum(heading => ledger.total(heading)) == game.purse()
  expect json.decode<Game>(json.encode(game)) == game
}

type FewMoves = List<Move> where it.size <= 30

// The proofs say nothing of a call that panics. A second tab can send a move that makes no sense by
// the time it arrives, so these are tried between sensible ones, at home, on the road and after it.
test "no move panics, and the game can be saved and read after each" (seed: u32, moves: FewMoves) {
  var game = Game(seed), rng = random.new(seed)
  for move in moves {
    _ = game.play(move)
    expect json.decode<Game>(json.encode(game)) == game
    for _ in 0..rng.below(30) {
      _ = game.play(match game.stage {
        :at_home(home) => :set_out(suggested_order(home.purse))
        :away(drove) if drove.is_over() => :go_home
        :away(drove) => :on_the_road(any_step(drove, edit rng))
      })

      if game.stage is :at_home(_) or drove_in(game).is_over() { break }
    }
  }
}
