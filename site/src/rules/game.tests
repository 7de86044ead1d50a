import random
import ./country { Way }
import ./ledger { Heading }
import ./order { suggested_order }

fn Game.drove(self) -> Drove {
  :away(drove) = @stage else panic("the drover is at home")
  drove
}

fn Game.must(edit self, move: Move) { expect @play(move) }

// A simple drover, who grazes while each bird finds at least `least_ration` and time allows.
data Habits { route: List<Way>, least_ration: Int = 6, shoes: Bool = true, carts: Bool = true }

fn Habits.next_step(self, drove: Drove) -> Step {
  (flock, purse) = (drove.flock, drove.flock.ledger.purse)
  way = @route.first_where(way => drove.trail.can_take(way)) else panic("off the route")
  distance = @route.sum(leg => leg.length()) - drove.trail.traveled()
  has_time = drove.days_left() > distance / 12 + 3
  spare = purse - 2 * flock.in_hand()
  is_worn = flock.geese_in_hand().any(goose => goose.tar < 45)

  if @shoes and is_worn and drove.trail.has_tar() and flock.shoeing_price() <= spare {
    return :shoe
  }

  if drove.field() is some(field) and has_time and field.fee(flock.in_hand()) <= spare {
    if drove.gleanings() >= @least_ration * flock.in_hand() { return :graze }
  }

  if flock.pace(drove.going(way)) * 2 < drove.going(way).pace and drove.reach(way) < distance {
    :rest
  } else {
    :walk(way)
  }
}

fn Game.drive(edit self, habits: Habits) {
  @must(:set_out(Order { ..suggested_order(@purse()), is_shod: habits.shoes }))
  @must(:let_boy_load_cart(habits.carts))
  while not @drove().is_over() { @must(:on_the_road(habits.next_step(@drove()))) }
}

const by_turnpike: List<Way> = [:fen_causeway, :salt_road, :tollerton_road, :kings_road]

const by_the_north: List<Way> = [
  :parsons_path, :thorn_lane, :barley_path, :ridge_road, :squires_path, :north_road,
]

fn purse_after(years: Int, habits: Habits) -> Int {
  var game = Game(1)
  for _ in 0..years {
    game.drive(habits)
    game.must(:go_home)
  }

  game.purse()
}

// The next two tests keep the game worth playing when its numbers are tuned.
test "grazing, shoeing and carting all pay" {
  careful = purse_after(1, Habits { route: by_the_north })
  expect careful > first_purse * 3 / 2
  expect purse_after(1, Habits { route: by_turnpike }) < careful
  expect purse_after(1, Habits { route: by_the_north, shoes: false }) < careful
  expect purse_after(1, Habits { route: by_the_north, carts: false }) < careful
}

test "sparing the fields wins the farm in four years, and stripping them doesn't" {
  expect purse_after(4, Habits { route: by_the_north }) >= price_of_a_farm
  expect purse_after(4, Habits { route: by_the_north, least_ration: 2 }) < price_of_a_farm
}

test "a sale of several birds is refused whole if one has gone" {
  var game = Game(1)
  game.must(:set_out(Order { geese: [:grey, :grey] }))
  expect not game.play(:on_the_road(:sell([0, 0]))) and game.drove().flock.sold() == 0
  expect not game.play(:go_home)
}

test "a drover who can't buy one goose is ruined" {
  expect Homestead { purse: 23, land: Countryside() }.is_ruined()
  expect not Homestead { purse: 24, land: Countryside() }.is_ruined()
}

fn any_step(drove: Drove, edit rng: random.Rng) -> Step {
  bird = rng.below(drove.flock.birds.size)
  match rng.below(12) {
    0 => :rest
    1 => :shoe
    2 => :lift(bird)
    3 => :set_down(bird)
    4 => :sell([bird])
    5 => :cart_the_sorest
    6 | 7 => :graze
    else =>
      :walk(rng.choice(Way.all.filter(way => drove.trail.can_take(way))) else panic("no way on"))
  }
}

test "a drove played at random ends, adds up and can be saved" (seed: u32) {
  var game = Game(seed), rng = random.new(seed)
  game.must(:set_out(suggested_order(first_purse)))
  while not game.drove().is_over() {
    before = game.drove()
    step = any_step(before, edit rng)
    if not game.play(:on_the_road(step)) { continue }

    // Weight only ever comes from a field, ounce for ounce.
    gained = game.drove().flock.birds.sum(bird => bird.goose.ounces)
      - before.flock.birds.sum(bird => bird.goose.ounces)
    eaten = game.drove().land.fields().sum(field => field.eaten)
      - before.land.fields().sum(field => field.eaten)
    expect if step is :graze { gained == eaten > 0 } else { gained <= 0 and eaten == 0 }
  }

  ledger = game.drove().flock.ledger
  expect first_purse + Heading.all.sum(heading => ledger.total(heading)) == game.purse()
  expect json.decode<Game>(json.encode(game)) == game
}
