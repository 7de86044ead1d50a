// What the drover means to buy before setting out. Nothing is paid until the flock leaves.
import ./flock { Bird, Cart, Flock, shoeing_a_goose }
import ./goose { Breed, Goose, hatch }

// One drover and a boy can manage four score.
pub const largest_flock = 80

// `geese` has a breed for each bird.
pub data Order { geese: List<Breed> = [], cart: Cart = :trap, is_shod: Bool = true }

pub type Flaw = no_geese | too_many_geese

pub fn Order.count(self, breed: Breed) -> Size { @geese.count(other => other == breed) }

// Takes as many of this breed as there's room for beside the others.
pub fn Order.set_count(edit self, breed: Breed, count: Int) {
  @geese.retain(other => other != breed)
  @geese.grow_by(count.clamp(0, largest_flock - @geese.size), breed)
}

pub fn Order.shoeing_price(self) -> Int { @geese.size * shoeing_a_goose }

pub fn Order.price(self) -> Int {
  shoeing = if @is_shod { @shoeing_price() } else { 0 }
  @geese.sum(breed => breed.price) + @cart.hire + shoeing
}

// Tolls, grazing and fresh tar come to about ninepence a bird.
pub fn Order.road_money(self) -> Int { @geese.size * 9 }

fn Order.pen(self, breed: Breed, seed: Int) -> List<Goose> {
  List.filled_by(@count(breed), position => hatch(breed, seed, position))
}

// The birds as they'd look once bought, whether or not the purse runs to them.
pub fn Order.birds(self, seed: Int) -> List<Bird> {
  tar = if @is_shod { 100 } else { 0 }
  Breed.all.flat_map(breed => @pen(breed, seed)).map(bare => Bird { goose: Goose { ..bare, tar } })
}

pub fn Order.fill(self, purse: Size, seed: Int) -> Flock {
  claim if succeeds { result.ledger.opening == purse }
  claim if succeeds {
    every bird in result.birds { bird.is_walking() }
  }

  if @geese.is_empty() { fail Flaw.no_geese }
  if @geese.size > largest_flock { fail Flaw.too_many_geese }

  var bought = Flock(purse, @cart)
  for breed in Breed.all {
    if @count(breed) > 0 { bought.buy(breed, @pen(breed, seed)) }
  }

  if @is_shod { bought.shoe(1) }
  bought
}

// A mixed flock that leaves enough for the road, for the player to start from.
pub fn suggested_order(purse: Int) -> Order {
  mix: List<Breed> = [:grey, :saddleback, :white, :saddleback]
  var order = Order { cart: if purse >= 1200 { :tumbril } else { :trap } }
  while order.geese.size < largest_flock {
    larger = Order { ..order, geese: order.geese + [mix[order.geese.size % mix.size]] }
    if larger.price() + larger.road_money() > purse { break }
    order = larger
  }

  order
}
