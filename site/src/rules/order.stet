// What the drover means to buy before setting out. Nothing is paid until the flock leaves.
import ./flock { Bird, Cart, Flock, shoeing_a_goose }
import ./goose { Breed, Goose, hatch }
import ./inns { Terms }

part lemmas/order

// One drover and a boy can manage four score.
pub const largest_flock = 80

// `geese` has a breed for each bird.
pub data Order {
  geese: List<Breed> = [],
  cart: Cart = :trap,
  is_shod: Bool = true,
  bargains: List<Terms> = [],
}

pub type Flaw = no_geese | too_many_geese | not_on_offer | no_route | too_few_for_bargains

pub fn Order.count(self, breed: Breed) -> Size { @geese.count(other => other == breed) }

// Takes as many of this breed as there's room for beside the others.
pub fn Order.set_count(edit self, breed: Breed, count: Int) {
  @geese.retain(other => other != breed)
  @geese.grow_by(count.clamp(0, largest_flock - @geese.size), breed)
}

pub fn Order.shoeing_price(self) -> Int { @geese.size * shoeing_a_goose }

pub fn Order.price(self) -> Int { @flock_price() + @pledge_money() }

pub fn Order.flock_price(self) -> Int {
  shoeing = if @is_shod { @shoeing_price() } else { 0 }
  @geese.sum(breed => breed.price) + @cart.hire + shoeing
}

pub fn Order.pledge_money(self) -> Int { @bargains.sum(terms => terms.pledge()) }
pub fn Order.geese_promised(self) -> Int { @bargains.sum(terms => terms.geese) }

// No way leads back, so one route passes all the towns if, of any two, one leads to the other.
pub fn Order.has_a_route(self) -> Bool {
  @bargains.all(one => @bargains.all(other => {
    one.inn.town.leads_to(other.inn.town) or other.inn.town.leads_to(one.inn.town)
  }))
}

pub fn Order.check_bargains(self, offers: [Terms]) {
  if not @bargains.all(terms => offers.has(terms)) { fail Flaw.not_on_offer }
  if not @has_a_route() { fail Flaw.no_route }
  if @geese.size < @geese_promised() { fail Flaw.too_few_for_bargains }
}

// Tolls, grazing and fresh tar come to about ninepence a bird.
pub fn Order.road_money(self) -> Int { @geese.size * 9 }

fn Order.pen(self, breed: Breed, seed: Int) -> List<Goose> {
  claim result.size == @count(breed)
    and every goose in result { goose.breed == breed and goose.tar == 0 }

  List.filled_by(@count(breed), position => hatch(breed, seed, position))
}

// The birds as they'd look once bought, whether or not the purse runs to them.
pub fn Order.birds(self, seed: Int) -> List<Bird> {
  tar = if @is_shod { 100 } else { 0 }
  Breed.all.flat_map(breed => @pen(breed, seed)).map(bare => Bird { goose: Goose { ..bare, tar } })
}

// These are the breeds that were ordered, and they're shod just if that was paid for.
pub spec fn Order.is_met_by(self, birds: [Bird]) -> Bool {
  has_each_breed = every breed: Breed {
    birds.count(bird => bird.goose.breed == breed) == @count(breed)
  }

  has_each_breed and every bird in birds {
    bird.goose.tar == if @is_shod { 100 } else { 0 }
  }
}

pub fn Order.fill(self, purse: Size, seed: Int) -> Flock {
  claim succeeds == (1 <= @geese.size <= largest_flock and @flock_price() <= purse)
  claim if succeeds { result.ledger.opening == purse }
  claim if succeeds { result.ledger.purse == purse - @flock_price() }
  claim if succeeds { result.birds.size == @geese.size and result.cart == @cart }
  claim if succeeds {
    every bird in result.birds { bird.is_walking() }
  }

  claim if succeeds { @is_met_by(result.birds) }
  claim if succeeds { result.ledger.pledges().is_empty() }

  if @geese.is_empty() { fail Flaw.no_geese }
  if @geese.size > largest_flock { fail Flaw.too_many_geese }

  var bought = Flock(purse, @cart)
  for done, breed in Breed.all {
    invariant bought.birds.size == @geese.count(other => Int(other) < done)
    invariant bought.ledger.purse == purse - @cart.hire - price_of_first(@geese, done)
    invariant every bird in bought.birds { bird.is_walking() and bird.goose.tar == 0 }
    invariant bought.ledger.pledges().is_empty()
    invariant every kind: Breed {
      bought.birds.count(bird => bird.goose.breed == kind)
        == if Int(kind) < done { @count(kind) } else { 0 }
    }

    proof next_breed(@geese, breed)
    if @count(breed) > 0 { bought.buy(breed, @pen(breed, seed)) }
  }

  prove price_of_first(@geese, Breed.all.size) == @geese.sum(breed => breed.price)
  prove bought.needing_shoes() == @geese.size
  if @is_shod { bought.shoe(1) }
  bought
}

// A mixed flock that leaves enough for the road, for the player to start from.
pub fn suggested_order(purse: Int) -> Order {
  mix: List<Breed> = [:grey, :saddleback, :white, :saddleback]
  var order = Order { cart: if purse >= 1200 { :tumbril } else { :trap } }
  while order.geese.size < largest_flock {
    larger = Order { ..order, geese: order.geese + [mix[order.geese.size % mix.size]] }
    if larger.price() + larger.road_money() > purse { break }
    order = larger
  }

  order
}
