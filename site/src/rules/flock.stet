// Every goose that was bought this year, and the ledger that accounts for them.
import json { Json }
import ./country { Buyer }
import ./goose { Breed, Goose, Percent }
import ./inns { Inn, Terms }
import ./ledger { Entry, Expense, Ledger, Sale }
import ./weather { Going }

part lemmas/flock

pub const shoeing_a_goose = 2

// `hire` is in pence, for the whole drove.
pub table Cart | title: Str            | seats: Int | hire: Int {
  trap         | "Your own trap"       | 2          | 0
  tumbril      | "The miller's cart"   | 5          | 48
  wagon        | "The carrier's wagon" | 10         | 156
}

pub type Status = walking | riding | sold(buyer: Buyer, pence: Int)
pub data Bird { goose: Goose, status: Status = :walking }

pub fn Bird.is_walking(self) -> Bool { @status is :walking }
pub fn Bird.is_riding(self) -> Bool { @status is :riding }
pub fn Bird.is_sold(self) -> Bool { @status is :sold(_, _) }

pub fn Bird.appetite(self, ration: Size) -> Int {
  if @is_sold() { 0 } else { @goose.appetite(ration) }
}

pub spec fn Bird.is_hungry(self) -> Bool { not @is_sold() and @goose.ounces < @goose.breed.prime }

fn Bird.takings(self) -> Int {
  if @status is :sold(_, pence) { pence } else { 0 }
}

fn takings_in(entry: Entry) -> Int {
  if entry.item is :sale(_) { entry.pence } else { 0 }
}

pub type Refusal = no_such_bird | cart_is_full | already_shod

// A bird is known by its position in `birds`, from which it's never removed.
pub type Flock {
  pub readonly birds: List<Bird>,
  pub readonly cart: Cart,
  pub readonly ledger: Ledger,
}
  // Every goose that the ledger paid for is walking, riding or recorded there as sold.
  claim @ledger.entries.sum(entry => entry.geese_bought())
    == @birds.count(bird => bird.is_walking())
      + @birds.count(bird => bird.is_riding())
      + @ledger.entries.count(entry => entry.item is :sale(_))
  // Each sold bird fetched the price of its weight, and that money is what the ledger took in.
  claim every bird in @birds {
    if bird.status is :sold(buyer, pence) { pence == bird.goose.worth(buyer.rate()) }
  }
  claim @birds.sum(bird => bird.takings()) == @ledger.entries.sum(takings_in)
  claim @birds.count(bird => bird.is_riding()) <= @cart.seats
  // Each sale in the ledger names a bird, and has that bird's weight, buyer and money.
  claim every entry in @ledger.entries {
    if entry.item is :sale(sale) {
      0 <= sale.bird < @birds.size
        and @birds[sale.bird].goose.ounces == sale.ounces
        and @birds[sale.bird].status == :sold(sale.buyer, entry.pence)
    }
  }
  // A sold bird has just one such entry, and a bird in hand has none.
  // allow(slow-guard): A year has 80 birds at most, and fewer than 200 entries.
  claim every id, bird in @birds {
    @ledger.entries.count(entry => entry.is_sale_of(id)) == if bird.is_sold() { 1 } else { 0 }
  }

pub Cart is Json
pub Status is Json
pub Bird is Json
pub Flock is Json

// Opens the year's accounts by hiring the cart.
pub fn Flock.new(purse: Size, cart: Cart) -> Flock {
  var accounts = Ledger(purse)
  if cart.hire > 0 {
    accounts.record(Entry { day: 1, item: :expense(:cart_hire), pence: -cart.hire })
  }

  Flock { birds: [], cart, ledger: accounts }
}

pub fn Flock.walking(self) -> Size { @birds.count(bird => bird.is_walking()) }
pub fn Flock.riding(self) -> Size { @birds.count(bird => bird.is_riding()) }
pub fn Flock.sold(self) -> Size { @birds.count(bird => bird.is_sold()) }
pub fn Flock.in_hand(self) -> Size { @birds.count(bird => not bird.is_sold()) }

pub fn Flock.geese_in_hand(self) -> List<Goose> {
  @birds.filter(bird => not bird.is_sold()).map(bird => bird.goose)
}

pub fn Flock.ounces(self) -> Int { @geese_in_hand().sum(goose => goose.ounces) }

// Unlike `ounces`, this counts the birds that are sold too.
pub spec fn Flock.total_ounces(self) -> Int { @birds.sum(bird => bird.goose.ounces) }

pub fn Flock.appetite(self, ration: Size) -> Int { @birds.sum(bird => bird.appetite(ration)) }

pub fn Flock.has_in_hand(self, id: Int) -> Bool {
  0 <= id < @birds.size and not @birds[id].is_sold()
}

// In the order that they were bought.
fn Flock.ids_in_hand(self) -> List<Int> {
  List.filled_by(@birds.size, id => id).filter(id => @has_in_hand(id))
}

// Each of these birds is in hand, and none is named twice.
pub spec fn Flock.has_each_in_hand(self, ids: [Int]) -> Bool {
  every index, id in ids { @has_in_hand(id) and not ids[..index].has(id) }
}

pub fn Flock.buy(edit self, breed: Breed, geese: [Goose]) {
  claim succeeds == (breed.price * geese.size <= old @ledger.purse)
  claim if succeeds {
    @ledger.purse == old @ledger.purse - breed.price * geese.size
  }

  claim if succeeds { @birds == old @birds + geese.map(goose => Bird { goose }) }

  @ledger.record(Entry {
    day: 1,
    item: :purchase(breed, geese.size),
    pence: -breed.price * geese.size,
  })

  @birds.append(geese.map(goose => Bird { goose }))
}

pub fn Flock.pay(edit self, day: Int, expense: Expense, pence: Size) {
  claim if succeeds { @has_paid(pence, old self, day) }

  @ledger.record(Entry { day, item: :expense(expense), pence: -pence })
}

// Since `earlier`, just this much has left the purse, and only what birds fetched has come in.
pub spec fn Flock.has_paid(self, pence: Int, earlier: Flock, day: Int) -> Bool {
  @ledger.continues(earlier.ledger, day)
    and @ledger.purse - earlier.ledger.purse == @takings() - earlier.takings() - pence
}

spec fn Flock.takings(self) -> Int { @birds.sum(bird => bird.takings()) }

// Birds whose tar is still fresh aren't shod again, or charged for.
pub fn Flock.needing_shoes(self) -> Size {
  claim result == @birds.count(bird => not bird.is_sold() and bird.goose.tar < 100)

  @geese_in_hand().count(goose => goose.tar < 100)
}

pub fn Flock.shoeing_price(self) -> Int { @needing_shoes() * shoeing_a_goose }

pub fn Flock.shoe(edit self, day: Int) {
  claim succeeds == old (@needing_shoes() > 0 and @shoeing_price() <= @ledger.purse)

  // Every bird in hand gets fresh tar, and nothing else about any bird changes.
  claim if fails { identical(self, old self) }
  claim @birds.size == old @birds.size
  claim if succeeds {
    every id, bird in old @birds {
      @birds[id]
        == if bird.is_sold() {
          bird
        } else {
          Bird { ..bird, goose: Goose { ..bird.goose, tar: 100 } }
        }
    }
  }

  claim if succeeds { @has_paid(old @shoeing_price(), old self, day) }
  claim @ledger.pledges() == old @ledger.pledges() and @in_hand() == old @in_hand()

  if @needing_shoes() == 0 { fail Refusal.already_shod }
  @pay(day, :shoeing(@needing_shoes()), @shoeing_price())
  @tend((goose, _) => goose.tar = 100)
}

pub fn Flock.sell(edit self, id: Int, day: Int, buyer: Buyer) {
  // No goose is sold twice, and selling one leaves the others alone.
  claim succeeds == old @has_in_hand(id)
  claim @ledger.pledges() == old @ledger.pledges()
  claim @has_paid(0, old self, day)
  claim if fails { identical(self, old self) }
  claim @birds.size == old @birds.size
  claim every other, bird in old @birds {
    @birds[other] == if other == id { bird.sold_to(buyer) } else { bird }
  }

  if not @has_in_hand(id) { fail Refusal.no_such_bird }
  goose = @birds[id].goose
  pence = goose.worth(buyer.rate())
  @ledger.record(Entry { day, item: :sale(Sale { bird: id, ounces: goose.ounces, buyer }), pence })
  @birds[id].status = :sold(buyer, pence)
}

pub fn Flock.sell_each(edit self, ids: [Int], day: Int, buyer: Buyer) {
  claim succeeds == old @has_each_in_hand(ids)
  claim if fails or ids.is_empty() { identical(self, old self) }
  claim @ledger.pledges() == old @ledger.pledges()
  claim @keeps_sales_of(old self)
  claim @has_paid(0, old self, day)
  claim if succeeds {
    every id, bird in old @birds {
      @birds[id] == if ids.has(id) { bird.sold_to(buyer) } else { bird }
    }
  }

  var rest = copy self
  for id in ids { rest.sell(id, day, buyer) }

  self = rest
}

// The inn takes these birds, and gives back the pledge.
pub fn Flock.deliver(edit self, ids: [Int], day: Int, terms: Terms) {
  spec repaid = Entry { day, item: :pledge_returned(terms.inn), pence: terms.pledge() }
  claim succeeds == old @has_each_in_hand(ids)
  claim if fails { identical(self, old self) }
  claim @keeps_sales_of(old self) and @cart == old @cart
  claim if succeeds { @has_paid(-terms.pledge(), old self, day) }
  claim if succeeds { @ledger.pledges() == old @ledger.pledges() + [repaid] }
  claim if succeeds {
    every id, bird in old @birds {
      @birds[id] == if ids.has(id) { bird.sold_to(:inn(terms)) } else { bird }
    }
  }

  @sell_each(ids, day, :inn(terms))
  @ledger.record(Entry { day, item: :pledge_returned(terms.inn), pence: terms.pledge() })
}

// The birds in hand that this inn would take, in the order that they were bought.
pub fn Flock.heavy_enough_for(self, inn: Inn) -> List<Int> {
  claim every id: Int {
    result.has(id) == (@has_in_hand(id) and @birds[id].goose.ounces >= inn.least_pounds * 16)
  }

  @ids_in_hand().filter(id => @birds[id].goose.ounces >= inn.least_ounces())
}

// The birds to offer if the drover hasn't chosen, which are too few if too few are heavy enough.
pub fn Flock.sorest_for(self, terms: Terms) -> List<Int> {
  var ids = @heavy_enough_for(terms.inn)
  ids.sort_by(id => (-@birds[id].goose.soreness, -@birds[id].goose.ounces))
  ids.truncate(terms.geese)
  ids.sorted()
}

pub fn Flock.sell_all(edit self, day: Int, buyer: Buyer) {
  claim succeeds
  claim @birds.size == old @birds.size
  claim every id, bird in old @birds { @birds[id] == bird.sold_to(buyer) }
  claim @total_ounces() == old @total_ounces()
  claim @has_paid(0, old self, day)
  claim @ledger.pledges() == old @ledger.pledges()

  for id in 0..@birds.size {
    if @has_in_hand(id) { @sell(id, day, buyer) }
  }
}

spec fn Bird.sold_to(self, buyer: Buyer) -> Bird {
  if @is_sold() {
    self
  } else {
    Bird { goose: @goose, status: :sold(buyer, @goose.worth(buyer.rate())) }
  }
}

// The flock has as many birds as it had, and those that were sold are just as they were.
pub spec fn Flock.keeps_sales_of(self, earlier: Flock) -> Bool {
  @birds.size == earlier.birds.size and every id, bird in earlier.birds {
    if bird.is_sold() { @birds[id] == bird }
  }
}

// The two flocks differ only in which of their birds ride.
pub spec fn Flock.is_reseating_of(self, earlier: Flock) -> Bool {
  @cart == earlier.cart
    and @ledger == earlier.ledger
    and @in_hand() == earlier.in_hand()
    and @keeps_sales_of(earlier)
    and every id, bird in earlier.birds {
      @birds[id].goose == bird.goose and @birds[id].is_sold() == bird.is_sold()
    }
}

spec fn Flock.birds_with(self, id: Int, status: Status) -> [Bird] {
  bird = @birds.get(id) else return @birds
  @birds.with_item_at(id, Bird { ..bird, status })
}

pub fn Flock.lift(edit self, id: Int) {
  claim if succeeds { @birds == (old self).birds_with(id, :riding) }
  claim @is_reseating_of(old self)

  if not @has_in_hand(id) { fail Refusal.no_such_bird }
  if @birds[id].is_walking() and @riding() >= @cart.seats { fail Refusal.cart_is_full }
  @birds[id].status = :riding
}

pub fn Flock.set_down(edit self, id: Int) {
  claim if succeeds { @birds == (old self).birds_with(id, :walking) }
  claim @is_reseating_of(old self)

  if not @has_in_hand(id) { fail Refusal.no_such_bird }
  @birds[id].status = :walking
}

// Gives the cart's seats to the sorest birds. None is left empty, since a rider loses less weight.
pub fn Flock.cart_the_sorest(edit self) {
  claim succeeds
  claim @is_reseating_of(old self)

  var ids = @ids_in_hand()
  for id in ids { @set_down(id) }

  prove @riding() == 0
  ids.sort_by(id => -@birds[id].goose.soreness)
  ids.truncate(@cart.seats)
  for seated, id in ids {
    invariant @riding() <= seated

    @lift(id)
  }
}

// Whether a walker could have a free seat, or the seat of a bird that's less sore.
pub fn Flock.could_load_better(self) -> Bool {
  id = @straggler() else return false
  soreness = @birds[id].goose.soreness
  @riding() < @cart.seats or @birds.any(bird => bird.is_riding() and bird.goose.soreness < soreness)
}

// The sorest bird on foot, who is the one that the rest wait for.
pub fn Flock.straggler(self) -> Int? {
  claim (result is none) == (@walking() == 0)
  claim if result is some(id) {
    @birds[id].is_walking() and every bird in @birds {
      if bird.is_walking() { bird.goose.soreness <= @birds[id].goose.soreness }
    }
  }

  worst = try @birds.filter(bird => bird.is_walking()).map(bird => bird.goose.soreness).max()
  @birds.find_where(bird => bird.is_walking() and bird.goose.soreness == worst)
}

// The lightest bird in hand. Ties go to the sorer, and then to the first bought.
pub fn Flock.lightest(self) -> Int? {
  claim (result is none) == (@in_hand() == 0)
  claim if result is some(id) {
    @has_in_hand(id) and every other, bird in @birds {
      (chosen, rival) = (@birds[id].goose, bird.goose)
      bird.is_sold()
        or chosen.ounces < rival.ounces
        or (chosen.ounces == rival.ounces and chosen.soreness > rival.soreness)
        or (chosen.ounces == rival.ounces and chosen.soreness == rival.soreness and id <= other)
    }
  }

  @ids_in_hand().min_by(id => (@birds[id].goose.ounces, -@birds[id].goose.soreness))
}

// The quarter miles that the flock can cover in a day.
pub fn Flock.pace(self, going: Going) -> Int {
  // No bird is driven faster than it can walk, and the flock goes no slower than it has to.
  claim every bird in @birds {
    if bird.is_walking() { result <= bird.goose.pace(going) }
  }

  claim if any bird in @birds { bird.is_walking() } {
    any bird in @birds { bird.is_walking() and result == bird.goose.pace(going) }
  } else {
    result == going.pace
  }

  claim 0 < result <= going.pace

  slowest_pace(@birds, going)
}

// What the pace would be if this bird were sold, or given a free seat.
pub fn Flock.pace_without(self, id: Int, going: Going) -> Int {
  min(slowest_pace(@birds[..id], going), slowest_pace(@birds[id + 1..], going))
}

fn slowest_pace(birds: [Bird], going: Going) -> Int {
  birds.filter(bird => bird.is_walking()).map(bird => bird.goose.pace(going)).min() else going.pace
}

// The two flocks differ only in the condition of the geese that are in hand.
pub spec fn Flock.is_tending_of(self, earlier: Flock) -> Bool {
  @cart == earlier.cart
    and @ledger == earlier.ledger
    and @in_hand() == earlier.in_hand()
    and @keeps_sales_of(earlier)
    and every id, bird in earlier.birds {
      @birds[id].status == bird.status
        and @birds[id].goose.breed == bird.goose.breed
        and @birds[id].goose.tenderness == bird.goose.tenderness
    }
}

// Changes each goose that's still in hand. `change` is told whether it's riding.
pub fn Flock.tend(edit self, change: fn(edit Goose, Bool)) {
  for edit bird in @birds {
    if not bird.is_sold() { change(edit bird.goose, bird.is_riding()) }
  }
}

pub fn Flock.tread_on_thorn(edit self, id: Int) {
  if not @has_in_hand(id) { fail Refusal.no_such_bird }
  @birds[id].goose.tread_on_thorn()
}
