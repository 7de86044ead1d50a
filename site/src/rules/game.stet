// A drover's career: one drove after another, each paid for by the last.
import json { Json }
import ./bargain { Bargain }
import ./drove { Drove, Step }
import ./fields { Countryside, Farm }
import ./goose { Breed }
import ./inns { Terms, offers_for }
import ./measures { pence_a_pound }
import ./order { Order, largest_flock }
import ./payment { Charge, pay_with_goose }
import ./promises

pub const first_purse = 3 * pence_a_pound

// A drover who has saved this much can afford a farm, which is the goal of the game.
pub const price_of_a_farm = 25 * pence_a_pound

pub data Homestead { purse: Size, land: Countryside }
pub type Stage = at_home(Homestead) | away(Drove)

// A finished year, with the purse before and after it.
pub data Season {
  geese: Int,
  sold_at_fair: Int,
  opening: Int,
  closing: Int,
  bargains_taken: Int = 0,
  bargains_kept: Int = 0,
}

pub type Move =
  | set_out(Order)
  | on_the_road(Step)
  | pay_with_goose(Charge)
  | let_boy_load_cart(Bool)
  | go_home

pub data OutOfTurn {}

pub type Game {
  seed: u32,
  pub readonly past: List<Season>,
  pub readonly stage: Stage,
  pub readonly boy_loads_cart: Bool,
}

pub Homestead is Json
pub Stage is Json
pub Season is Json
pub Game is Json

pub fn Game.new(seed: u32) -> Game {
  Game.at_stage(seed, :at_home(Homestead { purse: first_purse, land: Countryside() }))
}

pub fn Game.at_stage(seed: u32, take stage: Stage) -> Game {
  Game { seed, past: [], stage, boy_loads_cart: false }
}

pub fn Game.year(self) -> Int { @past.size + 1 }

// This decides the year's birds, weather, thorns and offers, so reloading can't change them.
pub fn Game.luck(self) -> Int { Int(@seed) * 1000 + @year() }

pub fn Game.purse(self) -> Int {
  match @stage {
    :at_home(home) => home.purse
    :away(drove) => drove.flock.ledger.purse
  }
}

pub fn Game.land(self) -> Countryside {
  match @stage {
    :at_home(home) => home.land
    :away(drove) => drove.land
  }
}

// The inns make their offers only to a drover who's about to buy a flock.
pub fn Game.offers(self) -> List<Terms> {
  if @stage is :at_home(home) and not home.is_ruined() {
    offers_for(@luck(), home.purse)
  } else {
    []
  }
}

// Returns false if the rules don't allow the move.
pub fn Game.play(edit self, move: Move) -> Bool {
  claim result == (old @stage).allows(move, old @offers())
  claim result or identical(self, old self)

  // A step keeps all its promises, whether or not the boy then reloads the cart.
  claim if result and move is :on_the_road(step) {
    (old @stage) is :away(before)
      and @stage is :away(after)
      and promises.are_kept(before, step, after)
  }

  claim if result and move is :pay_with_goose(charge) {
    (old @stage) is :away(before)
      and @stage is :away(after)
      and promises.sells_and_then_steps(before, charge, @boy_loads_cart, after)
      and promises.takes_just_what_was_asked(before, charge, after)
  }

  // No move undoes or changes a sale.
  claim if (old @stage) is :away(before) and move is not :go_home {
    @stage is :away(after) and after.flock.keeps_sales_of(before.flock)
  }

  // The boy has the job from when he's given it until he's told to stop, or a seat is chosen by
  // hand.
  claim if result {
    @boy_loads_cart == match move {
      :let_boy_load_cart(is_allowed) => is_allowed
      :on_the_road(:lift(_) | :set_down(_)) => false
      else => old @boy_loads_cart
    }
  }

  // Without him, the seats are the player's own choice.
  claim if result and move is :on_the_road(step) and not @boy_loads_cart {
    (old @stage) is :away(before)
      and @stage is :away(after)
      and promises.seats_as_asked(before, step, after)
  }

  claim if move is :let_boy_load_cart(false) { identical(@stage, old @stage) }
  claim if result and move is :set_out(_) and not @boy_loads_cart {
    @stage is :away(drove) and drove.flock.riding() == 0
  }

  // A word to the boy changes who rides, at most.
  claim if move is :let_boy_load_cart(_) { @stage.is_reseating_of(old @stage) }

  claim if result and move is :set_out(order) { @stage.is_outset_from(old @stage, order) }
  claim if result and move is :go_home { @stage.is_homecoming_from(old @stage) }

  // The book of years only grows, by a line for each homecoming.
  claim if result and move is :go_home { @past == old @seasons() } else { @past == old @past }
  claim if result and move is :go_home {
    (old @stage) is :away(drove) and @past.last() is some(season) and season.is_true_of(drove)
  }

  claim @seed == old @seed

  var next = copy self
  next.apply(move) catch _ { return false }
  self = next
  true
}

// The drove as this move would leave it, or none if it would be refused. It's tried on a copy.
pub fn Game.drove_after(self, move: Move) -> Drove? {
  var trial = copy self
  if trial.play(move) and trial.stage is :away(drove) { drove } else { none }
}

// The open bargains that this move would lose, each with its reason.
pub fn Game.bargains_lost_by(self, move: Move) -> List<Bargain> {
  (:away(before), some(after)) = (@stage, @drove_after(move)) else return []
  after.bargains.filter(bargain => bargain.outcome is :lost(_) and not before.bargains.has(bargain))
}

spec fn Stage.allows(self, move: Move, offers: [Terms]) -> Bool {
  match move {
    :set_out(order) => self is :at_home(home)
      and 1 <= order.geese.size <= largest_flock
      and order.price() <= home.purse
      and may_take_its_bargains(order, offers)
    :on_the_road(step) => self is :away(drove) and promises.is_allowed(drove, step)
    :pay_with_goose(charge) => self is :away(drove) and promises.may_pay_with_goose(drove, charge)
    :let_boy_load_cart(_) => true
    :go_home => self is :away(drove) and drove.is_over()
  }
}

// Each is one of the year's offers, and is taken once. One route passes all their towns, and the
// flock is as large as they want together.
spec fn may_take_its_bargains(order: Order, offers: [Terms]) -> Bool {
  are_offered = every index, terms in order.bargains {
    offers.has(terms) and every earlier in 0..index { order.bargains[earlier].inn != terms.inn }
  }

  are_offered
    and order.has_a_route()
    and order.bargains.sum(terms => terms.geese) <= order.geese.size
}

// The ledger opens with the purse from home, and the fields are as they were left. The flock is
// what was ordered, costs what was quoted, and has all its days, miles and bargains ahead of it.
spec fn Stage.is_outset_from(self, earlier: Stage, order: Order) -> Bool {
  earlier is :at_home(home)
    and self is :away(drove)
    and drove.flock.ledger.opening == home.purse
    and drove.flock.ledger.purse == home.purse - order.price()
    and drove.flock.birds.size == order.geese.size
    and order.is_met_by(drove.flock.birds)
    and drove.flock.cart == order.cart
    and drove.bargains == order.bargains.map(terms => Bargain { terms, outcome: :open })
    and identical(drove.land, home.land)
    and drove.diary.is_empty()
    and drove.trail.ways.is_empty()
    and every bird in drove.flock.birds { not bird.is_sold() }
}

// No goose is left unsold, the takings are next year's purse, and each field remembers its grazing.
spec fn Stage.is_homecoming_from(self, earlier: Stage) -> Bool {
  earlier is :away(drove)
    and self is :at_home(home)
    and drove.flock.birds.all(bird => bird.status is :sold(_, _))
    and home.purse == drove.flock.ledger.purse
    and every farm: Farm { home.land.field(farm) == drove.land.field(farm).next_year() }
}

// The farm is won by this line in the book of years.
spec fn Season.is_true_of(self, drove: Drove) -> Bool {
  ledger = drove.flock.ledger
  @geese == drove.flock.birds.size
    and @opening == ledger.opening
    and @bargains_taken == drove.bargains.size
    and @bargains_kept == drove.bargains.count(bargain => bargain.outcome == :kept)
    and @closing - @opening == ledger.entries.sum(entry => entry.pence)
}

spec fn Stage.is_reseating_of(self, earlier: Stage) -> Bool {
  :away(before) = earlier else return identical(self, earlier)
  self is :away(after) and after.is_reseating_of(before)
}

fn Game.apply(edit self, move: Move) {
  match move {
    :set_out(order) => @set_out(order)
    :on_the_road(step) => @take_step(step)
    :pay_with_goose(charge) => @pay(charge)
    :let_boy_load_cart(is_allowed) => @boy_loads_cart = is_allowed
    :go_home => @go_home()
  }

  if @boy_loads_cart and edit @stage is :away(drove) { drove.take_step(:cart_the_sorest) }
}

fn Game.take_step(edit self, step: Step) {
  if edit @stage is :away(drove) { drove.take_step(step) } else { fail OutOfTurn {} }

  // The boy would undo a seat that the player chose, so choosing one relieves him of the job.
  if step is :lift(_) | :set_down(_) { @boy_loads_cart = false }
}

fn Game.pay(edit self, charge: Charge) {
  if edit @stage is :away(drove) {
    pay_with_goose(edit drove, charge, @boy_loads_cart)
  } else {
    fail OutOfTurn {}
  }
}

fn Game.set_out(edit self, order: Order) {
  claim succeeds == (old @stage).allows(:set_out(order), old @offers())
  claim if succeeds { @stage.is_outset_from(old @stage, order) }
  claim if succeeds { @stage is :away(drove) and drove.flock.riding() == 0 }

  :at_home(home) = @stage else fail OutOfTurn {}
  order.check_bargains(@offers())
  var drove = Drove(@luck(), order.fill(home.purse, @luck()), home.land)
  spec outset = drove
  for taken, terms in order.bargains {
    invariant drove.bargains
      == order.bargains[..taken].map(it => Bargain { terms: it, outcome: :open })
    invariant drove.flock.ledger.purse
      == outset.flock.ledger.purse - order.bargains[..taken].sum(it => it.pledge())
    invariant drove.flock.birds == outset.flock.birds
    invariant every later in 0..taken {
      every earlier in 0..later { order.bargains[earlier].inn != order.bargains[later].inn }
    }

    drove.take_bargain(terms)
  }

  @stage = :away(drove)
}

fn Game.go_home(edit self) {
  claim if succeeds { @stage.is_homecoming_from(old @stage) }
  claim if succeeds { @past == old @seasons() }
  claim if succeeds {
    (old @stage) is :away(drove) and @past.last() is some(season) and season.is_true_of(drove)
  }

  :away(drove) = @stage else fail OutOfTurn {}
  if not drove.is_over() { fail OutOfTurn {} }
  @past.push(season_of(drove))
  @stage = :at_home(Homestead { purse: drove.flock.ledger.purse, land: drove.land.next_year() })
}

// Every finished year, including one whose drover hasn't gone home yet.
pub fn Game.seasons(self) -> List<Season> {
  if @stage is :away(drove) and drove.is_over() { @past + [season_of(drove)] } else { @past }
}

// The first year that ended with the price of a farm in the purse.
pub fn Game.year_of_the_farm(self) -> Int? {
  @seasons().find_where(season => season.closing >= price_of_a_farm).map(index => index + 1)
}

fn season_of(drove: Drove) -> Season {
  Season {
    geese: drove.flock.birds.size,
    sold_at_fair: drove.flock.birds.count(bird => bird.status is :sold(:fair, _)),
    opening: drove.flock.ledger.opening,
    closing: drove.flock.ledger.purse,
    bargains_taken: drove.bargains.size,
    bargains_kept: drove.bargains_kept(),
  }
}

pub fn Homestead.is_ruined(self) -> Bool { Breed.all.all(breed => breed.price > @purse) }
