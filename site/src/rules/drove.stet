// One year's journey to the fair, a day at a time.
import json { Json }
import random
import ./bargain {
  Bargain, are_pledged, loss_of, note_losses, keeping_repays_once, losing_repays_nothing,
  taking_pays_once,
}
import ./country { Way }
import ./fields { Countryside, Farm, Field, farm_on }
import ./flock { Flock }
import ./inns { Inn, Terms }
import ./ledger { Entry }
import ./promises
import ./trail { Trail }
import ./weather { Going, Weather, days_to_fair, going_on, season_weather }

// How much soreness goes in a night, or in a day spent each of these ways.
const relief_overnight = 3
const relief_riding = 9
const relief_grazing = 7
const relief_resting = 18

// `straggler` is the bird that set the pace, and `pricked` is one that ended the day on a thorn.
pub data March { way: Way, quarters: Int, did_arrive: Bool, straggler: Int?, pricked: Int? }
pub type Day = walked(March) | grazed(farm: Farm, ounces: Int) | rested

// Whether a flock of this size has every bird that the day names.
fn Day.fits_a_flock_of(self, size: Int) -> Bool {
  :walked(march) = self else return true
  if march.straggler is some(id) and not (0 <= id < size) { return false }
  if march.pricked is some(id) { 0 <= id < size } else { true }
}

// All that a drover can do on the road. Only the first three take a day.
pub type Step =
  | walk(Way)
  | graze
  | rest
  | shoe
  | lift(bird: Int)
  | set_down(bird: Int)
  | cart_the_sorest
  | sell(birds: List<Int>)
  | deliver(inn: Inn, birds: List<Int>)

pub type Obstacle =
  | drove_is_over
  | no_such_way
  | nothing_to_graze
  | no_tar_here
  | already_pledged
  | no_open_bargain

// Why an inn won't take the birds that it's offered.
pub type Objection = not_in_town | wrong_number | too_light(bird: Int)

pub type Drove {
  seed: Int,
  pub readonly weather: List<Weather>,
  pub readonly diary: List<Day>,
  pub readonly trail: Trail,
  pub readonly flock: Flock,
  pub readonly land: Countryside,
  pub readonly bargains: List<Bargain> = [],
}
  // A drove lasts six weeks at most, and no goose is left unsold at its end.
  claim @diary.size <= days_to_fair
  claim if @diary.size == days_to_fair or @trail.is_at_fair() {
    every bird in @flock.birds { bird.is_sold() }
  }
  claim @weather.size == days_to_fair
  // The fair's price is paid only at the fair.
  claim @trail.is_at_fair() or every bird in @flock.birds { bird.status is not :sold(:fair, _) }
  // The diary names only birds that were bought.
  claim every day in @diary { day.fits_a_flock_of(@flock.birds.size) }
  // A pledge is paid once, and has come back once just if its bargain is kept.
  // allow(slow-guard): A year has three bargains at most, and two such entries for each.
  claim are_pledged(@bargains, @flock.ledger.pledges())
  // No bargain is left open that can't be kept.
  claim every bargain in @bargains {
    if bargain.is_open() {
      loss_of(bargain.terms, @trail, @diary.size, @flock.in_hand()) is none
    }
  }

pub March is Json
pub Day is Json
pub Drove is Json

pub fn Drove.new(seed: Int, take flock: Flock, take land: Countryside) -> Drove {
  proved require every bird in flock.birds { not bird.is_sold() }
  proved require flock.ledger.pledges().is_empty()

  Drove { seed, weather: season_weather(seed), diary: [], trail: Trail(), flock, land }
}

// This is part of setting out, and no step on the road.
pub fn Drove.take_bargain(edit self, terms: Terms) {
  proved require @diary.is_empty() and @trail.ways.is_empty() and terms.geese <= @flock.in_hand()
  spec is_new = every bargain in old @bargains { bargain.terms.inn != terms.inn }
  claim succeeds == (is_new and terms.pledge() <= old @flock.ledger.purse)
  claim if succeeds {
    @bargains == old @bargains + [Bargain { terms, outcome: :open }]
  }

  claim if succeeds {
    @flock.ledger.purse == old @flock.ledger.purse - terms.pledge()
  }

  if @bargains.any(bargain => bargain.terms.inn == terms.inn) { fail Obstacle.already_pledged }
  @flock.pay(@today(), :pledge(terms.inn), terms.pledge())
  @bargains.push(Bargain { terms })

  spec paid = @flock.ledger.entries[@flock.ledger.entries.size - 1]
  proof taking_pays_once(old @bargains, old @flock.ledger.pledges(), Bargain { terms }, paid)
}

pub fn Drove.open_bargains(self) -> List<Terms> {
  @bargains.filter(bargain => bargain.is_open()).map(bargain => bargain.terms)
}

pub fn Drove.bargains_kept(self) -> Size { @bargains.count(bargain => bargain.outcome == :kept) }

// The inns whose bargains would be lost by starting along this way.
pub fn Drove.inns_missed_by(self, way: Way) -> List<Inn> {
  @open_bargains().map(terms => terms.inn).filter(inn => not way.to.leads_to(inn.town))
}

pub fn Drove.is_over(self) -> Bool { @flock.birds.all(bird => bird.is_sold()) }
pub fn Drove.today(self) -> Int { min(@diary.size + 1, days_to_fair) }
pub fn Drove.days_left(self) -> Int { days_to_fair - @diary.size }
pub fn Drove.weather_today(self) -> Weather { @weather[@today() - 1] }
pub fn Drove.going(self, way: Way) -> Going { going_on(way.surface, @weather_today()) }

// The field that the flock is crossing.
pub fn Drove.field(self) -> Field? {
  claim (result is not none) == (@trail.way()?.surface == :stubble)
  claim if result is some(field) {
    @trail.way() == field.farm.way and field == @land.field(field.farm)
  }

  @land.field(try farm_on(try @trail.way()))
}

// The ways that there are to choose among, which are none once the flock is on one.
pub fn Drove.open_ways(self) -> List<Way> {
  if @trail.place() is some(place) and not @is_over() { place.ways_out() } else { [] }
}

// A toll is paid once, at the gate.
pub fn Drove.toll(self, way: Way) -> Int {
  if @trail.to_go > 0 { 0 } else { way.toll(@flock.in_hand()) }
}

// How far today's walk would go. The flock stops for the night at any place that it reaches.
pub fn Drove.reach(self, way: Way) -> Int { min(@flock.pace(@going(way)), @trail.left_of(way)) }

// The days that this way, or the rest of it, would take at today's pace.
pub fn Drove.days_on(self, way: Way) -> Int {
  @trail.left_of(way).ceil_div(@flock.pace(@going(way)))
}

pub fn Drove.walk(edit self, way: Way) {
  claim succeeds
    == old (not @is_over() and @trail.can_take(way) and @toll(way) <= @flock.ledger.purse)
  claim if fails { identical(self, old self) }
  claim @flock.keeps_sales_of(old @flock)
  claim if succeeds { promises.are_kept(old self, :walk(way), self) }

  if @is_over() { fail Obstacle.drove_is_over }
  if not @trail.can_take(way) { fail Obstacle.no_such_way }
  if @toll(way) > 0 { @flock.pay(@today(), :toll(way), @toll(way)) }

  (going, march) = (@going(way), @march_on(way))
  wear_down(edit @flock, march, going)
  @end_day(:walked(march))

  // These facts make the proof much quicker.
  prove @trail.traveled() - old @trail.traveled() == march.quarters
  prove promises.settles_its_bargains(old self, :walk(way), self)
  prove promises.pays_its_way(old self, :walk(way), self)
  prove promises.sells_on_the_spot(old self, :walk(way), self)
  prove promises.goes_its_distance(old self, :walk(way), self)
  prove promises.weighs_true(old self, :walk(way), self)
}

fn wear_down(edit flock: Flock, march: March, going: Going) {
  proved require if march.pricked is some(id) {
    flock.has_in_hand(id) and flock.birds[id].is_walking()
  }

  claim succeeds and flock.is_tending_of(old flock)
  claim every id, bird in old flock.birds {
    if bird.is_riding() {
      flock.birds[id].goose.soreness == max(0, bird.goose.soreness - relief_riding)
    }
  }

  claim every id, bird in old flock.birds {
    flock.birds[id].goose.ounces
      == if bird.is_walking() {
        bird.goose.ounces_after(march.quarters, going)
      } else if bird.is_riding() {
        bird.goose.ounces_after_riding(march.quarters, going)
      } else {
        bird.goose.ounces
      }
  }

  claim every id, bird in old flock.birds {
    (was, now) = (bird.goose.tar, flock.birds[id].goose.tar)
    if bird.is_walking() { now < was or now == was == 0 } else { now == was }
  }

  flock.tend((goose, is_riding) => {
    if is_riding { goose.ride(march.quarters, going) } else { goose.walk(march.quarters, going) }
    goose.mend(if is_riding { relief_riding } else { relief_overnight })
  })

  if march.pricked is some(id) { flock.tread_on_thorn(id) }
}

fn Drove.march_on(self, way: Way) -> March {
  quarters = @reach(way)
  did_arrive = quarters == @trail.left_of(way)
  March { way, quarters, did_arrive, straggler: @flock.straggler(), pricked: @thorn_on(way) }
}

// Thorns lie under the hedges, so there are none on a turnpike.
fn Drove.thorn_on(self, way: Way) -> Int? {
  claim if result is some(id) {
    0 <= id < @flock.birds.size and @flock.birds[id].is_walking()
  }

  var rng = random.stream(@seed, 1000 + @today())
  if way.surface == :turnpike or rng.below(5) > 0 { return none }
  id = rng.below(@flock.birds.size)
  if @flock.birds[id].is_walking() { id } else { none }
}

// The ounces that a day's grazing here would put on the whole flock.
pub fn Drove.gleanings(self) -> Int { @flock.appetite(@ration()) }

// What they would be if this bird were sold first. The others may then find more each.
pub fn Drove.gleanings_without(self, id: Int) -> Int {
  require @flock.has_in_hand(id) and @flock.in_hand() > 1
  claim if @gleanings() > 0 {
    result >= 0
      and (result > 0) == any other, bird in @flock.birds { other != id and bird.is_hungry() }
  }

  ration = (@field() else return 0).ration(@flock.in_hand() - 1)
  @flock.appetite(ration) - @flock.birds[id].appetite(ration)
}

pub fn Drove.ration(self) -> Size {
  if @field() is some(field) and @flock.in_hand() > 0 { field.ration(@flock.in_hand()) } else { 0 }
}

pub fn Drove.graze(edit self) {
  claim succeeds == promises.is_allowed(old self, :graze)
  claim if fails { identical(self, old self) }
  claim @flock.keeps_sales_of(old @flock)
  claim if succeeds { promises.are_kept(old self, :graze, self) }

  if @is_over() { fail Obstacle.drove_is_over }
  field = @field() else fail Obstacle.nothing_to_graze
  (ration, eaten) = (@ration(), @gleanings())
  if eaten == 0 { fail Obstacle.nothing_to_graze }

  @flock.pay(@today(), :grazing(field.farm), field.fee(@flock.in_hand()))
  feed(edit @flock, ration)
  @land.glean(field.farm, eaten)
  @end_day(:grazed(field.farm, eaten))

  // These facts make the proof much quicker.
  prove promises.settles_its_bargains(old self, :graze, self)
  prove promises.pays_its_way(old self, :graze, self)
  prove promises.sells_on_the_spot(old self, :graze, self)
  prove @flock.total_ounces() == old @flock.total_ounces() + eaten and eaten > 0
  prove every farm: Farm { (farm.way == field.farm.way) == (farm == field.farm) }
}

fn feed(edit flock: Flock, ration: Size) {
  claim flock.is_tending_of(old flock)
  claim every id, bird in old flock.birds {
    flock.birds[id].goose.ounces == bird.goose.ounces + bird.appetite(ration)
  }

  claim every id, bird in old flock.birds {
    bird.is_sold() or flock.birds[id].goose.soreness == max(0, bird.goose.soreness - relief_grazing)
  }

  claim flock.total_ounces() == old flock.total_ounces() + old flock.appetite(ration)

  flock.tend((goose, _) => {
    goose.ounces += goose.appetite(ration)
    goose.mend(relief_grazing)
  })
}

pub fn Drove.rest(edit self) {
  claim fails == old @is_over()
  claim if fails { identical(self, old self) }
  claim @flock.keeps_sales_of(old @flock)
  claim if succeeds { promises.are_kept(old self, :rest, self) }

  if @is_over() { fail Obstacle.drove_is_over }
  @flock.tend((goose, _) => goose.mend(relief_resting))
  @end_day(:rested)
}

// The flock is sold when it reaches the fair, or to whoever is at hand when time runs out.
fn Drove.end_day(edit self, day: Day) {
  proved require @diary.size < days_to_fair and day.fits_a_flock_of(@flock.birds.size)
  claim succeeds
  claim @diary == old @diary + [day] and @weather == old @weather and identical(@land, old @land)
  claim day is :walked(_) or @trail == old @trail
  claim @flock.total_ounces() == old @flock.total_ounces()
  claim @flock.has_paid(0, old @flock, @diary.size)
  claim @bargains.size == old @bargains.size and every index, was in old @bargains {
    @bargains[index]
      == if was.is_open()
          and loss_of(was.terms, @trail, @diary.size, @flock.in_hand()) is some(loss) {
            Bargain { ..was, outcome: :lost(loss) }
          } else {
            was
          }
  }

  claim @flock.keeps_sales_of(old @flock)

  if day is :walked(march) { @trail.advance(march.way, march.quarters) }
  @diary.push(day)
  if @trail.is_at_fair() or @diary.size == days_to_fair {
    @flock.sell_all(@diary.size, @trail.buyer())
  }

  note_losses(edit @bargains, @trail, @diary.size, @flock.in_hand())
}

pub fn Drove.shoe(edit self) {
  claim succeeds == promises.is_allowed(old self, :shoe)
  claim if succeeds { promises.are_kept(old self, :shoe, self) } else { identical(self, old self) }

  if not @trail.has_tar() { fail Obstacle.no_tar_here }
  @flock.shoe(@today())
}

fn Drove.sell(edit self, birds: List<Int>) {
  claim succeeds == promises.is_allowed(old self, :sell(birds))
  claim if succeeds { promises.are_kept(old self, :sell(birds), self) }

  @flock.sell_each(birds, @today(), @trail.buyer())

  // Only a sale of no birds can be accepted once the last day is over.
  prove @diary.size < days_to_fair or birds.is_empty()
  prove @flock.has_paid(0, old @flock, @diary.size + 1)
  note_losses(edit @bargains, @trail, @diary.size, @flock.in_hand())

  // These facts make the proof much quicker.
  proof losing_repays_nothing(old @bargains, @bargains, @flock.ledger.pledges())
  prove promises.settles_its_bargains(old self, :sell(birds), self)
  prove promises.pays_its_way(old self, :sell(birds), self)
  prove promises.sells_on_the_spot(old self, :sell(birds), self)
}

pub fn Drove.objection_to(self, birds: [Int], terms: Terms) -> Objection? {
  if @trail.place() != terms.inn.town { return :not_in_town }
  if birds.size != terms.geese { return :wrong_number }

  heavy_enough = @flock.heavy_enough_for(terms.inn)
  :too_light(try birds.first_where(id => not heavy_enough.has(id)))
}

fn Drove.deliver(edit self, inn: Inn, birds: List<Int>) {
  claim succeeds == promises.is_allowed(old self, :deliver(inn, birds))
  claim if fails { identical(self, old self) }
  claim if succeeds { promises.are_kept(old self, :deliver(inn, birds), self) }

  index = @bargains.find_where(bargain => bargain.terms.inn == inn and bargain.is_open())
    else fail Obstacle.no_open_bargain
  terms = @bargains[index].terms
  if @objection_to(birds, terms) is some(objection) { fail objection }

  @flock.deliver(birds, @today(), terms)
  @bargains[index].outcome = :kept

  spec repaid = Entry { day: @diary.size + 1, item: :pledge_returned(inn), pence: terms.pledge() }
  proof keeping_repays_once(old @bargains, @bargains, old @flock.ledger.pledges(), index, repaid)
  prove every at, other in old @bargains { (other.terms.inn == inn) == (at == index) }
  note_losses(edit @bargains, @trail, @diary.size, @flock.in_hand())
}

pub fn Drove.take_step(edit self, step: Step) {
  // Nothing but walking moves the flock, and a bird that's sold stays sold, for the same money.
  claim step is :walk(_) or @trail == old @trail
  claim @flock.keeps_sales_of(old @flock)
  claim succeeds == promises.is_allowed(old self, step)
  claim if succeeds { promises.are_kept(old self, step, self) }
  claim if succeeds { promises.seats_as_asked(old self, step, self) }
  claim if step is :cart_the_sorest { @is_reseating_of(old self) }

  match step {
    :walk(way) => @walk(way)
    :graze => @graze()
    :rest => @rest()
    :shoe => @shoe()
    :lift(bird) => @flock.lift(bird)
    :set_down(bird) => @flock.set_down(bird)
    :cart_the_sorest => @flock.cart_the_sorest()
    :sell(birds) => @sell(birds)
    :deliver(inn, birds) => @deliver(inn, birds)
  }
}

// The two droves differ only in which of their birds ride.
pub spec fn Drove.is_reseating_of(self, earlier: Drove) -> Bool {
  @flock.is_reseating_of(earlier.flock)
    and @weather == earlier.weather
    and @diary == earlier.diary
    and @trail == earlier.trail
    and identical(@land, earlier.land)
    and @bargains == earlier.bargains
}
