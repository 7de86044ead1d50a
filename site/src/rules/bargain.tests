import json
import random
import ../helpers/games {
  drove_in, game_of, game_offering, near_saltby, sound_geese, terms_from, three_at_saltby, two_for,
}
import ./country { Place, Way }
import ./drove { Drove, Step }
import ./game { Game }
import ./goose { Breed, Goose }
import ./inns { Inn }
import ./ledger { Heading }
import ./order { Order }

fn whites(count: Size, take bargains: List<Terms>) -> Order {
  Order { geese: List.filled(count, Breed.white), bargains }
}

test "each bargain adds its pledge to the price, and the ledger has it once" {
  var game = game_offering([:anchor, :swan])
  expect whites(12, terms_from(game, [:anchor])).price() == 53 * 12

  both = whites(12, terms_from(game, [:anchor, :swan]))
  expect both.price() == 59 * 12 and game.play(:set_out(both)) and game.purse() == 12
  expect drove_in(game).flock.ledger.entries[2..].map(entry => (entry.item, entry.pence))
    == [(:expense(:pledge(:anchor)), -72), (:expense(:pledge(:swan)), -72)]
  expect game.offers() == []
}

test "a flock that's too small for its bargains, or too dear with them, is refused" {
  var game = game_offering([:anchor, :swan])
  expect not game.play(:set_out(whites(each(11, 13), terms_from(game, [:anchor, :swan]))))
}

test "bargains that no route can keep are refused together, but not alone" {
  var game = game_offering([:feathers, :wheatsheaf])
  expect not game.play(:set_out(whites(12, terms_from(game, [:feathers, :wheatsheaf]))))
  expect game.play(:set_out(whites(12, terms_from(game, [each(:feathers, :wheatsheaf)]))))
}

test "an offer can't be taken twice, or on other terms" {
  var game = game_offering([:anchor])
  terms = terms_from(game, [:anchor])[0]
  expect not game.play(:set_out(whites(12, [terms, terms])))
  expect not game.play(:set_out(whites(12, [Terms { ..terms, geese: 4 }])))
}

test "a bargain changes neither the birds nor the weather" {
  var plain = game_offering([:swan]), pledged = game_offering([:swan])
  expect plain.play(:set_out(whites(12, [])))
  expect pledged.play(:set_out(whites(12, terms_from(pledged, [:swan]))))
  expect drove_in(pledged).flock.birds == drove_in(plain).flock.birds
  expect drove_in(pledged).weather == drove_in(plain).weather
}

// Takes the step, and returns how each bargain then stands.
fn after(edit game: Game, step: Step) -> List<Outcome> {
  expect game.play(:on_the_road(step))
  drove_in(game).bargains.map(bargain => bargain.outcome)
}

test "a flock that's in the town when the last day ends has until the next is spent" {
  var game = near_saltby(sound_geese(2), to_go: 4, day: each(3, 4))
  expect after(edit game, :walk(:fen_causeway)) == [:open]
  if drove_in(game).today() == 4 { expect after(edit game, :rest) == [:open] }
  expect drove_in(game).today() == 5
  expect after(edit game, :rest) == [:lost(:too_late)] and game.purse() == 240
}

test "a flock that's a quarter of a mile short when the last day ends has lost the bargain" {
  var game = near_saltby(sound_geese(2), to_go: 1, day: 3)
  expect after(edit game, :rest) == [:open]
  expect after(edit game, :rest) == [:lost(:too_late)]
  expect after(edit game, :walk(:fen_causeway)) == [:lost(:too_late)] and game.purse() == 240
}

test "the first walk on a way loses the bargains that it can't lead to, and no others" {
  var game = game_of(sound_geese(4), bargains: [two_for(:anchor), two_for(:swan)])
  expect after(edit game, :walk(:parsons_path)) == [:lost(:out_of_reach), :open]
}

test "walking on from the inn's town loses its bargain, whatever the day" {
  var game = near_saltby(sound_geese(2), day: each(4, 5))
  expect after(edit game, :walk(:withy_lane)) == [:lost(:out_of_reach)]
}

test "a sale loses each bargain that wants more geese than are left, by itself" {
  var game =
    game_of(sound_geese(6), bargains: [two_for(:anchor), Terms { ..two_for(:swan), geese: 4 }])
  expect after(edit game, :sell([0, 1])) == [:open, :open]
  expect after(edit game, :sell([2])) == [:open, :lost(:too_few_geese)]
  expect after(edit game, :walk(:long_drift)) == [:lost(:out_of_reach), :lost(:too_few_geese)]
}

test "an inn takes just the number that it wants, each once and none too light" {
  var game = three_at_saltby()
  offered: List<List<Int>> = [[], [0], [0, 2], [0, 1, 2], [0, 0], [0, 3], [-1, 1]]
  for birds in offered {
    expect not game.play(:on_the_road(:deliver(:anchor, birds))) and game == three_at_saltby()
  }

  expect not game.play(:on_the_road(:deliver(:swan, [0, 1])))
}

test "an inn pays for each bird's weight and returns the pledge, and that takes no day" {
  var game = three_at_saltby()
  expect after(edit game, :deliver(:anchor, [0, 1])) == [:kept]
  expect drove_in(game).flock.birds.map(bird => bird.status)
    == [:sold(:inn(two_for(:anchor)), 107), :sold(:inn(two_for(:anchor)), 81), :walking]
  expect (game.purse(), drove_in(game).today()) == (240 + 17 * 12 + 8, 4)

  expect after(edit game, :sell([2])) == [:kept] and drove_in(game).is_over()
  headings: List<Heading> = [:pledges_paid, :pledges_returned, :inns, :wayside, :fair]
  expect headings.map(heading => drove_in(game).flock.ledger.total(heading))
    == [-24, 24, 188, 29, 0]
}

test "birds are delivered only in the town, and until the morning after the last day" {
  (to_go, rests, is_accepted) = each((0, 1, true), (0, 2, false), (1, 0, false))
  var game = near_saltby(sound_geese(2), to_go: to_go, day: 4)
  for _ in 0..rests { _ = after(edit game, :rest) }

  expect game.play(:on_the_road(:deliver(:anchor, [0, 1]))) == is_accepted
}

test "a bargain is kept once, and stays kept" {
  var game = near_saltby(sound_geese(4), day: 5)
  expect after(edit game, :deliver(:anchor, [0, 1])) == [:kept]
  expect not game.play(:on_the_road(:deliver(:anchor, [2, 3])))
  expect after(edit game, :walk(:withy_lane)) == [:kept]
}

test "keeping one bargain can leave too few geese for another" {
  var game =
    game_of(sound_geese(4), bargains: [two_for(:anchor), two_for(:swan)], ways: [:fen_causeway])
  expect after(edit game, :sell([0])) == [:open, :open]
  expect drove_in(game).flock.birds[0].status == :sold(:poulterer, 40)
  expect after(edit game, :deliver(:anchor, [1, 2])) == [:kept, :lost(:too_few_geese)]
}

test "the sorest that are heavy enough are offered, then the heavier, then the first bought" {
  birds = [(159, 80), (160, 25), (176, 25), (160, 25), (208, 0)]
  geese = birds.map(((ounces, soreness)) => Goose { breed: :white, ounces, soreness })
  var flock = drove_in(game_of(geese)).flock
  expect flock.sorest_for(two_for(:swan)) == [1, 2]
  expect flock.sorest_for(two_for(:anchor)) == [0, 2]
  expect flock.sorest_for(two_for(:barley_mow)) == [4]
  flock.sell(2, 1, :higgler)
  expect flock.sorest_for(two_for(:swan)) == [1, 3]
}

fn can_reach(start: Place, town: Place) -> Bool {
  start == town or Way.all.any(way => way.from == start and can_reach(way.to, town))
}

// What the rules say becomes of an open bargain, worked out from the step and not by `loss_of`.
fn fate_of(terms: Terms, before: Drove, step: Step, now: Drove) -> Outcome {
  inn = terms.inn
  if step is :deliver(to, _) and to == inn { return :kept }
  if step is :walk(way) and not can_reach(way.to, inn.town) { return :lost(:out_of_reach) }
  if step is :walk(_) | :graze | :rest {
    ended = before.today()
    is_outside = now.trail.place() != inn.town
    if (ended == inn.last_day and is_outside) or ended == inn.last_day + 1 {
      return :lost(:too_late)
    }
  }

  if now.flock.walking() + now.flock.riding() < terms.geese { :lost(:too_few_geese) } else { :open }
}

// A drover who mostly makes for the next inn, and now and then dawdles, sells or strays.
fn next_step(drove: Drove, edit rng: random.Rng) -> Step {
  open = drove.open_bargains()
  ways = Way.all.filter(way => drove.trail.can_take(way))
  if rng.below(10) == 0 {
    return :sell(rng.sample(List.filled_by(drove.flock.birds.size, id => id), rng.between(1, 4)))
  }

  next = open.first() else return :walk(rng.choice(ways) else panic("no way on"))
  if drove.trail.place() == next.inn.town and rng.below(4) > 0 {
    return :deliver(next.inn, drove.flock.sorest_for(next))
  }

  nearest = ways.min_by(way => way.length() + (way.to.distance_to(next.inn.town) else 9999))
  match rng.below(12) {
    0..=2 => :rest
    3 => :graze
    4 => :walk(rng.choice(ways) else panic("no way on"))
    else => :walk(nearest else panic("no way on"))
  }
}

// Plays a year, comparing each step with `fate_of` and with its warning. Returns how the bargains
// ended.
fn play_at_random(seed: u32) -> List<Outcome> {
  var game = Game(seed), rng = random.new(seed)
  while not game.play(
    :set_out(
      whites(12, rng.sample(game.offers(), rng.between(1, 2)).sorted_by(terms => Int(terms.inn)))
    )
  ) {}
  expect game.play(:let_boy_load_cart(true))

  while not drove_in(game).is_over() {
    before = drove_in(game)
    step = next_step(before, edit rng)
    warned = game.bargains_lost_by(:on_the_road(step))
    if not game.play(:on_the_road(step)) { continue }

    now = drove_in(game)
    missed = if step is :walk(way) { before.inns_missed_by(way) } else { [] }
    for index, was in before.bargains {
      outcome = now.bargains[index].outcome
      expect outcome
        == if was.is_open() { fate_of(was.terms, before, step, now) } else { was.outcome }
      expect warned.has(now.bargains[index]) == (was.is_open() and outcome is :lost(_))
      expect missed.has(was.terms.inn) == (was.is_open() and outcome == :lost(:out_of_reach))
    }
  }

  drove = drove_in(game)
  expect drove.flock.ledger.total(:pledges_paid) == -72 * drove.bargains.size
  expect drove.flock.ledger.total(:pledges_returned) == 72 * drove.bargains_kept()
  expect drove.flock.birds.count(bird => bird.status is :sold(:inn(_), _))
    == 6 * drove.bargains_kept()
  expect json.decode<Game>(json.encode(game)) == game
  drove.bargains.map(bargain => bargain.outcome)
}

test "over random droves, bargains end in every way, as the rules and the warnings say" {
  set_time_limit(120s)
  endings = List.filled_by(400, seed => u32(seed)).flat_map(play_at_random)
  kinds: List<Outcome> = [:kept, :lost(:out_of_reach), :lost(:too_late), :lost(:too_few_geese)]
  expect kinds.all(kind => endings.count(ending => ending == kind) >= 20) and not endings.has(:open)
}
