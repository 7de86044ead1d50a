import ../helpers/games { drove_in, game_of, ten_pounders }
import ./flock { opening_with_more }
import ./ledger { CantAfford }

// The next three alter a drove for other files' tests, since only this module can write its fields.

// The drove as it would be at the end of this trail on this day, with the days before spent
// resting.
pub fn moved_on(drove: Drove, trail: Trail, day: Int) -> Drove {
  Drove { ..drove, trail, diary: List.filled(day - 1, Day.rested) }
}

pub fn with_weather(drove: Drove, weather: [Weather]) -> Drove { Drove { ..drove, weather } }

pub fn with_loan(drove: Drove, pence: Size) -> Drove {
  Drove { ..drove, flock: opening_with_more(drove.flock, pence) }
}

// Ten-pound saddlebacks under a fine sky, with this much left in the purse.
fn in_fine_weather(geese: Size, pence: Size) -> Drove {
  with_weather(drove_in(game_of(ten_pounders(geese), pence: pence)), List.filled(42, Weather.fine))
}

fn Drove.follow(edit self, route: [Way]) {
  for way in route {
    while @trail.place() != way.to { @walk(way) }
  }
}

test "a toll is paid once, and bare feet slow the flock day by day" {
  var drove = in_fine_weather(20, 100)
  drove.walk(:fen_causeway)
  expect (drove.trail.traveled(), drove.flock.ledger.purse) == (28, 88)

  // Seven miles leave each bird 28 - 3 sore, which takes 1¼ miles off its pace.
  drove.walk(:fen_causeway)
  expect (drove.trail.traveled(), drove.flock.ledger.purse) == (28 + 23, 88)
}

test "a way has to start here, and its toll has to be found" {
  var drove = in_fine_weather(20, 11)
  expect drove.walk(:kings_road) fails Obstacle.no_such_way
  expect drove.walk(:fen_causeway) fails CantAfford { price: 12 }
  drove.walk(:long_drift)
  expect drove.walk(:parsons_path) fails Obstacle.no_such_way
}

test "a bird in the cart loses half the weight, and keeps its feet" {
  var drove = in_fine_weather(2, 100)
  drove.take_step(:lift(0))
  drove.walk(:fen_causeway)
  expect drove.flock.geese_in_hand().map(goose => (goose.ounces, goose.soreness))
    == [(158, 0), (156, 25)]
}

test "a rider's half is rounded up, and a rest costs nothing" {
  (step, quarters, walker, rider) = each(
    (Step.walk(:fen_causeway), 28, 156, 158),
    (Step.walk(:long_drift), 22, 157, 158),
    (Step.walk(:parsons_path), 17, 159, 159),
    (Step.rest, 0, 160, 160),
  )

  var drove = in_fine_weather(2, 100)
  drove.take_step(:lift(1))
  drove.take_step(step)
  expect drove.trail.traveled() == quarters
  expect drove.flock.geese_in_hand().map(goose => Int(goose.ounces)) == [walker, rider]
}

test "a rider wastes no further than five pounds" {
  var drove = in_fine_weather(1, 100)
  drove.flock.tend((goose, _) => goose.ounces = 81)
  drove.take_step(:lift(0))
  for _ in 0..2 {
    drove.walk(:fen_causeway)
    expect drove.flock.ounces() == 80
  }
}

test "grazing moves weight from the field to the flock, for a fee" {
  var drove = in_fine_weather(20, 19)
  expect drove.graze() fails Obstacle.nothing_to_graze
  drove.walk(:parsons_path)
  drove.graze()
  expect drove.flock.ounces() == 20 * (160 - 1 + 11)
  expect drove.land.field(:parsons_piece).eaten == 220
  expect drove.graze() fails CantAfford { price: 10 }
}

test "geese are shod only where there's tar, and only if they need it" {
  var drove = in_fine_weather(3, 100)
  drove.shoe()
  drove.take_step(:lift(0))
  drove.walk(:fen_causeway)
  expect drove.shoe() fails Obstacle.no_tar_here
  drove.follow([:fen_causeway])
  drove.shoe()
  expect drove.flock.ledger.total(:shoeing) == -(3 + 2) * 2
}

test "a bird that treads on a thorn becomes the straggler" {
  var drove = in_fine_weather(20, 100), thorns = 0
  drove.shoe()
  for way in [Way.long_drift, Way.mill_path, Way.haze_lane] {
    while drove.trail.place() != way.to {
      drove.walk(way)
      if drove.diary.last() is some(:walked(march)) and march.pricked is some(id) {
        expect drove.flock.birds[id].goose.soreness >= 55
        expect thorns > 0 or drove.flock.straggler() == id
        thorns += 1
      }
    }
  }

  expect thorns > 0
}

// Riding, these take 6, 4, 3 and 5 days, and 12, 4, 5 and 9 ounces.
const direct_route: List<Way> = [:long_drift, :mill_path, :tollerton_road, :kings_road]

test "a flock that arrives on the last day is sold at the fair" {
  var drove = in_fine_weather(1, 2)
  drove.take_step(:lift(0))
  for _ in 0..24 { drove.rest() }

  drove.follow(direct_route)
  expect (drove.diary.size, drove.flock.ledger.purse) == (42, 48)
  expect drove.rest() fails Obstacle.drove_is_over
}

test "a flock that's a day late is sold at the roadside" {
  var drove = in_fine_weather(1, 2)
  drove.take_step(:lift(0))
  for _ in 0..25 { drove.rest() }

  expect drove.follow(direct_route) fails Obstacle.drove_is_over
  expect drove.flock.birds[0].status == :sold(:cottager, 14)
}

test "each bird goes to whoever buys where the flock stands" {
  var drove = in_fine_weather(4, 100)
  drove.take_step(:sell([0]))
  drove.take_step(:lift(2))
  drove.take_step(:lift(3))
  drove.walk(:long_drift)
  drove.take_step(:sell([1]))
  drove.follow(direct_route[..1])
  drove.take_step(:sell([2]))
  drove.follow(direct_route[1..])
  expect drove.flock.birds.map(bird => bird.status)
    == [:sold(:higgler, 22), :sold(:cottager, 17), :sold(:poulterer, 30), :sold(:fair, 48)]
}

test "only walking, grazing and resting take a day" {
  var drove = in_fine_weather(3, 100), days = List<Int>()
  steps: List<Step> = [
    :shoe,
    :walk(:parsons_path),
    :lift(0),
    :graze,
    :set_down(0),
    :rest,
    :cart_the_sorest,
    :sell([1]),
  ]
  for step in steps {
    drove.take_step(step)
    days.push(drove.today())
  }

  expect days == [1, 2, 2, 3, 3, 4, 4, 4] and drove.days_left() == 39
}

test "feet mend by 9 in the cart, 7 at grass and 18 at rest" {
  var drove = in_fine_weather(1, 100), soreness = List<Int>()
  drove.flock.tend((goose, _) => goose.soreness = 40)
  steps: List<Step> = [:lift(0), :shoe, :walk(:parsons_path), :graze, :rest, :rest]
  for step in steps {
    drove.take_step(step)
    soreness.push(drove.flock.birds[0].goose.soreness)
  }

  expect soreness == [40, 40, 31, 24, 6, 0]
}

test "there are no thorns on a turnpike" (seed: Int) {
  var drove = Drove { ..in_fine_weather(1, 100), seed }
  drove.walk(:fen_causeway)
  expect drove.flock.birds[0].goose.soreness == 25
}

test "a village has no tar" {
  var drove = in_fine_weather(1, 100)
  drove.follow([:parsons_path])
  expect drove.shoe() fails Obstacle.no_tar_here
}
