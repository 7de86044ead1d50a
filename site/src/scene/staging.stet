// Where things stand in the scene, in the units of its viewBox.
import ../rules/country { Place, Way, home }
import ../rules/flock { Bird }
import ../rules/trail { Trail }

// The country is one long strip, which slides past a flock that stays in the middle of the picture.
const green_width = 1400
const quarter_mile = 20

// A way, from the middle of one place to the middle of the next.
pub data Stretch { key way: Way, start: Int, end: Int }
pub data Stop { key place: Place, x: Int }

pub fn stretches(trail: Trail) -> List<Stretch> {
  var laid = List<Stretch>()
  for way in trail.ways {
    start = laid.last()?.end else 0
    laid.push(Stretch { way, start, end: start + green_width + way.length() * quarter_mile })
  }

  laid
}

pub fn stops(trail: Trail) -> List<Stop> {
  [Stop { place: home, x: 0 }] + stretches(trail).map(leg => Stop { place: leg.way.to, x: leg.end })
}

// The point of the strip that's in the middle of the picture.
pub fn camera(trail: Trail) -> Int {
  end = stretches(trail).last()?.end else 0
  if trail.to_go == 0 { end } else { end - green_width / 2 - trail.to_go * quarter_mile }
}

// The front of the cart, which grows backward from here with its seats.
pub const cart_front = 425

pub fn cart_length(seats: Int) -> Int { 50 + seats * 18 }

pub data Figure { key id: Int, bird: Bird, x: Int, y: Int }

// The walkers string out with the sorest at the back. Each bird keeps its own line across the
// road, and those farthest from the viewer come first, so that the rest are drawn over them.
pub fn figures(birds: [Bird]) -> List<Figure> {
  all = List.filled_by(birds.size, id => Figure { id, bird: birds[id], x: 0, y: line_of(id) })

  var walkers = all.filter(figure => figure.bird.is_walking())
  walkers.sort_by(figure => -figure.bird.goose.soreness)
  (count, spread) = (walkers.size, min(walkers.size * 30, 330 + walkers.size * 3))
  for rank, edit walker in walkers {
    is_lagging = rank == 0 and walker.bird.goose.soreness > 0
    walker.x = if is_lagging { 640 } else { 700 + rank * spread / count }
  }

  var riders = all.filter(figure => figure.bird.is_riding())
  for seat, edit rider in riders { (rider.x, rider.y) = (cart_front - 28 - seat * 19, 230) }

  (walkers + riders).sorted_by(figure => (line_of(figure.id), figure.id))
}

fn line_of(id: Int) -> Int { 240 + id * 29 % 47 }
