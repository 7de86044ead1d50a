import ../rules/flock { Status }
import ../rules/goose { Goose, Percent }

fn bird(soreness: Percent, status: Status) -> Bird {
  Bird { goose: Goose { breed: :grey, ounces: 128, soreness }, status }
}

test "riders are drawn in the cart, the sorest walker at the back, and sold birds not at all" {
  birds = [
    bird(5, :walking), bird(60, :walking), bird(90, :riding), bird(99, :sold(:fair, 48)),
    bird(20, :walking),
  ]
  from_the_back = figures(birds).sorted_by(figure => figure.x)
  expect from_the_back.map(figure => figure.id) == [2, 1, 4, 0]
  expect from_the_back.map(figure => figure.x < cart_front) == [true, false, false, false]
}

test "the camera moves on with every step, and comes to rest on the next place" {
  var trail = Trail()
  while trail.place() != :saltby {
    before = camera(trail)
    trail.advance(:fen_causeway, 1)
    expect camera(trail) > before
  }

  expect stops(trail).last() == Stop { place: :saltby, x: camera(trail) }
}
