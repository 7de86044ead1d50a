import ./country { Place, home }
import ./inns { Inn }

test "an order costs what it was quoted at" (geese: List<Breed>, cart: Cart, is_shod: Bool) {
  order = Order { geese, cart, is_shod }
  if geese.is_empty() or geese.size > 80 {
    expect order.fill(order.price(), 1) fails Flaw.no_geese | Flaw.too_many_geese
    return
  }

  bought = order.fill(order.price(), 1)
  expect bought.ledger.purse == 0 and bought.walking() == geese.size
}

test "a count is kept between none and a full flock" {
  var order = Order {}
  order.set_count(:grey, 30)
  order.set_count(:white, 999)
  order.set_count(:saddleback, -4)
  expect Breed.all.map(breed => order.count(breed)) == [30, 0, 50]
}

test "the suggested order leaves money for the road" (purse: u16) {
  order = suggested_order(purse)
  expect order.price() + order.road_money() <= purse
}

// The places on each route from here to the fair.
fn routes_from(place: Place) -> List<List<Place>> {
  if place == :aldminster { return [[place]] }
  place.ways_out().flat_map(way => routes_from(way.to)).map(rest => [place] + rest)
}

test "bargains have a route just if one of all the routes passes their towns" {
  routes = routes_from(home)
  for chosen in 0..64 {
    inns = Inn.all.filter(inn => ((chosen >> Int(inn)) & 1) == 1)
    order = Order { bargains: inns.map(inn => Terms { inn, geese: 2, base_price: 8 }) }
    expect order.has_a_route() == routes.any(route => inns.all(inn => route.has(inn.town)))
  }
}
