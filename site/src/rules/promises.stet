// What a step on the road, or a payment with a goose, must do once it's accepted. Each promise
// compares the drove before it with the drove after it.
import ./bargain { Bargain }
import ./country { Way }
import ./drove { Drove, Step }
import ./fields { Farm }
import ./flock { selling_none_adds_nothing, selling_one_adds_its_price }
import ./inns { Terms }
import ./payment { Charge, payment_for }
import ./weather { days_to_fair, going_on }

part allowed, guarantees, lemmas/promises

pub spec fn are_kept(before: Drove, step: Step, after: Drove) -> Bool {
  opaque
  takes_its_time(before, step, after)
    and goes_its_distance(before, step, after)
    and minds_their_feet(before, step, after)
    and tars_just_when_shod(before, step, after)
    and keeps_its_stock(before, after)
    and weighs_true(before, step, after)
    and eats_what_it_gains(before, step, after)
    and sells_on_the_spot(before, step, after)
    and pays_its_way(before, step, after)
    and is_told_truly(before, step, after)
    and settles_its_bargains(before, step, after)
    and after.flock.keeps_sales_of(before.flock)
}

// Walking, grazing and resting each add one day to the diary, and no other step adds any.
spec fn takes_its_time(before: Drove, step: Step, after: Drove) -> Bool {
  days = if step is :walk(_) | :graze | :rest { 1 } else { 0 }
  after.diary.size == before.diary.size + days
    and after.diary[..before.diary.size] == before.diary
    and after.weather == before.weather
}

// A walk goes as far along its way as the slowest walker can in that day's weather, unless the way
// ends sooner. No other step moves the flock.
pub spec fn goes_its_distance(before: Drove, step: Step, after: Drove) -> Bool {
  :walk(way) = step else return after.trail == before.trail
  weather = before.weather.get(before.diary.size) else return false
  going = going_on(way.surface, weather)
  distance = after.trail.traveled() - before.trail.traveled()
  birds = before.flock.birds

  none_is_overdriven = every bird in birds {
    if bird.is_walking() { distance <= bird.goose.pace(going) }
  }

  is_the_farthest = after.trail.to_go == 0
    or distance == going.pace
    or any bird in birds { bird.is_walking() and distance == bird.goose.pace(going) }

  keeps_to_the_way = after.trail.ways.last() == way
    and after.trail.ways
      == if before.trail.to_go > 0 { before.trail.ways } else { before.trail.ways + [way] }

  0 < distance <= going.pace and none_is_overdriven and is_the_farthest and keeps_to_the_way
}

// Only walking makes a bird sorer, and mending takes a day. So the pace can't be had for nothing.
spec fn minds_their_feet(before: Drove, step: Step, after: Drove) -> Bool {
  after.flock.birds.size == before.flock.birds.size and every id, bird in before.flock.birds {
    (was, now) = (bird.goose.soreness, after.flock.birds[id].goose.soreness)
    match step {
      :walk(_) if bird.is_walking() => true
      :walk(_) | :graze | :rest if not bird.is_sold() => now < was or now == was == 0
      else => now == was
    }
  }
}

// Shoeing gives every bird in hand fresh tar. Nothing else adds any, and only walking wears it.
spec fn tars_just_when_shod(before: Drove, step: Step, after: Drove) -> Bool {
  after.flock.birds.size == before.flock.birds.size and every id, bird in before.flock.birds {
    (was, now) = (bird.goose.tar, after.flock.birds[id].goose.tar)
    match step {
      :shoe if not bird.is_sold() => now == 100
      :walk(_) if bird.is_walking() => now < was or now == was == 0
      else => now == was
    }
  }
}

// The cart is still the one that was hired, and each bird has the breed and the feet it came with.
spec fn keeps_its_stock(before: Drove, after: Drove) -> Bool {
  after.flock.cart == before.flock.cart
    and after.flock.birds.size == before.flock.birds.size
    and every id, bird in before.flock.birds {
      now = after.flock.birds[id].goose
      now.breed == bird.goose.breed and now.tenderness == bird.goose.tenderness
    }
}

// A walk wears down each bird in hand, as a walker or a rider by where it was when the walk began.
// Grazing fattens no bird past its prime. Resting, shoeing, carting and selling change no weight.
pub spec fn weighs_true(before: Drove, step: Step, after: Drove) -> Bool {
  distance = after.trail.traveled() - before.trail.traveled()
  after.flock.birds.size == before.flock.birds.size and every id, bird in before.flock.birds {
    (was, now) = (bird.goose.ounces, after.flock.birds[id].goose.ounces)
    match step {
      :walk(way) if bird.is_walking() => now == bird.goose.ounces_after(distance, before.going(way))
      :walk(way) if bird.is_riding() =>
        now == bird.goose.ounces_after_riding(distance, before.going(way))
      :graze if not bird.is_sold() => was <= now <= max(was, bird.goose.breed.prime)
      else => now == was
    }
  }
}

// A flock that grazes gains something, and the field that it's in loses just that much. Nothing
// else changes a field during a drove.
spec fn eats_what_it_gains(before: Drove, step: Step, after: Drove) -> Bool {
  if step is not :graze { return identical(after.land, before.land) }

  way = before.trail.way() else return false
  gain = after.flock.total_ounces() - before.flock.total_ounces()
  way.surface == :stubble and gain > 0 and every farm: Farm {
    (was, now) = (before.land.field(farm), after.land.field(farm))
    now.heart == was.heart and was.left() - now.left() == if farm.way == way { gain } else { 0 }
  }
}

// A goose is sold just when the drover asks, the flock reaches the fair or the last day ends. It
// goes to the buyer where the flock then stands, for the price of what it then weighs. Only a
// delivery goes to an inn, on the terms of its bargain.
pub spec fn sells_on_the_spot(before: Drove, step: Step, after: Drove) -> Bool {
  is_the_end = after.trail.is_at_fair() or after.diary.size == days_to_fair
  buyer = after.trail.buyer()
  after.flock.birds.size == before.flock.birds.size and every id, bird in after.flock.birds {
    if not before.flock.birds[id].is_sold() {
      if is_the_end or (step is :sell(ids) and ids.has(id)) {
        bird.status == :sold(buyer, bird.goose.worth(buyer.rate()))
      } else if step is :deliver(inn, ids) and ids.has(id) {
        bird.status is :sold(:inn(terms), pence)
          and terms.inn == inn
          and before.bargains.has(Bargain { terms, outcome: :open })
          and pence == bird.goose.worth((terms.base_price + inn.premium) * 4)
      } else {
        not bird.is_sold()
      }
    }
  }
}

// The purse loses the step's price, and gains what its sales fetched. A delivery also brings back
// a shilling a goose. That's written below the ledger's older entries, with today's date.
pub spec fn pays_its_way(before: Drove, step: Step, after: Drove) -> Bool {
  returned = if step is :deliver(_, ids) { ids.size * 12 } else { 0 }
  after.flock.has_paid(price_of(before, step) - returned, before.flock, before.diary.size + 1)
}

spec fn price_of(drove: Drove, step: Step) -> Int {
  match step {
    :walk(way) if way.surface == :turnpike and drove.trail.to_go == 0 =>
      way.toll(drove.flock.in_hand())
    :graze => if drove.field() is some(field) { field.fee(drove.flock.in_hand()) } else { 0 }
    :shoe => drove.flock.shoeing_price()
    else => 0
  }
}

// The diary's new line has the miles that were really walked, or the ounces really gained.
spec fn is_told_truly(before: Drove, step: Step, after: Drove) -> Bool {
  match after.diary.get(before.diary.size) {
    some(:walked(march)) => step == :walk(march.way)
      and march.quarters == after.trail.traveled() - before.trail.traveled()
      and march.did_arrive == (after.trail.to_go == 0)
      and march.straggler == before.flock.straggler()
    some(:grazed(farm, ounces)) => step == :graze
      and before.trail.way() == farm.way
      and ounces == after.flock.total_ounces() - before.flock.total_ounces()
    some(:rested) => step == :rest
    none => true
  }
}

// A bargain's terms never change, and one that's kept or lost stays so. An open one is kept just by
// a delivery to its inn, and is lost as soon as its town, its time or its geese are gone.
pub spec fn settles_its_bargains(before: Drove, step: Step, after: Drove) -> Bool {
  after.bargains.size == before.bargains.size and every index, was in before.bargains {
    (now, inn, days) = (after.bargains[index], was.terms.inn, after.diary.size)
    now.terms == was.terms
      and now.outcome
        == if was.outcome != :open {
          was.outcome
        } else if step is :deliver(to, _) and to == inn {
          :kept
        } else if step is :walk(way) and not way.to.leads_to(inn.town) {
          :lost(:out_of_reach)
        } else if days > inn.last_day
            or (days == inn.last_day and after.trail.place() != inn.town) {
              :lost(:too_late)
            } else if after.flock.in_hand() < was.terms.geese {
              :lost(:too_few_geese)
            } else {
              :open
            }
  }
}

// A bird gets into the cart or out of it just when the drover asks. This is kept apart from the
// other promises, since it holds only while the boy isn't loading the cart.
pub spec fn seats_as_asked(before: Drove, step: Step, after: Drove) -> Bool {
  after.flock.birds.size == before.flock.birds.size and every id, bird in after.flock.birds {
    bird.is_sold() or match step {
      :cart_the_sorest => true
      :lift(chosen) if chosen == id => bird.is_riding()
      :set_down(chosen) if chosen == id => bird.is_walking()
      else => bird.status == before.flock.birds[id].status
    }
  }
}

// Paying with a goose keeps every promise of selling the lightest, and then every promise of the
// step. Only the boy changes a seat meanwhile.
pub spec fn sells_and_then_steps(
  before: Drove,
  charge: Charge,
  has_boy: Bool,
  after: Drove,
) -> Bool {
  opaque
  id = before.flock.lightest() else return false
  any between: Drove {
    are_kept(before, :sell([id]), between)
      and are_kept(between, charge.step(), after)
      and (has_boy
        or (seats_as_asked(before, :sell([id]), between)
          and seats_as_asked(between, charge.step(), after)))
  }
}

// No goose is taken from a drover who could have paid in coin, or is the last, or goes for nothing.
// The bird and the money are those of the question. The others are still in hand, unless that day
// was the last.
pub spec fn takes_just_what_was_asked(before: Drove, charge: Charge, after: Drove) -> Bool {
  asked = payment_for(before, charge) else return false
  not is_allowed(before, charge.step())
    and before.flock.in_hand() > 1
    and after.diary.size == before.diary.size + 1
    and after.flock.birds[asked.bird].status == :sold(before.trail.buyer(), asked.fetches)
    and if after.diary.size < days_to_fair {
      after.flock.in_hand() == before.flock.in_hand() - 1
        and after.flock.ledger.purse == asked.purse
        and asked.purse == before.flock.ledger.purse + asked.fetches - asked.due
    }
}
