// The six weeks before the fair, and what their weather does to the ground.
import json { Json }
import random
import ./country { Surface }

pub const days_to_fair = 42

pub table Weather | title: Str {
  fine            | "Fine"
  hot             | "Hot"
  rain            | "Rain"
}

pub Weather is Json

// Weather comes in spells of a few days, so that a forecast is worth planning around.
pub fn season_weather(seed: Int) -> List<Weather> {
  var rng = random.new(seed)
  var days: List<Weather> = [:fine, :fine]
  while days.size < days_to_fair {
    spell = match rng.below(10) {
      0..=4 => Weather.fine
      5..=6 => Weather.hot
      else => Weather.rain
    }

    days.grow_by(rng.between(2, 4), spell)
  }

  days.truncate(days_to_fair)
  days
}

// What it's like underfoot. `pace` is the quarter miles that a fresh goose covers in a day. The
// rest are what ten miles cost it: ounces of weight, soreness if it's barefoot, and tar if it
// isn't.
pub table Going | title: Str | pace: Int | wasting: Int | bruising: Int | scuffing: Int {
  hard          | "hard"     | 28        | 5            | 40            | 22
  baking        | "baking"   | 26        | 7            | 46            | 36
  soft          | "soft"     | 22        | 4            | 26            | 16
  dusty         | "dusty"    | 22        | 6            | 30            | 22
  muddy         | "muddy"    | 13        | 9            | 30            | 50
  easy          | "easy"     | 17        | 2            | 20            | 10
  sodden        | "sodden"   | 14        | 4            | 20            | 20
}

pub table going_on(surface: Surface, weather: Weather) -> Going {
  :turnpike | :hot  => :baking
  :turnpike | _     => :hard
  :lane     | :fine => :soft
  :lane     | :hot  => :dusty
  :lane     | :rain => :muddy
  :stubble  | :rain => :sodden
  :stubble  | _     => :easy
}

test "every season has six weeks of weather, and starts fine" (seed: Int) {
  days = season_weather(seed)
  expect days.size == 42 and days[0] == :fine
}

test "seasons differ, and between them have every kind of weather" {
  seasons = List.filled_by(20, seed => season_weather(seed))
  expect Set.of(seasons).size == 20
  expect Weather.all.all(weather => seasons.count(days => days.has(weather)) >= 15)
}

test "heat bakes a turnpike, and rain spoils the lanes and the fields" {
  expect Weather.all.map(weather => going_on(:turnpike, weather)) == [:hard, :baking, :hard]
  expect Weather.all.map(weather => going_on(:lane, weather)) == [:soft, :dusty, :muddy]
  expect Weather.all.map(weather => going_on(:stubble, weather)) == [:easy, :easy, :sodden]
}
