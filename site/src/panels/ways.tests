import random
import test_tabs { css, open_tab }
import ../helpers/games { drove_in, eleven_in_the_field, game_of, geese_of, sound_geese }
import ../helpers/page { choose, open_game, store_game, text_of }
import ../rules/fields { Countryside }
import ../rules/game { Game }
import ../rules/goose { Goose, Ounces, Percent }

with test_tabs

// Half lame, Agnes walks 2¾, 3½ and 4½ miles a day on the three ways.
test "a way's days go by the straggler's pace, and then by what's left of it" {
  tab = open_game(game_of([Goose { breed: :grey, ounces: 160, soreness: 50 }]))
  expect text_of(tab, ".ways small:nth-of-type(2)")
    == "6 days at today's pace | 10 days at today's pace | 5 days at today's pace"
  choose(tab, "Turnpike to Saltby")
  for label in ["Cart the sorest", "Walk"] { tab.click(label) }

  expect text_of(tab, ".ways small:nth-of-type(2)") == "2 days at today's pace"
  tab.click("Walk")
  expect text_of(tab, ".ways small:nth-of-type(2)") == "1 day at today's pace"
}

// Agnes walks 1¼, 1½ and 1¾ miles a day on the three ways, and the others 7 on the turnpike.
test "a turnpike's days don't count the goose that would pay its toll" {
  set_time_limit(120s)
  (pence, turnpike_days) = each((0, 3), (2, 11))
  tab = open_game(game_of(geese_of([(128, 100), (160, 0), (160, 0)]), pence: pence))
  expect tab.texts(css(".ways small:nth-of-type(2)"))
    == [12, 22, turnpike_days].map(count => "{count} days at today's pace")
  expect tab.is_visible("Toll 2d")
}

// A few birds of mixed weights and feet, at a gate with little or no coin. The sorest may ride, and
// the boy may have the job of filling a seat.
fn draw_game(edit rng: random.Rng) -> Game {
  birds = List.filled_by(rng.between(1, 6), _ => {
    (Ounces(rng.between(120, 200)), Percent(25 * rng.below(5)))
  })

  routes: List<List<Way>> = [[], [:parsons_path], [:fen_causeway]]
  var game = game_of(
    geese_of(birds),
    ways: routes[rng.below(3)],
    day: 1 + rng.below(20),
    pence: rng.below(3),
  )
  if rng.below(2) == 0 { expect game.play(:on_the_road(:cart_the_sorest)) }
  expect game.play(:let_boy_load_cart(rng.below(2) == 0))
  game
}

// The quarter miles of the first day on this way, whatever pays for it. A flock that can't pay
// isn't going anywhere, and its card has its own pace.
fn first_day_on(way: Way, game: Game) -> Int {
  var played = copy game
  if played.play(:on_the_road(:walk(way))) or played.play(:pay_with_goose(:toll(way))) {
    return drove_in(played).trail.traveled() - drove_in(game).trail.traveled()
  }

  drove_in(game).reach(way)
}

test "each card's days are at the pace that the flock then really sets off at" {
  set_time_limit(240s)
  var rng = random.new(1), changed_by_paying = 0
  tab = open_tab("/")
  for _ in 0..80 {
    game = draw_game(edit rng)
    store_game(tab, game)
    ways = drove_in(game).open_ways()
    expect tab.texts(css(".ways small:nth-of-type(2)"))
      == ways.map(way => "{days(way.length().ceil_div(first_day_on(way, game)))} at today's pace")
    changed_by_paying += ways.count(way => first_day_on(way, game) != drove_in(game).reach(way))
  }

  expect changed_by_paying >= 10
}

// Half of the field is 700 ounces. Each bird would take 7, and ten are left to eat.
test "the field's warning doesn't count the goose that would pay the fee" {
  set_time_limit(120s)
  (eaten, warning) =
    each((630, "It will be good next year."), (631, "Graze today, and it's thin next year."))

  var land = Countryside()
  land.glean(:parsons_piece, eaten)
  tab = open_game(eleven_in_the_field(land: land))
  expect text_of(tab, ".gleanings small") == warning
}

test "the buttons stay put when the flock sets off, unless a card had a warning" {
  set_time_limit(120s)
  width = each(360, 480, 768, 1100, 1400)
  tab = open_game(game_of(sound_geese(2)))
  tab.resize(width, 900)
  choose(tab, "Fields to Thorney")
  height = tab.bounding_box(css(".ways")).height
  tab.click("Walk")
  expect (tab.bounding_box(css(".ways")).height - height).abs() < 0.5
}
