import random
import test_tabs { css }
import ../helpers/games { a_score_of_greys, one_goose }
import ../helpers/page { choose, open_game, text_of }
import ../rules/country { Way }
import ../rules/drove { with_weather }
import ../rules/fields { Countryside }
import ../rules/order { Order }

test "the calendar marks each day, and counts down the miles" with test_tabs {
  tab = open_game(a_score_of_greys())
  expect text_of(tab, ".outlook")
    == "The fair is 93 miles off by the shortest way, which is 2¼ miles a day."
  choose(tab, "Turnpike to Saltby")
  tab.click("Walk")
  tab.click("Rest")
  expect text_of(tab, ".today") == "Day 3 of 42, 21 August"
  expect ["span", ".turnpike", ".rested"].map(kind => tab.count(css(".days {kind}"))) == [42, 1, 1]

  // That's 12 miles to Saltby, and then 16, 15, 16 and 29 by Otterford.
  expect text_of(tab, ".outlook")
    == "The fair is 88 miles off by the shortest way, which is 2¼ miles a day."
}

test "the forecast comes true, and a dawdler is warned" with test_tabs {
  set_time_limit(120s)
  tab = open_game(a_score_of_greys())
  for day in 2..=42 {
    tomorrow = tab.texts(css(".forecast li"))[1]
    tab.click("Rest")
    expect tab.count(css(".scene.weather-{tomorrow.lower_ascii()}")) == 1

    // The 93 miles take 31 days at three miles a day, and the turnpikes take 3, 5, 3 and 5 at best.
    expect text_of(tab, ".outlook").starts_with("Hurry!") == (13 <= day <= 27)
    expect text_of(tab, ".outlook").ends_with("can't be reached in time.") == (day >= 28)
  }

  expect tab.count(css(".forecast li")) == 1
}

// Those 15 miles are all fields, where no goose walks more than 4¼ in a day.
test "three days aren't enough from Maltham, so the drover isn't told to hurry" with test_tabs {
  var game = one_goose()
  expect game.play(:on_the_road(:lift(0)))
  for way in [Way.fen_causeway, :salt_road, :tollerton_road, :malt_path] {
    while game.play(:on_the_road(:walk(way))) {}
  }

  while game.stage is :away(drove) and drove.days_left() > 3 {
    expect game.play(:on_the_road(:rest))
  }

  expect text_of(open_game(game), ".outlook")
    == "The fair is 15 miles off by the shortest way, and can't be reached in time."
}

// Tries every route, by the game's own moves.
fn can_arrive(drove: Drove) -> Bool {
  drove.trail.is_at_fair() or Way.all.filter(way => drove.trail.can_take(way)).any(way => {
    var next = copy drove
    next.walk(way) catch _ { return false }
    can_arrive(next)
  })
}

// The same drove, had every day been fine after the four that are forecast.
fn with_luck(drove: Drove) -> Drove {
  lucky = List.filled_by(42, day => if day < drove.diary.size + 4 {
    drove.weather[day]
  } else {
    Weather.fine
  })

  with_weather(drove, lucky)
}

// One goose in the cart, with money for the tolls, travels as fast as any flock can.
test "the fair is called out of reach just when no luck would get a flock there" (seed: u32) {
  var drove = Drove(seed, Order { geese: [:grey] }.fill(240, seed), Countryside())
  var rng = random.new(seed)
  drove.take_step(:lift(0))
  for _ in 0..rng.between(18, 30) { drove.rest() }

  while not drove.is_over() {
    is_given_up = outlook(drove, prospect_of(drove)).ends_with("can't be reached in time.")
    expect is_given_up == not can_arrive(with_luck(drove))
    expect not (is_given_up and can_arrive(drove))
    drove.walk(drove.trail.way() else rng.choice(drove.open_ways()) else panic("no way on"))
  }
}
