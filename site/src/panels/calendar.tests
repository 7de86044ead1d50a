import test_tabs { css }
import ../helpers { a_score_of_greys, choose, game_of, open_game, text_of }
import ../rules/country { Way }
import ../rules/goose { Goose }

with test_tabs

test "the calendar marks each day, and counts down the miles" {
  tab = open_game(a_score_of_greys())
  expect text_of(tab, ".outlook")
    == "The fair is 93 miles off by the shortest way, which is 2¼ miles a day."
  choose(tab, "Turnpike to Saltby")
  tab.click("Walk")
  tab.click("Rest")
  expect text_of(tab, ".today") == "Day 3 of 42, 21 August"
  expect ["span", ".turnpike", ".rested"].map(kind => tab.count(css(".days {kind}"))) == [42, 1, 1]

  // That's 12 miles to Saltby, and then 16, 15, 16 and 29 by Otterford.
  expect text_of(tab, ".outlook")
    == "The fair is 88 miles off by the shortest way, which is 2¼ miles a day."
}

test "the forecast comes true, and a dawdler is warned" {
  set_time_limit(120s)
  tab = open_game(a_score_of_greys())
  for day in 2..=42 {
    tomorrow = tab.texts(css(".forecast li"))[1]
    tab.click("Rest")
    expect tab.count(css(".scene.weather-{tomorrow.lower_ascii()}")) == 1

    // The 93 miles take 31 days at three miles a day, and 14 at the best pace there is.
    expect text_of(tab, ".outlook").starts_with("Hurry!") == (13 <= day <= 29)
    expect text_of(tab, ".outlook").ends_with("can't be reached in time.") == (day >= 30)
  }

  expect tab.count(css(".forecast li")) == 1
}

// Those 15 miles are all fields, where no goose walks more than 4¼ in a day.
test "three days aren't enough from Maltham, so the drover isn't told to hurry" {
  var game = game_of([Goose { breed: :grey, ounces: 160 }])
  expect game.play(:on_the_road(:lift(0)))
  for way in [Way.fen_causeway, :salt_road, :tollerton_road, :malt_path] {
    while game.play(:on_the_road(:walk(way))) {}
  }

  while game.stage is :away(drove) and drove.days_left() > 3 {
    expect game.play(:on_the_road(:rest))
  }

  expect text_of(open_game(game), ".outlook")
    == "The fair is 15 miles off by the shortest way, and can't be reached in time."
}
