import test_tabs { css }
import ../helpers { a_score_of_greys, choose, open_game, text_of }

with test_tabs

test "the calendar marks each day, and counts down the miles" {
  tab = open_game(a_score_of_greys())
  expect text_of(tab, ".outlook")
    == "The fair is 93 miles off by the shortest way, which is 2¼ miles a day."
  choose(tab, "Turnpike to Saltby")
  tab.click("Walk")
  tab.click("Rest")
  expect text_of(tab, ".today") == "Day 3 of 42, 21 August"
  expect ["span", ".turnpike", ".rested"].map(kind => tab.count(css(".days {kind}"))) == [42, 1, 1]

  // That's 12 miles to Saltby, and then 16, 15, 16 and 29 by Otterford.
  expect text_of(tab, ".outlook")
    == "The fair is 88 miles off by the shortest way, which is 2¼ miles a day."
}

test "the forecast comes true, and a dawdler is warned" {
  set_time_limit(120s)
  tab = open_game(a_score_of_greys())
  for day in 2..=42 {
    tomorrow = tab.texts(css(".forecast li"))[1]
    tab.click("Rest")
    expect tab.count(css(".scene.weather-{tomorrow.lower_ascii()}")) == 1

    // The 93 miles take 31 days at three miles a day, and 14 at the best pace there is.
    expect text_of(tab, ".outlook").starts_with("Hurry!") == (13 <= day <= 29)
    expect text_of(tab, ".outlook").ends_with("can't be reached in time.") == (day >= 30)
  }

  expect tab.count(css(".forecast li")) == 1
}
