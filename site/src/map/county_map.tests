import test_tabs { css }
import ../helpers { a_score_of_greys, choose, open_game, text_of, walk_to }

with test_tabs

test "clicking a way on the map chooses it, but only if it starts here" {
  tab = open_game(a_score_of_greys())
  tab.click(css(".kings_road text"))
  expect tab.is_disabled("Walk") and tab.count(css(".route.open")) == 3
  tab.click(css(".long_drift text"))
  tab.click("Walk")
  expect text_of(tab, ".decisions h2") == "Lane to Otterford" and tab.count(css(".route.open")) == 0
}

test "the line that's been walked ends at the pin, in the place that's been reached" {
  tab = open_game(a_score_of_greys())
  walk_to(tab, "Turnpike to Saltby")
  expect tab.attribute(css(".walked"), "d") == "M48 240Q106 289 176 318"
  expect (tab.attribute(css(".pin"), "style") else "").contains("translate(176px, 318px)")
}

test "part way along, the line stops at the flock" {
  tab = open_game(a_score_of_greys())
  choose(tab, "Turnpike to Saltby")
  tab.click("Walk")

  // That's 7 of the 19 miles along the curve to Saltby.
  expect tab.attribute(css(".walked"), "d") == "M48 240Q69 258 91 273"
}

test "a field on the map is eaten away as it's grazed" {
  tab = open_game(a_score_of_greys())
  expect tab.attribute(css(".parsons_piece .grain"), "width") == "48"
  choose(tab, "Fields to Thorney")
  tab.click("Walk")
  tab.click("Graze")

  // That leaves 1,180 of its 1,400 ounces.
  expect tab.attribute(css(".parsons_piece .grain"), "width") == "40"
}

test "the legend says what villages and towns pay" {
  legend = open_game(a_score_of_greys()).texts(css(".legend li"))
  expect legend.has("Village, 2¼d a lb") and legend.has("Town, 3¼d a lb, with tar")
}
