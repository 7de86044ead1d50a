import test_tabs { css, wait }
import ../helpers/games { a_score_of_greys }
import ../helpers/page { choose, open_game, walk_to }

with test_tabs

test "the scenery is that of the ways and places that were chosen" {
  tab = open_game(a_score_of_greys())
  walk_to(tab, "Turnpike to Saltby")
  walk_to(tab, "Lane to Otterford")
  expect tab.texts(css(".signpost")) == ["Sedge End", "Saltby", "Otterford"]
  expect [".turnpike", ".lane", ".stubble"].map(kind => tab.count(css(".ground{kind}")))
    == [1, 1, 0]
}

test "the flock marches for a moment after a walk, and pecks after grazing" {
  tab = open_game(a_score_of_greys())
  choose(tab, "Fields to Thorney")
  tab.click("Walk")
  expect tab.count(css(".scene.marching")) == 1
  wait(2s)
  expect tab.count(css(".scene.marching")) == 0 and tab.count(css(".scene.grazing")) == 0
  tab.click("Graze")
  expect tab.count(css(".scene.grazing")) == 1
}
