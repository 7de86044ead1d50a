import test_tabs { BrowserTab, css }
import ../helpers/games { a_score_of_greys, game_of, game_offering, sound_geese, two_for }
import ../helpers/page { choose, open_game, store_game, text_of, walk_to }
import ../rules/fields { Heart, land_in }
import ../rules/game { Game }

with test_tabs

test "clicking a way on the map chooses it, but only if it starts here" {
  tab = open_game(a_score_of_greys())
  tab.click(css(".kings_road text"))
  expect tab.is_disabled("Walk") and tab.count(css(".route.open")) == 3
  tab.click(css(".long_drift text"))
  tab.click("Walk")
  expect text_of(tab, ".decisions h2") == "Lane to Otterford" and tab.count(css(".route.open")) == 0
}

test "the line that's been walked ends at the pin, in the place that's been reached" {
  tab = open_game(a_score_of_greys())
  walk_to(tab, "Turnpike to Saltby")
  expect tab.attribute(css(".walked"), "d") == "M48 240Q106 289 176 318"
  expect (tab.attribute(css(".pin"), "style") else "").contains("translate(176px, 318px)")
}

test "part way along, the line stops at the flock" {
  tab = open_game(a_score_of_greys())
  choose(tab, "Turnpike to Saltby")
  tab.click("Walk")

  // That's 7 of the 19 miles along the curve to Saltby.
  expect tab.attribute(css(".walked"), "d") == "M48 240Q69 258 91 273"
}

test "a field on the map is eaten away as it's grazed" {
  tab = open_game(a_score_of_greys())
  expect tab.attribute(css(".parsons_piece .grain"), "width") == "48"
  choose(tab, "Fields to Thorney")
  tab.click("Walk")
  tab.click("Graze")

  // That leaves 1,180 of its 1,400 ounces.
  expect tab.attribute(css(".parsons_piece .grain"), "width") == "40"
}

test "the legend says what villages and towns pay" {
  legend = open_game(a_score_of_greys()).texts(css(".legend li"))
  expect legend.has("Village, 2¼d a lb") and legend.has("Town, 3¼d a lb, with tar")
}

fn marked(tab: BrowserTab) -> List<Inn> {
  Inn.all.filter(inn => tab.count(css(".inn.{inn.name}")) == 1)
}

test "the offers are marked at home, and on the road just the bargains that are still open" {
  tab = open_game(game_offering([:anchor, :swan, :george]))
  expect marked(tab) == [:anchor, :swan, :george]
  expect tab.attribute(css(".inn.anchor"), "transform") == "translate(176 318)"

  for label in ["The Anchor, Saltby", "The Swan, Otterford"] { choose(tab, label) }

  tab.click("Buy 16 geese")
  expect marked(tab) == [:anchor, :swan]
  choose(tab, "Lane to Otterford")
  for label in ["Walk", "Walk anyway"] { tab.click(label) }

  expect marked(tab) == [:swan]
}

// A field's name is longer when it has its grade after it.
test "no inn's sign covers a name or a number, and no two of those touch" {
  set_time_limit(240s)
  all_six = Inn.all.map(inn => two_for(inn))
  tab = open_game(Game(1))
  for heart in Heart.all {
    store_game(tab, game_of(sound_geese(2), bargains: all_six, land: land_in(heart)))
    expect tab.count(css(".patch.heart-{heart.name}")) == 8 and marked(tab).size == 6
    for width in [360, 1400] {
      tab.resize(width, 900)
      boxes = tab.bounding_boxes(
        css(".map .sign, .map .pin, .map .place text, .map .patch text, .map .route text")
      )
      for later, one in boxes {
        for other in boxes[..later] {
          expect one.x >= other.x + other.width
            or other.x >= one.x + one.width
            or one.y >= other.y + other.height
            or other.y >= one.y + one.height
        }
      }
    }
  }
}
