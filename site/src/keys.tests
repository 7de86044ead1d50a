import test_tabs { BrowserTab, css }
import ./helpers/games { a_score_of_greys, game_of, ten_pounders }
import ./helpers/page { figures, open_game, text_of }
import ./rules/game { Game }

with test_tabs

test "a drove can be played by the keys, and a held key counts once" {
  tab = open_game(a_score_of_greys())
  tab.press("w")
  expect text_of(tab, ".today strong") == "Day 1 of 42"
  for key in ["3", "w", "1", "g", "s", "c"] { tab.press(key) }

  expect tab.is_visible("12 miles to Saltby")
    and figures(tab)[..5] == ["1", "15s 8d", "18", "2", "0"]

  tab.key_down("r")
  tab.key_repeat("r")
  tab.key_up("r")
  expect text_of(tab, ".today strong") == "Day 3 of 42"
}

test "a number chooses a way just if the place has that many" {
  tab = open_game(game_of(ten_pounders(2), ways: [:parsons_path]))
  tab.press("3")
  expect tab.count(css(".ways input")) == 2 and tab.count(css(".ways :checked")) == 0
  expect text_of(tab, "#caption-walk") == "Choose a way"
  tab.press("2")
  expect text_of(tab, ".ways :checked + strong") == "Turnpike to Otterford"
}

test "the keys do nothing while the advice is open" {
  tab = open_game(a_score_of_greys())
  tab.click("How to play")
  tab.press("r")
  tab.click("Back to the geese")
  expect tab.count(css("dialog")) == 0 and text_of(tab, ".today strong") == "Day 1 of 42"
}

// The tooltips that only a pointer can bring up, since their elements can't take the focus.
fn hover_tips(tab: BrowserTab) -> List<Text> {
  tips = [".scene", ".map", ".days", ".forecast"].flat_map(parent => {
    List.filled_by(tab.count(css("{parent} > [data-tip]")), index => {
      tab.attribute(css("{parent} > :nth-child({index + 1} of [data-tip])"), "data-tip")
        else panic("no tip")
    })
  })

  expect tips.size == tab.count(css("[data-tip]:not(button)"))
  tips
}

fn read_by_keyboard(tab: BrowserTab) -> Text {
  var read = ""
  for book in tab.texts(css("[role=tab]")) {
    tab.press_in(book, "enter")
    read += tab.screen()
  }

  tab.press_in("How to play", "enter")
  (read + tab.screen()).replace("\n", " ")
}

// This is "3¼d a lb" for "Saltby pays 3¼d a lb, and has tar".
fn price_or_weight_in(tip: Str) -> Text? {
  words = tip.replace(",", "").replace(".", "").split(' ').list().map(word => "{word}")
  first = try words.find_where(word => word[0].is_digit())
  last = try words.find_last_where(word => word is "lb" | "oz")
  words[first..last + 1].join(" ")
}

test "every price and weight in a tooltip can be read without a pointer" {
  set_time_limit(120s)
  tab = open_game(Game(1))
  if each(false, true) {
    tab.press_in("Buy 16 geese", "enter")
    for key in ["1", "w", "g"] { tab.press(key) }
  }

  (amounts, read) = (hover_tips(tab).filter_map(price_or_weight_in), read_by_keyboard(tab))
  expect amounts.has("3¼d a lb") and amounts.has("112 lb 8 oz")
  expect amounts.filter(amount => not read.contains(" {amount}")) == []
}
