import random
import test_tabs { BrowserTab, css, open_tab }
import ../helpers/games { four_footsore_greys, game_of }
import ../helpers/page { choose, figures, open_at_the_gate, open_game, text_of }
import ../rules/goose { Goose, Percent }

with test_tabs

test "carting and then selling the stragglers each lengthen the day's walk" {
  tab = open_at_the_gate(four_footsore_greys())

  // Barnaby can walk 1¾ miles, and Dorcas 3½.
  expect text_of(tab, ".straggler p > *")
    == "Barnaby sets the pace | 10 lb, lame, barefoot. Costs you 1¾ miles a day."
  expect text_of(tab, "#caption-walk") == "1¾ miles today"

  tab.click("Cart the sorest")
  expect tab.is_disabled("Cart the sorest") and tab.is_visible("2 of 2 seats")
  expect text_of(tab, "#caption-walk") == "4½ miles today"
  expect text_of(tab, ".name-tag") == "Clover" and tab.count(css(".scene .riding")) == 2

  for label in ["Sell for 1s 10d", "Sell"] { tab.click(label) }

  expect figures(tab) == ["1", "£1 1s 10d", "1", "2", "1", "10 lb"]
  expect tab.count(css(".scene .bird")) == 3

  tab.click("Walk")
  expect text_of(tab, ".news") == "Walked 6½ miles, at Agnes's pace."
}

test "a straggler isn't blamed for miles that another bird would lose anyway" {
  tab = open_game(game_of(List.filled(2, Goose { breed: :grey, ounces: 160, soreness: 50 })))
  choose(tab, "Turnpike to Saltby")
  expect text_of(tab, ".straggler small") == "10 lb, sore, barefoot. Another is as slow."
  expect text_of(tab, "#caption-walk") == "4½ miles today"
  tab.click("Sell for 1s 10d")
  tab.click("Sell")
  expect text_of(tab, "#caption-walk") == "4½ miles today"
}

fn quarters_today(tab: BrowserTab) -> Int {
  captions = List.filled_by(40, quarters => "{miles(quarters)} today")
  captions.find(text_of(tab, "#caption-walk")) else panic("Walk's caption has no miles")
}

test "selling a straggler wins back just the miles that it was said to cost" {
  set_time_limit(120s)
  (seed, way) = each((1, "Turnpike to Saltby"), (2, "Lane to Otterford"), (3, "Fields to Thorney"))
  var rng = random.new(seed)
  geese = List.filled_by(7, _ => Goose { breed: :grey, ounces: 160, soreness: rng.below(5) * 25 })
  tab = open_game(game_of(geese))
  choose(tab, way)
  for _ in 1..geese.size {
    (words, before) = (text_of(tab, ".straggler small"), quarters_today(tab))
    tab.click("Sell for 1s 10d")
    tab.click("Sell")
    gain = quarters_today(tab) - before
    expect words.cut_text("Costs you ").1 == if gain > 0 { "{miles(gain)} a day." } else { none }
  }
}

test "the boy swaps a mended rider for a sorer walker" {
  tab = open_at_the_gate(four_footsore_greys())
  tab.click("Have the boy do it daily")
  expect tab.is_visible("Clover sets the pace")

  // Clover walks from 50 up to 65, while Dorcas rides from 70 down to 61.
  tab.click("Walk")
  expect tab.is_visible("Dorcas sets the pace")
}
