import test_tabs { BoundingBox, css, open_tab }
import ./helpers/games {
  at_home_with, eleven_in_the_field, game_of, game_offering, sound_geese, two_for,
}
import ./helpers/page { choose, figures, open_game, text_of, walk_to }

with test_tabs

// README.md shows these words and figures, so change the two together.
test "the first day goes as the README says, whatever the year's luck" {
  set_time_limit(240s)
  tab = open_tab("/")
  for _ in 0..20 {
    expect text_of(tab, ".bill p") == "That comes to £2 7s 8d, and leaves 12s 4d for the road."
    tab.click("Buy 16 geese")
    expect tab.is_visible("At Sedge End") and tab.count(css(".ways .choice")) == 3
    choose(tab, "Turnpike to Saltby")
    expect tab.is_visible("Toll 10d") and text_of(tab, "#caption-walk") == "7 miles today"
    tab.click("Walk")
    expect text_of(tab, ".news") == "Walked 7 miles, at Agnes's pace."
    expect tab.is_visible("Day 2 of 42") and tab.is_visible("12 miles to Saltby")
    expect figures(tab)[1] == "11s 6d"

    // Each new game draws another seed.
    for label in ["New game", "Start afresh"] { tab.click(label) }
  }
}

test "the largest flock can be driven all the way to the fair" {
  set_time_limit(480s)
  tab = open_game(at_home_with(4800))
  tab.click("Buy 80 geese")
  tab.click("Have the boy do it daily")
  walk_to(tab, "Lane to Otterford")
  tab.click("Shoe")
  walk_to(tab, "Fields to Crowhurst")
  walk_to(tab, "Turnpike to Tollerton")
  tab.click("Shoe")
  walk_to(tab, "Turnpike to Aldminster")
  tab.reload()
  expect text_of(tab, ".news").starts_with("80 geese weighed")
    and figures(tab)[2..] == ["0", "0", "80"]
}

test "the largest flock can keep three of the largest bargains, on a phone" {
  set_time_limit(480s)
  tab = open_game(game_offering([:anchor, :swan, :wheatsheaf], purse: 5900))
  tab.resize(360, 740)
  for (pen, count) in [("Fen Greys", 0), ("Saddlebacks", 0), ("Great Whites", 80)] {
    tab.type(pen, "{count}")
    tab.press("enter")
  }

  for inn in ["The Anchor, Saltby", "The Swan, Otterford", "The Wheatsheaf, Sheafley"] {
    choose(tab, inn)
  }

  for label in ["Buy 80 geese", "Have the boy do it daily"] { tab.click(label) }

  for way in [
    "Turnpike to Saltby",
    "Lane to Otterford",
    "Turnpike to High Wold",
    "Turnpike to Sheafley",
  ] {
    walk_to(tab, way)
    if way == "Turnpike to High Wold" { continue }
    for label in ["Deliver", "Hand them over", "Shoe"] { tab.click(label) }
  }

  tab.reload()
  expect tab.count(css(".bargains .gain")) == 3 and figures(tab)[4] == "30"

  // The Wheatsheaf's are the ledger's longest lines.
  tab.click("Ledger")
  tab.scroll_by(css(".book:not(.close-ruled)"), 0.0, 9999.0)
  expect text_of(tab, ".books").contains(" to the Wheatsheaf, ")
  expect not tab.overflows_horizontally(
    css(".book:not(.close-ruled) tr:nth-last-child(4) > td:nth-child(2)")
  )
}

test "the page fits a phone, at home and on the road" {
  tab = open_tab("/")
  tab.resize(360, 740)
  expect not tab.overflows_horizontally(css("html"))
  tab.click("Buy 16 geese")
  expect not tab.overflows_horizontally(css("html"))
}

test "clicking at random breaks nothing" {
  set_time_limit(120s)
  tab = open_tab("/")
  tab.click("Buy 16 geese")
  tab.run_random_steps(120)
}

fn is_inside(part: BoundingBox, card: BoundingBox) -> Bool {
  card.x <= part.x
    and part.x + part.width <= card.x + card.width
    and card.y <= part.y
    and part.y + part.height <= card.y + card.height
}

// The cards are at their narrowest just past a width where the layout changes.
test "every card holds all its words and buttons, at any width from 360 pixels" {
  set_time_limit(240s)
  tab = open_game(
    each(
      game_offering([:swan, :wheatsheaf, :barley_mow]),
      game_of(sound_geese(4), bargains: [two_for(:anchor), two_for(:feathers)], ways: [
        :fen_causeway,
      ]),
      eleven_in_the_field(),
    )
  )

  for width in List.filled_by(55, step => 360 + step * 20) + [521, 536, 601, 961, 1227, 1920] {
    tab.resize(width, 900)
    cards = tab.bounding_boxes(css(".choice"))
    parts = tab.bounding_boxes(
      css(".choice :is(strong, small, button, .portrait, input:not([type=radio]))")
    )
    expect parts.filter(part => not cards.any(card => is_inside(part, card))) == []
    expect not tab.overflows_horizontally(css(".choice"))
  }
}
