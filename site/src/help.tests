import test_tabs { css, open_tab }

with test_tabs

test "the advice says that riders lose weight too" {
  tab = open_tab("/")
  tab.click("How to play")
  expect tab.has_text(css("dialog"), "Riders in the cart lose weight too")
}

test "the advice explains bargains" {
  tab = open_tab("/")
  tab.click("How to play")
  expect tab.has_text(css("dialog"), "for a pledge of a shilling a goose")
}

test "the advice explains paying with a goose" {
  tab = open_tab("/")
  tab.click("How to play")
  expect tab.has_text(css("dialog"), "Walk or Graze offers to sell your lightest bird")
}
