import test_tabs { css, open_tab }
import ./helpers { figures }

with test_tabs

test "a game outlasts a reload, and a new one has to be confirmed" {
  tab = open_tab("/")
  tab.click("Buy 16 geese")
  bought = figures(tab)
  tab.reload()
  tab.click("New game")
  tab.click("Carry on")
  expect figures(tab) == bought
  tab.click("New game")
  tab.click("Start afresh")
  expect figures(tab) == ["1", "£3"]
}

test "a save whose ledger doesn't balance isn't believed" {
  tab = open_tab("/")
  tab.click("Buy 16 geese")
  honest = tab.stored(:local, "geese-to-market") else panic("nothing was saved")
  tab.store(:local, "geese-to-market", honest.replace(`"purse":148`, `"purse":149`))
  tab.reload()
  expect figures(tab) == ["1", "£3"]
  expect tab.is_visible("Your saved game couldn't be read, so this is a new one.")
}

test "the page fits a phone, at home and on the road" {
  tab = open_tab("/")
  tab.resize(360, 740)
  expect not tab.overflows_horizontally(css("html"))
  tab.click("Buy 16 geese")
  expect not tab.overflows_horizontally(css("html"))
}

test "clicking at random breaks nothing" {
  set_time_limit(120s)
  tab = open_tab("/")
  tab.click("Buy 16 geese")
  tab.run_random_steps(120)
}
