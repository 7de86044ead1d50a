// What the page tests share.
import json
import test_tabs { BrowserTab, css, open_blank_tab }
import ./rules/game { Game }

pub fn open_game(game: Game) -> BrowserTab {
  tab = open_blank_tab()
  tab.visit("/")
  tab.store(:local, "geese-to-market", json.encode(game))
  tab
}

// The year and the purse, and on the road the birds walking, riding and sold, and their average.
pub fn figures(tab: BrowserTab) -> List<Text> { tab.texts(css(".masthead dd")) }

pub fn choose(tab: BrowserTab, title: Str) { tab.click(css(".choice strong", text: title)) }
