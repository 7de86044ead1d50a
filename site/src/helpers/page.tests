// Opening the page on a game, pressing its controls, and reading back what it shows and saves.
import json
import test_tabs { BrowserTab, css, open_blank_tab }
import ../rules/game { Game }

// This doesn't share the page's constant, since players would lose their games if that changed.
const save_key = "geese-to-market"

pub fn open_game(game: Game) -> BrowserTab {
  tab = open_blank_tab()
  tab.visit("/")
  store_game(tab, game)
  tab
}

// The turnpike from home is chosen, and its toll is still to pay.
pub fn open_at_the_gate(game: Game) -> BrowserTab {
  tab = open_game(game)
  choose(tab, "Turnpike to Saltby")
  tab
}

// Replaces the save, as another tab would. This tab may not have heard of it yet.
pub fn store_game(tab: BrowserTab, game: Game, is_heard: Bool = true) {
  tab.store(:local, save_key, json.encode(game), is_heard: is_heard)
}

// Puts any text in the save's place, or erases it.
pub fn store_text(tab: BrowserTab, text: Str?) { tab.store(:local, save_key, text) }

pub fn saved_text(tab: BrowserTab) -> Text {
  tab.stored(:local, save_key) else panic("nothing was saved")
}

pub fn saved_game(tab: BrowserTab) -> Game { json.decode<Game>(saved_text(tab)) }

pub fn text_of(tab: BrowserTab, selector: Str) -> Text { tab.texts(css(selector)).join(" | ") }

// The year and the purse, and on the road the birds walking, riding and sold, and their average.
pub fn figures(tab: BrowserTab) -> List<Text> { tab.texts(css(".masthead dd")) }

// What the open question says below its title.
pub fn question(tab: BrowserTab) -> Text { text_of(tab, "dialog p") }

// The text of one column of the open book, counting from one.
pub fn cells(tab: BrowserTab, column: Int) -> List<Text> {
  tab.texts(css(".books tbody tr > :nth-child({column})"))
}

// The save, and what the reckoning, the ledger and the diary show.
pub fn records(tab: BrowserTab) -> List<Text> {
  books = ["Ledger", "Diary"].map(book => {
    tab.click(book)
    text_of(tab, ".books")
  })

  books + [saved_text(tab), text_of(tab, ".decisions")]
}

pub fn choose(tab: BrowserTab, title: Str) { tab.click(css(".choice strong", text: title)) }

pub fn walk_to(tab: BrowserTab, way_title: Str) {
  choose(tab, way_title)
  tab.click("Walk")
  while text_of(tab, ".decisions h2") == way_title { tab.click("Walk") }
}

pub fn ride_to_the_fair(tab: BrowserTab) {
  tab.click("Cart the sorest")
  for town in ["Saltby", "Crowhurst", "Tollerton", "Aldminster"] {
    walk_to(tab, "Turnpike to {town}")
  }
}
