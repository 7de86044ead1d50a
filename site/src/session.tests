// How the page keeps its game, and what it does with a save that's old, damaged or forged.
import json
import random
import test_tabs { css, open_tab }
import ./helpers/games { game_of, geese_of, near_saltby, one_goose, ten_pounders }
import ./helpers/page { figures, open_game, saved_text, store_game, store_text, text_of }

with test_tabs

test "a game outlasts a reload, and a new one has to be confirmed" {
  tab = open_tab("/")
  tab.click("Buy 16 geese")
  bought = figures(tab)
  tab.reload()
  tab.click("New game")
  tab.click("Carry on")
  expect figures(tab) == bought
  tab.click("New game")
  tab.click("Start afresh")
  expect figures(tab) == ["1", "£3"]
}

test "a reload forgets the way that was chosen" {
  tab = open_game(game_of(ten_pounders(2), ways: [:parsons_path]))
  tab.press("2")
  expect text_of(tab, "#caption-walk") == "7 miles today"
  tab.reload()
  expect text_of(tab, "#caption-walk") == "Choose a way"
}

test "a reload forgets the ticks, so Deliver goes back to the sorest" {
  tab = open_game(near_saltby(geese_of([(160, 0), (144, 80), (176, 0)]), day: 4))
  for name in ["Agnes", "Clover"] { tab.click("Select {name}") }

  expect text_of(tab, "#caption-deliver") == "The 2 you ticked, for 15s 9d and the pledge."
  tab.reload()
  expect tab.count(css(".books input:checked")) == 0
  expect text_of(tab, "#caption-deliver")
    == "The 2 sorest that are heavy enough, for 15s and the pledge."
}

test "a save whose ledger doesn't balance isn't believed" {
  tab = open_tab("/")
  tab.click("Buy 16 geese")
  honest = saved_text(tab)
  store_text(tab, honest.replace(`"purse":148`, `"purse":149`))
  tab.reload()
  expect figures(tab) == ["1", "£3"]
  expect tab.is_visible("Your saved game couldn't be read, so this is a new one.")
}

test "a save whose diary names a bird that was never bought isn't believed" {
  set_time_limit(120s)
  (straggler, pricked) = each((-1, 0), (1, 0), (0, 1), (0, 0))
  var walked = one_goose()
  expect walked.play(:on_the_road(:walk(:long_drift)))
  birds = `"straggler":` + "{straggler}," + `"pricked":` + "{pricked}"
  tab = open_tab("/")
  store_text(tab, json.encode(walked).replace(`"straggler":0`, birds))
  tab.reload()
  if straggler == pricked == 0 {
    expect text_of(tab, ".news") == "Walked 5½ miles, at Agnes's pace. Agnes trod on a thorn."
  } else {
    expect figures(tab) == ["1", "£3"]
    expect tab.is_visible("Your saved game couldn't be read, so this is a new one.")
  }
}

test "a save from before the inns shows three offers at home, and no bargains in past years" {
  past = `[{"geese":16,"sold_at_fair":16,"opening":720,"closing":1391}]`
  stage = `{"at_home":{"purse":1391,"land":{"grazed":[]}}}`
  tab = open_tab("/")
  store_text(tab, `{"seed":1,"past":` + past + `,"stage":` + stage + `,"boy_loads_cart":true}`)
  tab.reload()
  tab.click("Years")
  expect tab.texts(css(".inn-offer span")) == ["Pledge 10s", "Pledge 10s", "Pledge 10s"]
  expect text_of(tab, ".books tbody td") == "1 | 16 | 16 | £2 15s 11d | £5 15s 11d | None taken"
}

// In the next two, what's shown isn't what's stored, and yet no other tab has played.
test "play goes on while the browser's storage is full, and is saved once there's room" {
  tab = open_game(one_goose())
  tab.set_storage_full(true)
  for _ in 0..2 { tab.click("Rest") }

  tab.set_storage_full(false)
  tab.click("Rest")
  tab.reload()
  expect tab.is_visible("Day 4 of 42")
}

test "a save that can't be read doesn't stop a new game, and is put aside" {
  tab = open_game(one_goose())
  store_text(tab, "torn")
  tab.reload()
  for label in each("Buy 16 geese", "New game,Start afresh").split(',') { tab.click(label) }

  expect tab.stored(:local, "{save_key}.unread") == "torn"
  expect not tab.is_visible("That can't be done any more.")
}

const game_is_new = "Your saved game couldn't be read, so this is a new one."

const game_is_kept =
  "Your saved game couldn't be read. The game on screen will be saved at your next move."

test "a save that's damaged under an open tab doesn't make its game a new one" {
  tab = open_game(one_goose())
  tab.click("Rest")
  store_text(tab, "torn")
  expect tab.is_visible("Day 2 of 42") and text_of(tab, ".alert") == game_is_kept
  tab.click("Rest")
  expect text_of(tab, ".alert") == ""
  tab.reload()
  expect tab.is_visible("Day 3 of 42")
}

type Happening = damage | reload | move | save_elsewhere | erase

test "the banner calls a game new just if the page opened on a save that's still damaged" {
  set_time_limit(240s)

  // Every two happenings get a turn straight after some damage.
  var runs =
    Happening.all.flat_map(first => Happening.all.map(next => [Happening.damage, first, next]))
  var rng = random.new(1), banner = ""
  rng.shuffle(edit runs)
  tab = open_tab("/")
  for turn, happening in runs.flat_map(run => run) {
    shown = figures(tab)
    match happening {
      :damage => store_text(tab, "torn {turn}")
      :reload => tab.reload()
      :move => tab.click(if tab.is_visible("Rest") { "Rest" } else { "Buy 16 geese" })
      :save_elsewhere => store_game(tab, one_goose())
      :erase => store_text(tab, none)
    }

    banner = match happening {
      :damage => if banner == "" { game_is_kept } else { banner }
      :reload if banner != "" => game_is_new
      else => ""
    }

    expect text_of(tab, ".alert") == banner
    if happening == :damage { expect figures(tab) == shown }
    if banner == game_is_new { expect figures(tab) == ["1", "£3"] }
  }
}
