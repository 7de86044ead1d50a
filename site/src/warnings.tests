// What the page says before a bargain is lost or left short, whatever move would do that.
import random
import test_tabs { BrowserTab, css, open_tab }
import ./helpers/games {
  drove_in, game_of, game_offering, geese_of, near_saltby, sound_geese, ten_pounders, terms_from,
  two_for,
}
import ./helpers/page {
  choose, figures, open_at_the_gate, open_game, question, saved_game, saved_text, store_game,
  text_of,
}
import ./rules/bargain { Bargain, Loss }
import ./rules/country { Way }
import ./rules/game { Game }
import ./rules/goose { Breed, Goose }
import ./rules/inns { GeeseWanted, Inn, Terms }
import ./rules/order { Order }

with test_tabs

const anchor_is_late = "This loses the Anchor's bargain, since time would run out."

test "a card warns of just the bargains that its way would lose" {
  tab = open_game(game_of(sound_geese(4), bargains: [two_for(:anchor), two_for(:swan)]))
  expect ["stubble", "lane", "turnpike"].map(way => text_of(tab, ".ways .{way} .loss"))
    == ["Loses the Anchor's bargain", "Loses the Anchor's bargain", ""]
}

test "every way out of an inn's town loses its bargain" {
  bargains = [two_for(:anchor), two_for(:feathers)]
  tab = open_game(game_of(sound_geese(4), bargains: bargains, ways: [:fen_causeway]))
  expect tab.texts(css(".ways .loss")) == [
    "Loses the Anchor's and the Feathers' bargains",
    "Loses the Anchor's and the Feathers' bargains",
    "Loses the Anchor's bargain",
  ]
}

test "in the inn's town, Rest asks only on the morning after the last day, and a no changes nothing" {
  set_time_limit(120s)
  tab = open_game(near_saltby(ten_pounders(6), day: 4))
  tab.click("Rest")
  expect tab.count(css("dialog")) == 0 and tab.is_visible("Day 5 of 42")

  before = saved_game(tab)
  if each(true, false) { tab.click("Rest") } else { tab.press("r") }
  expect tab.is_visible("Rest today?") and question(tab) == anchor_is_late
  tab.click("Not yet")
  expect saved_game(tab) == before
  for label in ["Deliver", "Hand them over"] { tab.click(label) }

  expect text_of(tab, ".bargains").starts_with("The Anchor's bargain was kept")
}

test "a yes to resting loses the bargain, says so and spends the day" {
  tab = open_game(near_saltby(ten_pounders(6), day: 5))
  for label in ["Rest", "Rest anyway"] { tab.click(label) }

  expect text_of(tab, ".toast")
    .starts_with("The Anchor's bargain was lost, since the geese weren't delivered by day 4.")
  expect tab.is_visible("Day 6 of 42")
}

test "no key answers for the drover, and nor does one Enter too many" {
  tab = open_game(near_saltby(ten_pounders(6), day: 5))
  tab.press_in("Rest", "enter")
  for key in ["r", "r", "enter"] { tab.press(key) }

  expect tab.count(css("dialog")) == 0 and saved_game(tab) == near_saltby(ten_pounders(6), day: 5)
}

test "two miles short on the last day, Rest asks, but Walk arrives in time" {
  tab = open_game(near_saltby(ten_pounders(6), to_go: 8, day: 4))
  tab.click("Rest")
  expect question(tab) == anchor_is_late
  for label in ["Not yet", "Walk"] { tab.click(label) }

  expect tab.count(css("dialog")) == 0 and tab.is_visible("At Saltby")
  expect text_of(tab, ".standing").starts_with("No days left, so deliver this morning.")
}

test "Walk asks before a way that doesn't lead to the inn, and a no keeps the way chosen" {
  tab = open_game(game_of(ten_pounders(6), bargains: [two_for(:anchor), two_for(:swan)]))
  choose(tab, "Lane to Otterford")
  tab.click("Walk")
  expect question(tab) == "This loses the Anchor's bargain, since this way doesn't lead to Saltby."
  tab.click("Not yet")
  tab.press("w")
  tab.click("Walk anyway")
  expect tab.is_visible("Day 2 of 42") and text_of(tab, ".bargains strong") == "The Swan, Otterford"
}

test "one question has both reasons for which a walk would lose bargains, and both are then told" {
  bargains = [two_for(:swan), two_for(:feathers)]
  tab = open_game(game_of(ten_pounders(6), bargains: bargains, ways: [:fen_causeway], day: 12))
  choose(tab, "Lane to Otterford")
  tab.click("Walk")
  expect question(tab)
    == "This loses the Feathers' bargain, since this way doesn't lead to Quilling."
      + " This loses the Swan's bargain, since time would run out."

  tab.click("Walk anyway")
  expect tab.count(css("dialog")) == 0 and tab.count(css(".toast")) == 2
  for news in [
    "The Swan's bargain was lost, since the geese weren't delivered by day 12.",
    "The Feathers' bargain was lost, since the flock took a way that doesn't lead to Quilling.",
  ] {
    expect text_of(tab, ".toast").contains(news)
  }

  expect tab.is_visible("Day 13 of 42") and figures(tab)[1] == "£1"
}

test "in a field on a bargain's last day, each deed asks, and none does once it's lost" {
  set_time_limit(120s)
  tab = open_game(
    game_of(ten_pounders(6), bargains: [two_for(:swan)], ways: [:parsons_path], to_go: 56, day: 12)
  )
  deed = each("Walk", "Graze", "Rest")
  tab.click(deed)
  expect question(tab) == "This loses the Swan's bargain, since time would run out."
  tab.click("{deed} anyway")
  for label in ["Walk", "Graze", "Rest"] { tab.click(label) }

  expect tab.count(css("dialog")) == 0 and tab.is_visible("Day 16 of 42")
}

test "the largest flock is asked about three bargains at once, on a phone" {
  set_time_limit(120s)
  inns: List<Inn> = [:anchor, :swan, :wheatsheaf]
  bargains = inns.map(inn => Terms { ..two_for(inn), geese: 10 })
  tab = open_game(game_of(ten_pounders(80), bargains: bargains, ways: [:fen_causeway], day: 5))
  tab.resize(360, 740)
  choose(tab, "Fields to Eelpool")
  tab.click("Walk")
  expect question(tab)
    == "This loses the Anchor's, the Swan's and the Wheatsheaf's bargains,"
      + " since this way doesn't lead to Saltby or Otterford or Sheafley."
  expect not tab.overflows_horizontally(css("dialog"))
  tab.click("Walk anyway")
  expect tab.count(css(".standing")) == 0 and tab.is_visible("Day 6 of 42")
}

test "a sale warns once it would leave fewer geese than the bargains want together" {
  tab = open_game(game_of(ten_pounders(5), bargains: [two_for(:anchor), two_for(:swan)]))
  tab.click("Sell for 1s 10d")
  expect question(tab).ends_with(" for that weight.")
  for label in ["Sell", "Sell for 1s 10d"] { tab.click(label) }

  expect question(tab).ends_with(
    " for that weight. Only 3 geese would be left, while the Anchor and the Swan want 4 together."
  )
  tab.click("Sell")
  expect tab.count(css(".standing")) == 2
}

test "the question before a sale tells too few for both bargains from too few for either" {
  tab = open_game(game_of(sound_geese(3), bargains: [two_for(:anchor), two_for(:swan)]))
  tab.click("Sell for 2s 4d")
  expect question(tab).ends_with(
    "for that weight. Only 2 geese would be left, while the Anchor and the Swan want 4 together."
  )
  for label in ["Sell", "Sell for 2s 4d"] { tab.click(label) }

  expect question(tab).ends_with(
    "This loses the Anchor's and the Swan's bargains, since too few geese would be left."
  )
}

test "a bargain that's already lost isn't warned of again" {
  geese = ten_pounders(4)
  bargains = [Terms { ..two_for(:anchor), geese: 4 }, Terms { ..two_for(:swan), geese: 3 }]
  var game = game_of(geese, bargains: bargains, pence: 0)
  expect game.play(:on_the_road(:sell([0])))
  expect game.bargains_lost_by(:on_the_road(:sell([1])))
    == [Bargain { terms: bargains[1], outcome: :lost(:too_few_geese) }]
}

test "a delivery's warning counts only the bargains that would stay open" {
  set_time_limit(120s)
  (count, others, warning) = each(
    (4, 1, ""),
    (6, 2, ""),
    (5, 2, " Only 3 geese would be left, while the Swan and the George want 4 together."),
  )

  bargains = [two_for(:anchor), two_for(:swan), two_for(:george)][..others + 1]
  tab = open_game(game_of(ten_pounders(count), bargains: bargains, ways: [:fen_causeway]))
  tab.click("Deliver")
  expect question(tab).ends_with("returns your pledge of 2s.{warning}")
}

test "a delivery warns if it would lose another bargain, and declining changes nothing" {
  set_time_limit(120s)
  bargains = [two_for(:anchor), two_for(:swan)]
  tab = open_game(game_of(sound_geese(4), bargains: bargains, ways: [:fen_causeway]))
  tab.click("Deliver")
  expect question(tab).ends_with("returns your pledge of 2s.")
  for label in ["Not yet", "Sell for 3s 4d"] { tab.click(label) }

  expect question(tab).ends_with(
    "for that weight. Only 3 geese would be left, while the Anchor and the Swan want 4 together."
  )
  tab.click("Sell")
  expect tab.count(css(".standing")) == 2

  before = saved_text(tab)
  tab.click("Deliver")
  expect question(tab)
    .ends_with("This loses the Swan's bargain, since too few geese would be left.")
  tab.click("Not yet")
  expect saved_text(tab) == before

  for label in ["Deliver", "Hand them over"] { tab.click(label) }

  expect tab.texts(css(".bargains li")) == [
    "The Anchor's bargain was kept, and the pledge of 2s came back.",
    "The Swan's bargain was lost, since fewer than 2 geese were left. The inn kept the pledge of 2s.",
  ]
}

// What the question before a payment warns of.
fn after_the_figures(tab: BrowserTab) -> Text {
  "{question(tab).cut_text(" in the purse.").1 else panic("no figures")}".trim()
}

test "a payment's question warns of too few geese for a bargain, and a yes loses it and says so" {
  set_time_limit(120s)
  tab = open_at_the_gate(
    game_of(geese_of([(160, 0), (176, 0)]), bargains: [two_for(:anchor)], pence: 0)
  )
  before = saved_text(tab)
  tab.click("Walk")
  expect after_the_figures(tab)
    == "This loses the Anchor's bargain, since too few geese would be left."
  tab.click("Keep Agnes")
  expect saved_text(tab) == before and text_of(tab, ".toast") == ""

  for label in ["Walk", "Pay and walk"] { tab.click(label) }

  expect text_of(tab, ".toast")
    .starts_with("The Anchor's bargain was lost, since fewer than 2 geese were left.")
  expect figures(tab)[..5] == ["1", "1s 9d", "1", "0", "1"] and tab.is_visible("12 miles to Saltby")
}

test "a payment's question warns of the bargains that the way would lose, and of no others" {
  set_time_limit(120s)
  bargains = [two_for(:anchor), two_for(:feathers), two_for(:george)]
  geese = ten_pounders(3)
  tab = open_game(game_of(geese, bargains: bargains, ways: [:fen_causeway], pence: 0))
  choose(tab, "Turnpike to Crowhurst")
  tab.click("Walk")
  expect after_the_figures(tab)
    == "This loses the Anchor's and the Feathers' bargains, since this way doesn't lead to Saltby or Quilling."
  tab.click("Pay and walk")
  expect tab.count(css(".bargains .loss:not(span)")) == 2 and tab.count(css(".toast")) == 2
}

// The Swan's last day is the 12th.
test "a payment's question warns if the day would be a bargain's last, or the drove's" {
  set_time_limit(120s)
  (bargains, day, expected) = each(
    (1, 11, ""),
    (1, 12, "This loses the Swan's bargain, since time would run out."),
    (0, 42, "The others are sold tonight, since it's the last day."),
  )

  tab = open_game(
    game_of(
      ten_pounders(3),
      bargains: List.filled(bargains, two_for(:swan)),
      ways: [:parsons_path],
      to_go: 40,
      day: day,
      pence: 0,
    )
  )
  tab.click("Graze")
  expect after_the_figures(tab) == expected
}

test "paying with a goose warns that the rest can't keep both bargains, and both stay open" {
  var game = game_offering([:anchor, :swan])
  geese = List.filled(3, Breed.saddleback) + List.filled(9, Breed.white)
  expect game.play(:set_out(Order {
    geese,
    cart: :tumbril,
    bargains: terms_from(game, [:anchor, :swan]),
  }))

  tab = open_game(game)
  expect figures(tab)[1] == "0d"
  choose(tab, "Turnpike to Saltby")
  tab.click("Walk")
  expect question(tab).ends_with(
    " in the purse. Only 11 geese would be left, while the Anchor and the Swan want 12 together."
  )
  tab.click("Pay and walk")
  expect tab.count(css("dialog")) == 0 and tab.count(css(".standing")) == 2
}

test "one question before a payment has both what's lost and what's left short" {
  bargains = [two_for(:anchor), two_for(:swan), two_for(:george)]
  tab = open_game(game_of(ten_pounders(4), bargains: bargains, day: 4, pence: 0))
  choose(tab, "Turnpike to Saltby")
  tab.click("Walk")
  expect question(tab).ends_with(
    "{anchor_is_late} Only 3 geese would be left, while the Swan and the George want 4 together."
  )
  tab.click("Pay and walk")
  expect tab.count(css("dialog")) == 0 and tab.count(css(".standing")) == 2
}

// A flock with little to spare. Its first bargain is nearly due, and it has just enough geese for
// the largest, or for them all, or one over.
fn draw_game(edit rng: random.Rng) -> Game {
  spots: List<(List<Way>, Size, List<Inn>)> = [
    ([], 0, [:anchor, :swan, :george]),
    ([:fen_causeway], 8, [:anchor, :feathers, :barley_mow]),
    ([:fen_causeway], 0, [:anchor, :swan, :wheatsheaf]),
    ([:parsons_path], 40, [:swan, :george, :barley_mow]),
    ([:long_drift], 0, [:swan, :wheatsheaf]),
  ]

  (ways, to_go, inns) = spots[rng.below(spots.size)]
  bargains = inns.map(inn => Terms { ..two_for(inn), geese: GeeseWanted(rng.between(2, 4)) })
  wants = bargains.map(terms => Int(terms.geese))
  sizes = [wants.max() else panic("no bargains"), wants.sum(), wants.sum() + 1]
  is_in_town = to_go == 0 and not ways.is_empty()
  var game = game_of(
    ten_pounders(sizes[rng.below(sizes.size)]),
    bargains: bargains,
    ways: ways,
    to_go: to_go,
    day: inns[0].last_day - rng.below(2) + (if is_in_town { 1 } else { 0 }),
    pence: 240 * rng.below(2),
  )
  expect game.play(:let_boy_load_cart(rng.below(2) == 0))
  game
}

table reason_for(loss: Loss) -> Str {
  :out_of_reach  => "this way doesn't lead to"
  :too_late      => "time would run out"
  :too_few_geese => "too few geese would be left"
}

// Presses a control, and says yes to any question. What was asked has to match what then happened
// to the saved game. Returns the kinds of warning that were called for.
fn press_and_compare(tab: BrowserTab, control: Str) -> List<Text> {
  before = drove_in(saved_game(tab))
  if control.size == 1 { tab.press(control) } else { tab.click(control) }
  asked = question(tab)

  // The no comes first, and a toast's button may follow the yes.
  if tab.texts(css("dialog button")).get(1) is some(yes) {
    tab.click(css("dialog button", text: yes))
  }

  expect tab.count(css("dialog")) == 0

  after = drove_in(saved_game(tab))
  sentences = asked.split('.').list()
  var called_for = List<Text>()
  for bargain in after.bargains {
    naming = sentences.filter(it => it.contains("loses") and it.contains(bargain.terms.inn.sign))
    if bargain.outcome is :lost(loss) {
      expect naming is [only] and only.contains(reason_for(loss))
      called_for.push(loss.name)
    } else {
      expect naming == []
    }
  }

  (left, open) = (after.flock.in_hand(), after.open_bargains())
  has_sold = left < before.flock.in_hand()
  wanted = open.sum(terms => terms.geese)
  expect (asked != "") == (has_sold or not called_for.is_empty())
  together = sentences.first_where(it => it.contains("together"))
  expect (together is not none) == (has_sold and left < wanted)
  if together is some(warning) {
    expect warning.contains(" {left} geese ") and warning.contains(" want {wanted} ")
    expect Inn.all.filter(inn => warning.contains(inn.sign)) == open.map(terms => terms.inn)
    called_for.push("together")
  }

  called_for
}

test "whatever is pressed, the question names just the bargains that go, and those left short" {
  set_time_limit(480s)
  var rng = random.new(1), called_for = List<Text>()
  tab = open_tab("/")
  for _ in 0..100 {
    store_game(tab, draw_game(edit rng))
    tab.press("{rng.between(1, 3)}")
    buttons: List<Text> = ["Walk", "Graze", "Rest", "Shoe", "Deliver", css(".straggler button")]
    controls =
      buttons.filter(it => tab.is_visible(it) and tab.is_enabled(it)) + ["w", "g", "r", "c"]
    called_for += press_and_compare(tab, controls[rng.below(controls.size)])
  }

  kinds = Loss.all.map(loss => "{loss.name}") + ["together"]
  expect kinds.filter(kind => called_for.count(it => it == kind) < 3) == []
}
