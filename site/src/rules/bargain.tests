import ../helpers { bargaining, drove_in, game_offering, sound_geese, terms_from, two_for }
import ./drove { Step }
import ./game { Game }
import ./goose { Breed }
import ./order { Order }

fn whites(count: Size, take bargains: List<Terms>) -> Order {
  Order { geese: List.filled(count, Breed.white), bargains }
}

test "each bargain adds its pledge to the price, and the ledger has it once" {
  var game = game_offering([:anchor, :swan])
  expect whites(12, terms_from(game, [:anchor])).price() == 53 * 12

  both = whites(12, terms_from(game, [:anchor, :swan]))
  expect both.price() == 59 * 12 and game.play(:set_out(both)) and game.purse() == 12
  expect drove_in(game).flock.ledger.entries[2..].map(entry => (entry.item, entry.pence))
    == [(:expense(:pledge(:anchor)), -72), (:expense(:pledge(:swan)), -72)]
  expect game.offers() == []
}

test "a flock that's too small for its bargains, or too dear with them, is refused" {
  var game = game_offering([:anchor, :swan])
  expect not game.play(:set_out(whites(each(11, 13), terms_from(game, [:anchor, :swan]))))
}

test "bargains that no route can keep are refused together, but not alone" {
  var game = game_offering([:feathers, :wheatsheaf])
  expect not game.play(:set_out(whites(12, terms_from(game, [:feathers, :wheatsheaf]))))
  expect game.play(:set_out(whites(12, terms_from(game, [each(:feathers, :wheatsheaf)]))))
}

test "an offer can't be taken twice, or on other terms" {
  var game = game_offering([:anchor])
  terms = terms_from(game, [:anchor])[0]
  expect not game.play(:set_out(whites(12, [terms, terms])))
  expect not game.play(:set_out(whites(12, [Terms { ..terms, geese: 4 }])))
}

test "a bargain changes neither the birds nor the weather" {
  var plain = game_offering([:swan]), pledged = game_offering([:swan])
  expect plain.play(:set_out(whites(12, [])))
  expect pledged.play(:set_out(whites(12, terms_from(pledged, [:swan]))))
  expect drove_in(pledged).flock.birds == drove_in(plain).flock.birds
  expect drove_in(pledged).weather == drove_in(plain).weather
}

// Takes the step, and returns how each bargain then stands.
fn after(edit game: Game, step: Step) -> List<Outcome> {
  expect game.play(:on_the_road(step))
  drove_in(game).bargains.map(bargain => bargain.outcome)
}

// Two sound birds are bound for the Anchor. They can walk seven miles of the turnpike in a day.
fn near_saltby(to_go: Size, days_spent: Size) -> Game {
  bargaining(
    sound_geese(2),
    [two_for(:anchor)],
    ways: [:fen_causeway],
    to_go: to_go,
    days_spent: days_spent,
  )
}

test "a flock that's in the town when the last day ends has until the next is spent" {
  var game = near_saltby(4, each(2, 3))
  expect after(edit game, :walk(:fen_causeway)) == [:open]
  if drove_in(game).today() == 4 { expect after(edit game, :rest) == [:open] }
  expect drove_in(game).today() == 5
  expect after(edit game, :rest) == [:lost(:too_late)] and game.purse() == 240
}

test "a flock that's a quarter of a mile short when the last day ends has lost the bargain" {
  var game = near_saltby(1, 2)
  expect after(edit game, :rest) == [:open]
  expect after(edit game, :rest) == [:lost(:too_late)]
  expect after(edit game, :walk(:fen_causeway)) == [:lost(:too_late)] and game.purse() == 240
}

test "the first walk on a way loses the bargains that it can't lead to, and no others" {
  var game = bargaining(sound_geese(4), [two_for(:anchor), two_for(:swan)])
  expect after(edit game, :walk(:parsons_path)) == [:lost(:out_of_reach), :open]
}

test "walking on from the inn's town loses its bargain, whatever the day" {
  var game = near_saltby(0, each(3, 4))
  expect after(edit game, :walk(:withy_lane)) == [:lost(:out_of_reach)]
}

test "a sale loses each bargain that wants more geese than are left, by itself" {
  var game = bargaining(sound_geese(6), [two_for(:anchor), Terms { ..two_for(:swan), geese: 4 }])
  expect after(edit game, :sell([0, 1])) == [:open, :open]
  expect after(edit game, :sell([2])) == [:open, :lost(:too_few_geese)]
  expect after(edit game, :walk(:long_drift)) == [:lost(:out_of_reach), :lost(:too_few_geese)]
}
