import ../helpers { game_offering, terms_from }
import ./drove { Drove }
import ./game { Game }
import ./goose { Breed }
import ./order { Order }

fn drove_in(game: Game) -> Drove {
  :away(drove) = game.stage else panic("the drover is at home")
  drove
}

fn whites(count: Size, take bargains: List<Terms>) -> Order {
  Order { geese: List.filled(count, Breed.white), bargains }
}

test "each bargain adds its pledge to the price, and the ledger has it once" {
  var game = game_offering([:anchor, :swan])
  expect whites(12, terms_from(game, [:anchor])).price() == 53 * 12

  both = whites(12, terms_from(game, [:anchor, :swan]))
  expect both.price() == 59 * 12 and game.play(:set_out(both)) and game.purse() == 12
  expect drove_in(game).flock.ledger.entries[2..].map(entry => (entry.item, entry.pence))
    == [(:expense(:pledge(:anchor)), -72), (:expense(:pledge(:swan)), -72)]
  expect game.offers() == []
}

test "a flock that's too small for its bargains, or too dear with them, is refused" {
  var game = game_offering([:anchor, :swan])
  expect not game.play(:set_out(whites(each(11, 13), terms_from(game, [:anchor, :swan]))))
}

test "bargains that no route can keep are refused together, but not alone" {
  var game = game_offering([:feathers, :wheatsheaf])
  expect not game.play(:set_out(whites(12, terms_from(game, [:feathers, :wheatsheaf]))))
  expect game.play(:set_out(whites(12, terms_from(game, [each(:feathers, :wheatsheaf)]))))
}

test "an offer can't be taken twice, or on other terms" {
  var game = game_offering([:anchor])
  terms = terms_from(game, [:anchor])[0]
  expect not game.play(:set_out(whites(12, [terms, terms])))
  expect not game.play(:set_out(whites(12, [Terms { ..terms, geese: 4 }])))
}

test "a bargain changes neither the birds nor the weather" {
  var plain = game_offering([:swan]), pledged = game_offering([:swan])
  expect plain.play(:set_out(whites(12, [])))
  expect pledged.play(:set_out(whites(12, terms_from(pledged, [:swan]))))
  expect drove_in(pledged).flock.birds == drove_in(plain).flock.birds
  expect drove_in(pledged).weather == drove_in(plain).weather
}
