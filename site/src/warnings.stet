// What a question says that a yes would cost, besides money. Each move is tried before it's asked.
import ./prose { bargains_of, geese, listed, the_inn }
import ./rules/bargain { Bargain, Loss }
import ./rules/game { Game, Move }
import ./rules/inns { Inn }

// A sentence for each reason that these bargains would be lost.
pub fn warnings_of_loss(lost: [Bargain]) -> List<Text> {
  Loss.all.filter_map(loss => {
    inns = lost.filter(bargain => bargain.outcome == :lost(loss)).map(bargain => bargain.terms.inn)
    if inns.is_empty() { none } else { "This loses {bargains_of(inns)}, since {why(loss, inns)}." }
  })
}

fn why(loss: Loss, inns: [Inn]) -> Text {
  match loss {
    :out_of_reach => "this way doesn't lead to {inns.map(inn => "{inn.town.title}").join(" or ")}"
    :too_late => "time would run out"
    :too_few_geese => "too few geese would be left"
  }
}

// The warnings before a sale, a delivery or a payment with a goose. The geese that are left may be
// enough for each open bargain, and yet too few for them all.
pub fn warnings_of_parting(game: Game, move: Move) -> List<Text> {
  after = game.drove_after(move) else return []
  var warnings = warnings_of_loss(game.bargains_lost_by(move))

  (left, open) = (after.flock.in_hand(), after.open_bargains())
  wanted = open.sum(terms => terms.geese)
  if left < wanted {
    inns = listed(open.map(terms => the_inn(terms.inn)))
    warnings.push("Only {geese(left)} would be left, while {inns} want {wanted} together.")
  }

  if after.is_over() {
    warnings.push(
      if move is :pay_with_goose(_) {
        "The others are sold tonight, since it's the last day."
      } else {
        "This ends the year's drove."
      }
    )
  }

  warnings
}
