// A sale can't be undone, so the player sees what it gives up before agreeing to it.
import ./names { goose_name }
import ./prose { bargains_of, geese, listed, the_inn }
import ./rules/bargain { Bargain, Loss }
import ./rules/country { Buyer }
import ./rules/drove { Drove }
import ./rules/game { Game }
import ./rules/inns { Inn, Terms }
import ./rules/measures { money, price_a_pound }
import ./rules/payment { Charge, Payment, payment_for }
import ./session

// Returns whether the birds were sold.
pub fn ask_to_sell(take drove: Drove, take ids: List<Int>) -> ignorable Bool {
  who = if ids is [only] { goose_name(only) } else { geese(ids.size) }
  is_agreed = await session.confirm(
    "Sell {who}?",
    detail: sale_quote(drove, ids),
    accept: "Sell",
    decline: "Keep",
  )

  is_agreed and session.take_step(:sell(ids))
}

pub fn ask_to_deliver(take drove: Drove, terms: Terms, take ids: List<Int>) {
  is_agreed = await session.confirm(
    "Deliver {geese(ids.size)} to {the_inn(terms.inn)}?",
    detail: delivery_quote(drove, terms, ids),
    accept: "Hand them over",
    decline: "Not yet",
  )

  if is_agreed { session.take_step(:deliver(terms.inn, ids)) }
}

pub action ask_to_pay(game: Game, charge: Charge) {
  skip if running

  :away(drove) = game.stage else return
  payment = payment_for(drove, charge) else return
  name = goose_name(payment.bird)
  is_agreed = await session.confirm(
    "Pay the {name_of(charge)} with {name}?",
    detail: payment_quote(drove, charge, payment)
      + payment_warnings(drove, game.bargains_lost_by(:pay_with_goose(charge))),
    accept: if charge is :toll(_) { "Pay and walk" } else { "Pay and graze" },
    decline: "Keep {name}",
  )

  if is_agreed { session.pay_with_goose(charge) }
}

pub fn takings(drove: Drove, ids: [Int], buyer: Buyer) -> Int {
  ids.sum(id => drove.flock.birds[id].goose.worth(buyer.rate()))
}

fn delivery_quote(drove: Drove, terms: Terms, ids: [Int]) -> Text {
  buyer = Buyer.inn(terms)
  var text =
    "{buyer.title()} gives {money(takings(drove, ids, buyer))} for {listed(ids.map(goose_name))},"
  text += " at {price_a_pound(buyer.rate())}, and returns your pledge of {money(terms.pledge())}."
  text
    + warnings(drove, ids.size, drove.inns_left_short_by(ids.size).filter(inn => inn != terms.inn))
}

fn sale_quote(drove: Drove, ids: [Int]) -> Text {
  buyer = drove.trail.buyer()
  (here, at_fair) = (takings(drove, ids, buyer), takings(drove, ids, :fair))

  var text = "{buyer.title()} offers {money(here)}, at {price_a_pound(buyer.rate())}."
  text += " The fair would give {money(at_fair)} for that weight."
  text + warnings(drove, ids.size, drove.inns_left_short_by(ids.size))
}

fn name_of(charge: Charge) -> Str {
  if charge is :toll(_) { "toll" } else { "grazing fee" }
}

fn payment_quote(drove: Drove, charge: Charge, payment: Payment) -> Text {
  (buyer, others) = (drove.trail.buyer(), geese(drove.flock.in_hand() - 1))
  var text = "{buyer.title()} gives {money(payment.fetches)} for {goose_name(payment.bird)},"
  text += " at {price_a_pound(buyer.rate())}. The {name_of(charge)} for {others} is then"
  text + " {money(payment.due)}, which leaves {money(payment.purse)} in the purse."
}

fn payment_warnings(drove: Drove, lost: [Bargain]) -> Text {
  var text = ""
  for loss in Loss.all {
    inns = lost.filter(bargain => bargain.outcome == :lost(loss)).map(bargain => bargain.terms.inn)
    text += warning_of(loss, inns)
  }

  if drove.days_left() == 1 {
    text += " The others are sold tonight, since it's the last day."
  }

  text
}

fn warnings(drove: Drove, parting: Size, let_down: [Inn]) -> Text {
  var text = warning_of(:too_few_geese, let_down)
  if parting == drove.flock.in_hand() { text += " This ends the year's drove." }
  text
}

fn warning_of(loss: Loss, inns: [Inn]) -> Text {
  if inns.is_empty() { return "" }

  why = match loss {
    :out_of_reach => "this way doesn't lead to {inns.map(inn => "{inn.town.title}").join(" or ")}"
    :too_late => "time would run out"
    :too_few_geese => "too few geese would be left"
  }

  " This loses {bargains_of(inns)}, since {why}."
}
