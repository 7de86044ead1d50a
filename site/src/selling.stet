// A sale can't be undone, so the player sees what it gives up before agreeing to it.
import ./names { goose_name }
import ./prose { geese, listed, the_inn }
import ./rules/country { Buyer }
import ./rules/drove { Drove }
import ./rules/game { Move }
import ./rules/inns { Terms }
import ./rules/measures { money, price_a_pound }
import ./rules/payment { Charge, Payment, payment_for }
import ./session
import ./warnings { warnings_of_parting }

// Returns whether the birds were sold.
pub fn ask_to_sell(take drove: Drove, take ids: List<Int>) -> ignorable Bool {
  who = if ids is [only] { goose_name(only) } else { geese(ids.size) }
  is_agreed = await session.confirm(
    "Sell {who}?",
    detail: with_warnings(sale_quote(drove, ids), :on_the_road(:sell(ids))),
    accept: "Sell",
    decline: "Keep",
  )

  is_agreed and session.take_step(:sell(ids))
}

pub fn ask_to_deliver(take drove: Drove, terms: Terms, take ids: List<Int>) {
  is_agreed = await session.confirm(
    "Deliver {geese(ids.size)} to {the_inn(terms.inn)}?",
    detail: with_warnings(
      delivery_quote(drove, terms, ids),
      :on_the_road(:deliver(terms.inn, ids)),
    ),
    accept: "Hand them over",
    decline: "Not yet",
  )

  if is_agreed { session.take_step(:deliver(terms.inn, ids)) }
}

pub action ask_to_pay(charge: Charge) {
  skip if running

  drove = session.drove else return
  payment = payment_for(drove, charge) else return
  name = goose_name(payment.bird)
  is_agreed = await session.confirm(
    "Pay the {name_of(charge)} with {name}?",
    detail: with_warnings(payment_quote(drove, charge, payment), :pay_with_goose(charge)),
    accept: if charge is :toll(_) { "Pay and walk" } else { "Pay and graze" },
    decline: "Keep {name}",
  )

  if is_agreed { session.pay_with_goose(charge) }
}

pub fn takings(drove: Drove, ids: [Int], buyer: Buyer) -> Int {
  ids.sum(id => drove.flock.birds[id].goose.worth(buyer.rate()))
}

fn with_warnings(quote: Text, move: Move) -> Text {
  ([quote] + warnings_of_parting(session.game, move)).join(" ")
}

fn delivery_quote(drove: Drove, terms: Terms, ids: [Int]) -> Text {
  buyer = Buyer.inn(terms)
  text =
    "{buyer.title()} gives {money(takings(drove, ids, buyer))} for {listed(ids.map(goose_name))},"
  text + " at {price_a_pound(buyer.rate())}, and returns your pledge of {money(terms.pledge())}."
}

fn sale_quote(drove: Drove, ids: [Int]) -> Text {
  buyer = drove.trail.buyer()
  (here, at_fair) = (takings(drove, ids, buyer), takings(drove, ids, :fair))

  text = "{buyer.title()} offers {money(here)}, at {price_a_pound(buyer.rate())}."
  text + " The fair would give {money(at_fair)} for that weight."
}

fn name_of(charge: Charge) -> Str {
  if charge is :toll(_) { "toll" } else { "grazing fee" }
}

fn payment_quote(drove: Drove, charge: Charge, payment: Payment) -> Text {
  (buyer, others) = (drove.trail.buyer(), geese(drove.flock.in_hand() - 1))
  var text = "{buyer.title()} gives {money(payment.fetches)} for {goose_name(payment.bird)},"
  text += " at {price_a_pound(buyer.rate())}. The {name_of(charge)} for {others} is then"
  text + " {money(payment.due)}, which leaves {money(payment.purse)} in the purse."
}
