// Every question that comes between a control and a move. Each takes its figures and its warnings
// from the session's game, which is the one that a yes is played on.
import ./names { goose_name }
import ./panels/deeds { Deed, DeedButton }
import ./prose { geese, listed, the_inn }
import ./rules/country { Buyer }
import ./rules/drove { Drove }
import ./rules/game { Move }
import ./rules/inns { Terms }
import ./rules/measures { money, price_a_pound }
import ./rules/payment { Charge, Payment, payment_for }
import ./session
import ./warnings { warnings_of_loss, warnings_of_parting }

// A deed's button and its key both do this.
pub action do_deed(button: DeedButton) {
  skip if running

  move = button.move else return
  if move is :pay_with_goose(charge) {
    await ask_to_pay(charge)
  } else {
    await ask_if_it_loses(button.deed, move)
  }
}

// The move is made at once, unless it would lose a bargain.
fn ask_if_it_loses(deed: Deed, move: Move) {
  lost = session.game.bargains_lost_by(move)
  is_agreed = lost.is_empty()
    or await session.confirm(
      "{deed.title} today?",
      detail: warnings_of_loss(lost).join(" "),
      accept: "{deed.title} anyway",
      decline: "Not yet",
    )

  if is_agreed { session.make_move(move) }
}

fn ask_to_pay(charge: Charge) {
  drove = session.drove else return
  payment = payment_for(drove, charge) else return
  (move, name) = (Move.pay_with_goose(charge), goose_name(payment.bird))
  is_agreed = await session.confirm(
    "Pay the {name_of(charge)} with {name}?",
    detail: with_warnings(payment_quote(drove, charge, payment), move),
    accept: if charge is :toll(_) { "Pay and walk" } else { "Pay and graze" },
    decline: "Keep {name}",
  )

  if is_agreed { session.make_move(move) }
}

// Returns whether the birds were sold.
pub fn ask_to_sell(take ids: List<Int>) -> ignorable Bool {
  drove = session.drove else return false
  move = Move.on_the_road(:sell(ids))
  who = if ids is [only] { goose_name(only) } else { geese(ids.size) }
  is_agreed = await session.confirm(
    "Sell {who}?",
    detail: with_warnings(sale_quote(drove, ids), move),
    accept: "Sell",
    decline: "Keep",
  )

  is_agreed and session.make_move(move)
}

pub fn ask_to_deliver(terms: Terms, take ids: List<Int>) {
  drove = session.drove else return
  move = Move.on_the_road(:deliver(terms.inn, ids))
  is_agreed = await session.confirm(
    "Deliver {geese(ids.size)} to {the_inn(terms.inn)}?",
    detail: with_warnings(delivery_quote(drove, terms, ids), move),
    accept: "Hand them over",
    decline: "Not yet",
  )

  if is_agreed { session.make_move(move) }
}

pub fn ask_to_go_home() {
  is_agreed = await session.confirm(
    "Go home for the winter?",
    detail: "This year's reckoning, ledger and diary won't be kept. Only a line in the book of years will be left.",
    accept: "Go home",
    decline: "Stay",
    is_destructive: true,
  )

  if is_agreed { session.make_move(:go_home) }
}

pub fn ask_to_start_afresh() {
  is_sure = await session.confirm(
    "Start a new game?",
    detail: "Your purse, your flock and all that the fields remember will be gone.",
    accept: "Start afresh",
    decline: "Carry on",
    is_destructive: true,
  )

  if is_sure { session.start_afresh(session.game) }
}

fn with_warnings(quote: Text, move: Move) -> Text {
  ([quote] + warnings_of_parting(session.game, move)).join(" ")
}

pub fn takings(drove: Drove, ids: [Int], buyer: Buyer) -> Int {
  ids.sum(id => drove.flock.birds[id].goose.worth(buyer.rate()))
}

fn sale_quote(drove: Drove, ids: [Int]) -> Text {
  buyer = drove.trail.buyer()
  (here, at_fair) = (takings(drove, ids, buyer), takings(drove, ids, :fair))

  text = "{buyer.title()} offers {money(here)}, at {price_a_pound(buyer.rate())}."
  text + " The fair would give {money(at_fair)} for that weight."
}

fn delivery_quote(drove: Drove, terms: Terms, ids: [Int]) -> Text {
  buyer = Buyer.inn(terms)
  text =
    "{buyer.title()} gives {money(takings(drove, ids, buyer))} for {listed(ids.map(goose_name))},"
  text + " at {price_a_pound(buyer.rate())}, and returns your pledge of {money(terms.pledge())}."
}

fn payment_quote(drove: Drove, charge: Charge, payment: Payment) -> Text {
  (buyer, others) = (drove.trail.buyer(), geese(drove.flock.in_hand() - 1))
  var text = "{buyer.title()} gives {money(payment.fetches)} for {goose_name(payment.bird)},"
  text += " at {price_a_pound(buyer.rate())}. The {name_of(charge)} for {others} is then"
  text + " {money(payment.due)}, which leaves {money(payment.purse)} in the purse."
}

fn name_of(charge: Charge) -> Str {
  if charge is :toll(_) { "toll" } else { "grazing fee" }
}
