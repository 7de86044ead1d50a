// The day's decision: which way to go, and whether to walk, graze, rest or shoe.
import ../prose { account_of, way_title }
import ../rules/drove { Drove, Step }
import ../selling
import ../session
import ../warnings { warnings_of_loss }
import ./bargains { Bargains }
import ./calendar { Calendar }
import ./delivery { NextDelivery }
import ./offers { Deed, Offer, offers }
import ./straggler { Straggler }
import ./ways { Crossroads, WayAhead }

pub view Road(drove: Drove) {
  <div class="panel">
    <Calendar drove={drove}/>
    <hgroup>
      <h2>
        if drove.trail.way() is some(way) {
          {way_title(way)}
        } else {
          "At {drove.trail.next_stop().title}"
        }
      </h2>
      <p class="news" role="status">
        if drove.diary.last() is some(day) {
          {account_of(day)}
        } else {
          "Turnpikes are quick but bruising. Only fields fatten."
        }
      </p>
    </hgroup>
    if drove.trail.way() is some(way) {
      <WayAhead drove={drove} way={way}/>
    } else {
      <Crossroads drove={drove}/>
    }
    <div class="offers">
      for offer in offers(drove, session.way_ahead) { <OfferButton offer={offer}/> }
    </div>
    <NextDelivery drove={drove}/>
    <Bargains drove={drove}/>
    <Straggler drove={drove}/>
  </div>
}

// A deed's button and its key both do this.
pub fn take_offer(offer: Offer) {
  if offer.step is some(step) { step_or_ask(offer.deed, step) }
  if offer.charge is some(charge) { selling.ask_to_pay(charge) }
}

// A step is taken at once, unless it would lose a bargain.
action step_or_ask(deed: Deed, step: Step) {
  skip if running

  lost = session.game.bargains_lost_by(:on_the_road(step))
  is_agreed = lost.is_empty()
    or await session.confirm(
      "{deed.title} today?",
      detail: warnings_of_loss(lost).join(" "),
      accept: "{deed.title} anyway",
      decline: "Not yet",
    )

  if is_agreed { session.take_step(step) }
}

// A button that's unavailable can still hold the focus, so a keyboard doesn't lose its place when
// the flock arrives somewhere.
view OfferButton(offer: Offer) {
  <button
    class.primary={offer.deed == :walk}
    aria-label={offer.deed.title}
    aria-describedby="terms-{offer.deed.name}"
    aria-disabled={offer.step is none and offer.charge is none}
    on.click={take_offer(offer)}
  >
    <strong>{offer.deed.title}</strong>
    <small id="terms-{offer.deed.name}">{offer.terms}</small>
  </button>
}
