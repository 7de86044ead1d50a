// The day's decision: which way to go, and whether to walk, graze, rest or shoe.
import ../prose { account_of, way_title }
import ../questions
import ../rules/drove { Drove }
import ../session
import ./bargains { Bargains }
import ./calendar { Calendar }
import ./delivery { NextDelivery }
import ./offers { Offer, offers }
import ./straggler { Straggler }
import ./ways { Crossroads, WayAhead }

pub view Road(drove: Drove) {
  <div class="panel">
    <Calendar drove={drove}/>
    <hgroup>
      <h2>
        if drove.trail.way() is some(way) {
          {way_title(way)}
        } else {
          "At {drove.trail.next_stop().title}"
        }
      </h2>
      <p class="news" role="status">
        if drove.diary.last() is some(day) {
          {account_of(day)}
        } else {
          "Turnpikes are quick but bruising. Only fields fatten."
        }
      </p>
    </hgroup>
    if drove.trail.way() is some(way) {
      <WayAhead drove={drove} way={way}/>
    } else {
      <Crossroads game={session.game}/>
    }
    <div class="offers">
      for offer in offers(drove, session.way_ahead) { <OfferButton offer={offer}/> }
    </div>
    <NextDelivery drove={drove}/>
    <Bargains drove={drove}/>
    <Straggler drove={drove}/>
  </div>
}

// A button that's unavailable can still hold the focus, so a keyboard doesn't lose its place when
// the flock arrives somewhere.
view OfferButton(offer: Offer) {
  <button
    class.primary={offer.deed == :walk}
    aria-label={offer.deed.title}
    aria-describedby="terms-{offer.deed.name}"
    aria-disabled={offer.move is none}
    on.click={questions.do_deed(offer)}
  >
    <strong>{offer.deed.title}</strong>
    <small id="terms-{offer.deed.name}">{offer.terms}</small>
  </button>
}
