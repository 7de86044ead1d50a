// The day's decision: which way to go, and whether to walk, graze, rest or shoe.
import ../prose { account_of, way_title }
import ../questions
import ../rules/drove { Drove }
import ../session
import ./bargains { Bargains }
import ./calendar { Calendar }
import ./delivery { NextDelivery }
import ./deeds { deed_buttons }
import ./straggler { Straggler }
import ./ways { Crossroads, WayAhead }

pub view Road(drove: Drove) {
  <div class="panel">
    <Calendar drove={drove}/>
    <hgroup>
      <h2>
        if drove.trail.way() is some(way) {
          {way_title(way)}
        } else {
          "At {drove.trail.next_stop().title}"
        }
      </h2>
      <p class="news" role="status">
        if drove.diary.last() is some(day) {
          {account_of(day)}
        } else {
          "Turnpikes are quick but bruising. Only fields fatten."
        }
      </p>
    </hgroup>
    if drove.trail.way() is some(way) {
      <WayAhead drove={drove} way={way}/>
    } else {
      <Crossroads game={session.game}/>
    }
    <Deeds drove={drove}/>
    <NextDelivery drove={drove}/>
    <Bargains drove={drove}/>
    <Straggler drove={drove}/>
  </div>
}

// A button that's unavailable can still hold the focus, so a keyboard doesn't lose its place when
// the flock arrives somewhere.
view Deeds(drove: Drove) {
  <div class="deeds">
    for button in deed_buttons(drove, session.way_ahead) {
      <button
        class.primary={button.deed == :walk}
        aria-label={button.deed.title}
        aria-describedby="caption-{button.deed.name}"
        aria-disabled={button.move is none}
        on.click={questions.do_deed(button)}
      >
        <strong>{button.deed.title}</strong>
        <small id="caption-{button.deed.name}">{button.caption}</small>
      </button>
    }
  </div>
}
