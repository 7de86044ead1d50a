// The bird that holds the flock back, and what can be done about it.
import ../names { goose_name }
import ../rules/drove { Drove }
import ../rules/flock { Flock }
import ../rules/measures { miles, money, weight }
import ../scene/party { GooseFigure }
import ../questions { ask_to_sell }
import ../session

pub view Straggler(drove: Drove) {
  <div class="straggler">
    if drove.flock.straggler() is some(id) {
      goose = drove.flock.birds[id].goose
      <svg class="portrait" viewBox="-32 -56 70 60" aria-hidden="true">
        <GooseFigure goose={goose}/>
      </svg>
      <p>
        <strong>"{goose_name(id)} sets the pace"</strong>
        <small class.loss={goose.feet() is :sore | :lame}>{condition(id, drove)}</small>
      </p>
      <button class="small" on.click={await ask_to_sell([id])}>
        "Sell for {money(goose.worth(drove.trail.buyer().rate()))}"
      </button>
    } else {
      <p><strong>"The donkey sets the pace"</strong><small>"Every bird is riding."</small></p>
    }
  </div>
  <CartLoad flock={drove.flock}/>
}

fn condition(id: Int, drove: Drove) -> Text {
  goose = drove.flock.birds[id].goose
  shoes = if goose.tar > 0 { "tar {goose.tar}%" } else { "barefoot" }
  summary = "{weight(goose.ounces)}, {goose.feet().name}, {shoes}."
  going = drove.going(session.way_ahead else return summary)
  if goose.pace(going) == going.pace { return summary }

  lost = drove.flock.pace_without(id, going) - goose.pace(going)
  if lost == 0 {
    "{summary} Another is as slow."
  } else {
    "{summary} Costs you {miles(lost)} a day."
  }
}

view CartLoad(flock: Flock) {
  <div class="cart-load">
    <button
      class="small"
      disabled={not flock.could_load_better()}
      on.click={session.make_move(:on_the_road(:cart_the_sorest))}
    >
      "Cart the sorest"
    </button>
    <label>
      <input
        type="checkbox"
        role="switch"
        checked={session.game.boy_loads_cart}
        on.change={session.make_move(:let_boy_load_cart(checked))}
      />
      "Have the boy do it daily"
    </label>
    <small class="seats">"{flock.riding()} of {flock.cart.seats} seats"</small>
  </div>
}
