// Buying the year's birds, and a cart and shoes for them.
import unicode
import ../prose { geese, inn_title, listed, wants }
import ../rules/flock { Cart }
import ../rules/goose { Breed, Goose }
import ../rules/inns { Terms }
import ../rules/measures { money, weight }
import ../rules/order { Order, largest_flock }
import ../scene/party { GooseFigure }
import ../session
import ./savings { Savings }

pub view Outfitting(purse: Int) {
  live order = session.order
  live left = purse - @order.price()
  live snag = snag_in_bargains(@order)

  <div class="panel">
    <hgroup>
      <h2>"Buy your flock"</h2>
      <p>"Aldminster Goose Fair is six weeks and a hundred miles away, and pays by weight."</p>
    </hgroup>
    <Savings/>
    <div class="choices pens">
      for breed in Breed.all { <Pen breed={breed}/> }
    </div>
    if @order.geese.size >= largest_flock {
      <p class="flock-limit" role="status">"A flock is {largest_flock} birds at most."</p>
    }
    <div class="choices" role="radiogroup" aria-label="Cart">
      for cart in Cart.all { <CartChoice cart={cart}/> }
    </div>
    <label>
      <input
        type="checkbox"
        aria-label="Shoe them in tar and sand"
        checked={@order.is_shod}
        on.change={session.change_order(Order { ..@order, is_shod: checked })}
      />
      "Shoe them in tar and sand, for {money(@order.shoeing_price())}"
    </label>
    <h3 id="inn-offers">"Bargains with the inns, if you want any"</h3>
    <div class="choices inn-offers" role="group" aria-labelledby="inn-offers">
      for terms in session.game.offers() { <InnOffer terms={terms}/> }
    </div>
    <div class="bill">
      <p role="status" class.loss={@snag is not none or @left < @order.road_money()}>
        {@snag else verdict(@order, @left)}
      </p>
      <button
        class="primary"
        on.click={session.make_move(:set_out(session.order))}
        disabled={@order.geese.is_empty() or @left < 0 or @snag is not none}
      >
        "Buy {geese(@order.geese.size)}"
      </button>
    </div>
  </div>
}

fn snag_in_bargains(order: Order) -> Text? {
  if not order.has_a_route() {
    towns = listed(order.bargains.map(terms => "{terms.inn.town.title}"))
    return "No route passes {if order.bargains.size == 2 { "both" } else { "all of" }} {towns}."
  }

  if order.geese.size >= order.geese_promised() { return none }
  "That's too few. You're promising {geese(order.geese_promised())}, and buying {order.geese.size}."
}

fn verdict(order: Order, left: Int) -> Text {
  if order.geese.is_empty() { return "A drove needs at least one goose." }

  bill = "That comes to {money(order.price())}"
  if left < 0 { return "{bill}, which is {money(-left)} more than you have." }
  if left >= order.road_money() { return "{bill}, and leaves {money(left)} for the road." }
  "{bill}, and leaves only {money(left)}. Tolls, tar and grazing may take {money(order.road_money())}."
}

table footing(breed: Breed) -> Str {
  :grey       => "hardy feet"
  :saddleback => "middling feet"
  :white      => "soft feet"
}

// The birds that a box asks for, in the digits of any script. Anything but a whole number is none.
fn count_in(typed: Str) -> Int {
  var count = 0
  trimmed = unicode.trim(typed)
  for char in (trimmed.strip_prefix("+") else trimmed).chars {
    digit = unicode.digit_value(char) else return 0
    count = min(count * 10 + digit, largest_flock)
  }

  count
}

// What's been typed in a pen's box, and the count that it gave the order.
data Typing { text: Text, count: Int }

view Pen(breed: Breed) {
  var typing: Typing? = none
  live count: Int = session.order.count(breed)

  // The text stays as it was typed until it's finished, or something else changes the count.
  live shown = if @typing is some(typing) and typing.count == @count {
    typing.text
  } else {
    "{@count}"
  }

  fn set_count(wanted: Int) {
    var changed = copy session.order
    changed.set_count(breed, wanted)
    session.change_order(changed)
  }

  fn enter(text: Text) {
    set_count(count_in(text))
    @typing = Typing { text, count: @count }
  }

  <div class="choice pen">
    <svg class="portrait" viewBox="-30 -56 62 60" aria-hidden="true">
      <GooseFigure goose={Goose { breed, ounces: breed.lean }}/>
    </svg>
    <div><strong>{breed.title}</strong><small>"{money(breed.price)} each"</small></div>
    <small class="traits">
      "{weight(breed.lean)}, {footing(breed)}"
      <br/>
      "Fattens to {weight(breed.prime)}"
    </small>
    <div class="stepper">
      <button
        type="button"
        aria-label="One {breed.title} fewer"
        disabled={@count == 0}
        on.click={set_count(@count - 1)}
      >
        "−"
      </button>
      <input
        inputmode="numeric"
        aria-label="{breed.title}s"
        value={@shown}
        on.input={enter(value)}
        on.change={@typing = none}
      />
      <button
        type="button"
        aria-label="One {breed.title} more"
        disabled={session.order.geese.size >= largest_flock}
        on.click={set_count(@count + 1)}
      >
        "+"
      </button>
    </div>
  </div>
}

view CartChoice(cart: Cart) {
  live hire = if cart.hire == 0 { "free" } else { money(cart.hire) }

  <label class="choice">
    <input
      type="radio"
      name="cart"
      checked={session.order.cart == cart}
      on.change={session.change_order(Order { ..session.order, cart })}
    />
    <strong>{cart.title}</strong>
    <small>"Carries {cart.seats} birds, {@hire}"</small>
  </label>
}

view InnOffer(terms: Terms) {
  fn set_taken(is_taken: Bool) {
    bargains = session.game.offers().filter(offer => {
      if offer == terms { is_taken } else { session.order.bargains.has(offer) }
    })

    session.change_order(Order { ..session.order, bargains })
  }

  <label class="choice inn-offer">
    <strong>{inn_title(terms.inn)}</strong>
    <small>{wants(terms)}</small>
    <span>
      <input
        type="checkbox"
        checked={session.order.bargains.has(terms)}
        on.change={set_taken(checked)}
      />
      "Pledge {money(terms.pledge())}"
    </span>
  </label>
}
