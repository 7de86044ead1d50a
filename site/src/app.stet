import widgets/dialog
import widgets/toasts
import widgets/tooltips
import ./books/books { Books }
import ./keys
import ./map/county_map { CountyMap }
import ./masthead { Masthead }
import ./panels/outfitting { Outfitting }
import ./panels/reckoning { Reckoning }
import ./panels/road { Road }
import ./panels/ruin { Ruin }
import ./rules/game { Game }
import ./scene/scene { Scene, Tableau, tableau_of }
import ./session

// Only these two functions save the game, whatever handler is added later.
claim never uses Storage.set except [session.play, session.start_afresh]

// Every question is asked by the one function that refuses a yes once the game has moved on.
claim never uses dialog.confirm except [session.confirm]

// A sale, a delivery or a payment with a goose can't be undone, so none is made without a yes.
claim before session.play(move) {
  move is not :on_the_road(:sell(_) | :deliver(_, _)) | :pay_with_goose(_)
    or session.confirm returned true
}

// No bargain is lost without a yes. The moves that are named here can't lose one, and any other is
// either agreed to, or has been tried and found to lose none.
claim before session.play(move) {
  move is :set_out(_)
      | :let_boy_load_cart(_)
      | :on_the_road(:shoe | :lift(_) | :set_down(_) | :cart_the_sorest)
    or session.confirm returned true
    or any Game.bargains_lost_by(_, tried) returned lost { tried == move and lost.is_empty() }
}

// Going home and starting afresh each throw away the year's ledger and diary, so they need one too.
claim before session.play(move) { move is not :go_home or session.confirm returned true }

claim before session.start_afresh(shown) {
  shown.stage is :at_home(_) or session.confirm returned true
}

view Page() {
  live tableau = match session.game.stage {
    :at_home(_) => Tableau {
      birds: session.order.birds(session.game.luck()),
      cart: session.order.cart,
    }
    :away(drove) => tableau_of(drove)
  }

  live bargains = session.drove?.open_bargains() else session.game.offers()

  <div class="game" on.keydown={keys.press(event)}>
    <Masthead/>
    <main>
      if session.is_save_unreadable {
        <p class="alert warning" role="alert">
          if session.was_save_ever_sound {
            "Your saved game couldn't be read. The game on screen will be saved at your next move."
          } else {
            "Your saved game couldn't be read, so this is a new one."
          }
        </p>
      }
      <Scene tableau={@tableau} is_marching={session.march.running}/>
      <div class="board">
        <section class="decisions" tabindex="-1" aria-label="What to do">
          match session.game.stage {
            :at_home(home) if home.is_ruined() => <Ruin purse={home.purse}/>
            :at_home(home) => <Outfitting purse={home.purse}/>
            :away(drove) if drove.is_over() => <Reckoning drove={drove}/>
            :away(drove) => <Road drove={drove}/>
          }
        </section>
        <CountyMap
          land={session.game.land()}
          trail={@tableau.trail}
          open_ways={session.drove?.open_ways() else []}
          chosen={session.way_ahead}
          inns={@bargains.map(terms => terms.inn)}
          on.choose={session.choose(value)}
        />
      </div>
      <Books game={session.game}/>
    </main>
    <dialog.ConfirmDialog/>
    <toasts.ToastList/>
    <tooltips.Tooltips/>
  </div>
}
