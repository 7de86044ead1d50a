import widgets/dialog
import widgets/toasts
import widgets/tooltips
import ./masthead { Masthead }
import ./panels/outfitting { Outfitting }
import ./scene/scene { Scene }
import ./session

view Page() {
  <div class="game light">
    <Masthead/>
    <main>
      if session.drove is some(drove) {
        <Scene birds={drove.flock.birds} cart={drove.flock.cart}/>
      } else {
        <Scene birds={session.order.birds(session.game.luck())} cart={session.order.cart}/>
      }
      <div class="board">
        <section class="decisions" tabindex="-1" aria-label="What to do">
          if session.game.stage is :at_home(home) { <Outfitting purse={home.purse}/> }
        </section>
      </div>
    </main>
    <dialog.ConfirmDialog/>
    <toasts.ToastList/>
    <tooltips.Tooltips/>
  </div>
}
