// What's shown at home to a drover who can't afford one goose.
import ../rules/measures { money }
import ../session

pub view Ruin(purse: Int) {
  <div class="panel">
    <hgroup>
      <h2>"Your goose is cooked"</h2>
      <p>"With {money(purse)} in your purse, nobody in Sedge End will sell you a bird."</p>
    </hgroup>
    <button class="primary again" on.click={begin_again()}>"Begin again"</button>
  </div>
}

// A drover at home has no ledger or diary to lose, so there's no need to ask.
fn begin_again() {
  shown = session.game
  if shown.stage is :at_home(_) { session.start_afresh(shown) }
}
