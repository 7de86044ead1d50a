import widgets/dialog
import widgets/shortcuts
import ./keys
import ./rules/country { Buyer }
import ./rules/game { price_of_a_farm }
import ./rules/measures { money, price_a_pound }

pub view Help(on.close) {
  <dialog.Dialog class="help" aria-label="How to play" on.close={on.close()}>
    <h2 tabindex="-1" autofocus>"An old drover's advice"</h2>
    <p>
      <strong>"Be at Aldminster by Michaelmas. "</strong>
      "The fair buys your flock on the day you arrive, at {price_a_pound(Buyer.fair.rate())}. "
      "Miss day 42 and you'll sell where you stand, for as little as {price_a_pound(Buyer.cottager.rate())}."
    </p>
    <p>
      <strong>"Every mile costs weight. "</strong>
      "Riders in the cart lose weight too: half as much as walkers, rounded up to the ounce. "
      "Turnpikes are quick, but they charge a toll and bruise the feet. Lanes are free, and turn to mud in "
      "the rain. Fields are slow, and only there can you stop to graze. You halt for the night at any place you reach."
    </p>
    <p>
      <strong>"The sorest walker sets the pace. "</strong>
      "Tar and sand save their feet until it wears off, and any town has more. Put stragglers in "
      "the cart, where they mend. When it's full, rest a day or sell one cheap."
    </p>
    <p>
      <strong>"A goose will do for coin. "</strong>
      "If the purse is short of a toll or a grazing fee, Walk or Graze offers to sell your lightest bird on the spot, "
      "so long as that's enough, and the rest go on that same day. Your last goose is never taken, and tar is for coin alone."
    </p>
    <p>
      <strong>"The inns outbid the fair. "</strong>
      "Each year, three offer a bargain, which you take as you buy the flock, for a pledge of a shilling a goose. "
      "Reach the inn's town by its last day's walk, and Deliver just the number that it wants, none under its weight. "
      "That's the birds you've ticked, or else the sorest that will do. The inn pays by weight and returns the pledge. "
      "It keeps the pledge if you're late, take a way that can't lead there, or have too few geese left. "
      "You're always asked before a bargain is lost."
    </p>
    <p>
      <strong>"The land remembers. "</strong>
      "Take up to half of a field's grain, and it's richer next year. Take more, and it's poorer. "
      "Come home with {money(price_of_a_farm)}, and you can have a farm of your own."
    </p>
    <p>
      <em>"Twelve pence (12d) make a shilling (1s), and twenty shillings make a pound (£1)."</em>
    </p>
    <shortcuts.Sheet class="keys wide-only" commands={keys.commands}/>
    <button class="primary" on.click={on.close()}>"Back to the geese"</button>
  </dialog.Dialog>
}
