// How near the farm is, which is shown at home and in the reckoning.
import ../rules/game { price_of_a_farm }
import ../rules/measures { money }
import ../session
import ./gauge { Gauge }

pub view Savings() {
  live purse = session.game.purse()

  <div class="savings">
    if session.game.year_of_the_farm() is some(year) {
      <p class="triumph">
        <strong>"You made the price of a farm in {year.with_noun("year", "years")}!"</strong>
        " From now on, you drive geese for the love of it."
      </p>
    } else {
      <p>
        "A farm of your own costs {money(price_of_a_farm)}. You need {money(price_of_a_farm - @purse)} more."
      </p>
      <Gauge part={@purse} whole={price_of_a_farm}/>
    }
  </div>
}
