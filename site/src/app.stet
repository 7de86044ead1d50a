import ./rules/flock { Bird }
import ./rules/game { first_purse }
import ./rules/goose { Breed }
import ./rules/order { suggested_order }
import ./scene/scene { Scene }

view Page() {
  live order = suggested_order(first_purse)
  live birds = Breed.all.flat_map(breed => @order.pen(breed, 1)).map(goose => Bird { goose })

  <div class="game light">
    <header class="masthead"><h1>"Geese to Market"</h1></header>
    <Scene birds={@birds} cart={@order.cart}/>
  </div>
}
