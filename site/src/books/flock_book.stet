// Every goose that was bought this year, and where it is now.
import fields
import extra/data_table { column }
import ../names { goose_name }
import ../panels/gauge { Gauge }
import ../prose { geese }
import ../rules/country { Buyer }
import ../rules/drove { Drove }
import ../rules/flock { Bird, Flock }
import ../rules/goose { Feet }
import ../rules/measures { money, weight }
import ../selling { ask_to_sell }
import ../session

data BirdRow {
  id: Int,
  name: Text,
  breed: Text,
  ounces: Int,
  soreness: Int?,
  feet: Feet,
  tar: Int?,
  whereabouts: Text,
  worth: Int?,
}

pub BirdRow is fields.Fields

fn row_of(id: Int, bird: Bird) -> BirdRow {
  in_hand = if bird.is_sold() { none } else { some(bird.goose) }
  BirdRow {
    id,
    name: goose_name(id),
    breed: bird.goose.breed.title,
    ounces: bird.goose.ounces,
    soreness: in_hand?.soreness,
    feet: bird.goose.feet(),
    tar: in_hand?.tar,
    whereabouts: whereabouts(bird),
    worth: in_hand?.worth(Buyer.fair.rate),
  }
}

fn whereabouts(bird: Bird) -> Text {
  match bird.status {
    :walking => "Walking"
    :riding => "In the cart"
    :sold(_, pence) => "Sold for {money(pence)}"
  }
}

pub view FlockBook(drove: Drove) {
  live rows = List.filled_by(drove.flock.birds.size, id => row_of(id, drove.flock.birds[id]))
  live columns = [
    column("name", "Name"),
    column("breed", "Breed"),
    column("whereabouts", "Where", width: 160),
    column("soreness", "Feet", width: 150),
    column("tar", "Tar", width: 80, numeric: true),
    column("ounces", "Weight", numeric: true),
    column("worth", "Worth at the fair", width: 170, numeric: true),
    data_table.actions_column("Seat", width: 110),
  ]
  live table = data_table.table(
    @rows,
    row => "{row.id}",
    @columns,
    is_paged: false,
    selectable: not drove.is_over(),
  )
  live ticked = @table.selected_rows().map(row => row.id).filter(id => drove.flock.has_in_hand(id))

  if not drove.is_over() {
    <div class="caption">
      <p>
        "As they stand, the fair would give {money(@rows.sum(row => row.worth else 0))} for them."
      </p>
      if not @ticked.is_empty() {
        <button
          class="small"
          on.click={if await ask_to_sell(drove, @ticked) { @table.clear_selection() }}
        >
          "Sell {geese(@ticked.size)}"
        </button>
      }
    </div>
  }
  <data_table.Table table={@table} label="The flock" cards={false} class="book">
    view cell(row, field) {
      match field {
        "soreness" => if row.soreness is some(soreness) {
          <div class="feet feet-{row.feet.name}">
            {row.feet.title}<Gauge part={soreness} whole={100}/>
          </div>
        }
        "tar" => if row.tar is some(tar) { "{tar}%" }
        "ounces" => "{weight(row.ounces)}"
        "worth" => if row.worth is some(pence) { {money(pence)} }
        "actions" => <SeatButton flock={drove.flock} id={row.id}/>
        else => "{@table.cell_text(row, field)}"
      }
    }
  </data_table.Table>
}

view SeatButton(flock: Flock, id: Int) {
  bird = flock.birds.get(id) else return

  if bird.is_sold() { return }

  words = if bird.is_riding() { "Set down" } else { "Cart" }

  <button
    class="small"
    aria-label="{words} {goose_name(id)}"
    disabled={bird.is_walking() and flock.riding() >= flock.cart.seats}
    on.click={session.take_step(if bird.is_riding() { :set_down(id) } else { :lift(id) })}
  >
    {words}
  </button>
}
