// Every goose that was bought this year, and where it is now.
import fields
import extra/data_table { Column, column }
import ../names { goose_name }
import ../panels/gauge { Gauge }
import ../prose { geese }
import ../rules/country { Buyer }
import ../rules/drove { Drove }
import ../rules/flock { Bird, Flock }
import ../rules/goose { Feet }
import ../rules/measures { money, weight }
import ../questions { ask_to_sell }
import ../session

data BirdRow {
  id: Int,
  name: Text,
  breed: Text,
  ounces: Int,
  soreness: Int?,
  feet: Feet,
  tar: Int?,
  whereabouts: Text,
  worth: Int?,
}

pub BirdRow is fields.Fields

fn row_of(id: Int, bird: Bird) -> BirdRow {
  in_hand = if bird.is_sold() { none } else { some(bird.goose) }
  BirdRow {
    id,
    name: goose_name(id),
    breed: bird.goose.breed.title,
    ounces: bird.goose.ounces,
    soreness: in_hand?.soreness,
    feet: bird.goose.feet(),
    tar: in_hand?.tar,
    whereabouts: whereabouts(bird),
    worth: in_hand?.worth(Buyer.fair.rate()),
  }
}

fn whereabouts(bird: Bird) -> Text {
  match bird.status {
    :walking => "Walking"
    :riding => "In the cart"
    :sold(_, pence) => "Sold for {money(pence)}"
  }
}

const wide_columns: List<Column> = [
  column("name", "Name"),
  column("breed", "Breed"),
  column("whereabouts", "Where", width: 160),
  column("soreness", "Feet", width: 150),
  column("tar", "Tar", width: 80, numeric: true),
  column("ounces", "Weight", numeric: true),
  column("worth", "Worth at the fair", width: 170, numeric: true),
  data_table.actions_column("Seat", width: 110),
]

// Those take 1,066 pixels with the ticks, and the rest is for the margins and scroll bars.
const room_for_every_column = 1180

// The ticks and the first four of these fit a window of 360 pixels.
const narrow_columns: List<Column> = [
  column("name", "Name", width: 76),
  column("soreness", "Feet", width: 60),
  column("ounces", "Weight", width: 80, numeric: true),
  data_table.actions_column("Seat", width: 80),
  column("whereabouts", "Where", width: 130),
  column("breed", "Breed"),
  column("tar", "Tar", width: 60, numeric: true),
  column("worth", "Worth at the fair", width: 150, numeric: true),
]

pub view FlockBook(drove: Drove) {
  var window_width = Window.size().0
  live rows = List.filled_by(drove.flock.birds.size, id => row_of(id, drove.flock.birds[id]))
  live is_narrow = @window_width < room_for_every_column
  live columns = if @is_narrow { narrow_columns } else { wide_columns }
  live table = data_table.table(
    @rows,
    row => "{row.id}",
    @columns,
    is_paged: false,
    selectable: not drove.is_over(),
  )
  live ticked = @table.selected_rows().map(row => row.id).filter(id => drove.flock.has_in_hand(id))
  live deliveries = drove.bargains_kept()

  // Deliver is with the road's buttons, and offers the birds that are ticked here.
  task share_ticks {
    restart on @ticked

    session.tick(@ticked)
  }

  task untick_after_delivery {
    restart on @deliveries

    @table.clear_selection()
  }

  task follow_window {
    loop {
      await Window.wait_for(["resize"])
      @window_width = Window.size().0
    }
  }

  if not drove.is_over() {
    <div class="caption">
      <p>
        "As they stand, the fair would give {money(@rows.sum(row => row.worth else 0))} for them."
      </p>
      if not @ticked.is_empty() {
        <button class="small" on.click={if await ask_to_sell(@ticked) { @table.clear_selection() }}>
          "Sell {geese(@ticked.size)}"
        </button>
      }
    </div>
  }
  <data_table.Table
    table={@table}
    label="The flock"
    cards={false}
    class="book"
    class.close-ruled={@is_narrow}
  >
    view cell(row, field) {
      match field {
        "soreness" => if row.soreness is some(soreness) {
          <div class="feet feet-{row.feet.name}">
            {row.feet.title}<Gauge part={soreness} whole={100}/>
          </div>
        }
        "tar" => if row.tar is some(tar) { "{tar}%" }
        "ounces" => "{weight(row.ounces)}"
        "worth" => if row.worth is some(pence) { {money(pence)} }
        "actions" => <SeatButton flock={drove.flock} id={row.id}/>
        else => "{@table.cell_text(row, field)}"
      }
    }
  </data_table.Table>
}

view SeatButton(flock: Flock, id: Int) {
  bird = flock.birds.get(id) else return

  // On a phone, the column that says so is off to the side.
  if bird.is_sold() {
    <em class="narrow-only">"Sold"</em>
    return
  }

  words = if bird.is_riding() { "Set down" } else { "Cart" }

  <button
    class="small"
    aria-label="{words} {goose_name(id)}"
    disabled={bird.is_walking() and flock.riding() >= flock.cart.seats}
    on.click={session.make_move(
      :on_the_road(if bird.is_riding() { :set_down(id) } else { :lift(id) })
    )}
  >
    {words}
  </button>
}
