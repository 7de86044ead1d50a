// The ways out of a place, or the way that the flock is on.
import ../prose { bargains_of, days, way_title }
import ../rules/country { Way }
import ../rules/drove { Drove }
import ../rules/fields { Field, farm_on }
import ../rules/game { Game }
import ../rules/measures { miles, money, weight }
import ../rules/payment { payment_for }
import ../session
import ./gauge { Gauge }

pub view Crossroads(game: Game) {
  :away(drove) = game.stage else return

  <div class="choices ways" role="radiogroup" aria-label="Way to take">
    for way in drove.open_ways() {
      missed = drove.inns_missed_by(way)
      <label class="choice {way.surface.name}">
        <input
          type="radio"
          name="way"
          checked={session.way_ahead == way}
          on.change={session.choose(way)}
        />
        <strong>{way_title(way)}</strong>
        <small>"{miles(way.length())}, {drove.going(way).title} today"</small>
        <small>"{days(days_from_the_gate(game, way))} at today's pace"</small>
        <small>{attraction(drove, way)}</small>
        if not missed.is_empty() { <small class="loss">"Loses {bargains_of(missed)}"</small> }
      </label>
    }
  </div>
}

// A goose that pays the toll doesn't set off with the others, and the boy may fill its seat. So
// that day is tried, to see how far they'd go.
fn days_from_the_gate(game: Game, way: Way) -> Int {
  :away(drove) = game.stage else panic("a drover at home is at no gate")
  after = game.drove_after(:pay_with_goose(:toll(way))) else return drove.days_on(way)
  way.length().ceil_div(way.length() - after.trail.to_go)
}

fn attraction(drove: Drove, way: Way) -> Text {
  if farm_on(way) is some(farm) { return "{weight(drove.land.field(farm).left())} to glean" }
  if way.surface == :turnpike { "Toll {money(drove.toll(way))}" } else { "No toll" }
}

pub view WayAhead(drove: Drove, way: Way) {
  <div class="choices ways">
    <div class="choice {way.surface.name}">
      <strong>"{miles(drove.trail.to_go)} to {way.to.title}"</strong>
      <Gauge part={way.length() - drove.trail.to_go} whole={way.length()}/>
      <small>"The going is {drove.going(way).title} today."</small>
      <small>"{days(drove.days_on(way))} at today's pace"</small>
    </div>
    if drove.field() is some(field) { <Gleanings field={field} bite={next_bite(drove)}/> }
  </div>
}

// A goose that pays the fee doesn't stay to eat.
fn next_bite(drove: Drove) -> Int {
  payment = payment_for(drove, :grazing) else return drove.gleanings()
  drove.gleanings_without(payment.bird)
}

// `bite` is what another day's grazing would take. The card warns if that would harm the field.
view Gleanings(field: Field, bite: Int) {
  live if_left = field.next_year().heart
  live if_grazed = Field { ..field, eaten: field.eaten + bite }.next_year().heart

  <div class="choice stubble gleanings">
    <strong>"{field.farm.title}, {weight(field.left())} left"</strong>
    <Gauge part={field.left()} whole={field.grain()}/>
    if @if_grazed.grain < @if_left.grain {
      <small class="loss">"Graze today, and it's {@if_grazed.name} next year."</small>
    } else {
      <small>"It will be {@if_left.name} next year."</small>
    }
  </div>
}
