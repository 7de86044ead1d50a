// The picture at the top of the page, which shows the flock wherever it has got to.
import ../rules/drove { Drove }
import ../rules/flock { Bird, Cart }
import ../rules/trail { Trail }
import ../rules/weather { Weather }
import ./buildings { Hurdles }
import ./party { Party }
import ./sky { Hills, Rain, Sky }
import ./staging { camera }
import ./wayside { Wayside }

// All that the picture shows. The defaults are those of a flock that isn't bought yet.
pub data Tableau {
  birds: List<Bird>,
  cart: Cart,
  is_bought: Bool = false,
  trail: Trail = Trail(),
  weather: Weather = :fine,
  straggler: Int? = none,
  is_grazing: Bool = false,
}

pub fn tableau_of(drove: Drove) -> Tableau {
  Tableau {
    birds: drove.flock.birds.map(as_drawn),
    cart: drove.flock.cart,
    is_bought: true,
    trail: drove.trail,
    weather: if drove.trail.is_at_fair() { :fine } else { drove.weather_today() },
    straggler: drove.flock.straggler(),
    is_grazing: drove.diary.last() is some(:grazed(_, _)),
  }
}

// Birds that were sold at the fair are still to be seen there, standing in a pen.
fn as_drawn(bird: Bird) -> Bird {
  if bird.status is :sold(:fair, _) { Bird { goose: bird.goose } } else { bird }
}

fn Tableau.description(self) -> Text {
  if @trail.is_at_fair() { return "The flock, penned at the fair" }
  walking = @birds.count(bird => bird.is_walking())
  "The flock, with {walking} on foot and {@birds.count(bird => bird.is_riding())} in the cart"
}

pub view Scene(tableau: Tableau, is_marching: Bool) {
  <svg
    class="scene weather-{tableau.weather.name}"
    class.marching={is_marching}
    class.grazing={tableau.is_grazing}
    viewBox="0 0 1400 300"
    preserveAspectRatio="xMidYMax slice"
    role="img"
    aria-label={tableau.description()}
  >
    <Sky/>
    <Hills camera={camera(tableau.trail)}/>
    <Wayside trail={tableau.trail}/>
    <Party
      birds={tableau.birds}
      cart={tableau.cart}
      straggler={tableau.straggler}
      is_bought={tableau.is_bought}
    />
    if tableau.trail.is_at_fair() and not is_marching { <Hurdles/> }
    if tableau.weather == :rain { <Rain/> }
  </svg>
}
