// The picture at the top of the page, which shows the flock wherever it has got to.
import ../rules/flock { Bird, Cart }
import ../rules/trail { Trail }
import ../rules/weather { Weather }
import ./party { Party }
import ./sky { Hills, Rain, Sky }
import ./staging { camera }

pub type Activity = standing | marching | grazing

pub view Scene(
  birds: List<Bird>,
  cart: Cart,
  trail: Trail = Trail(),
  weather: Weather = :fine,
  activity: Activity = :standing,
  straggler: Int? = none,
) {
  live walking = birds.count(bird => bird.is_walking())
  live riding = birds.count(bird => bird.is_riding())

  <svg
    class="scene weather-{weather.name} {activity.name}"
    viewBox="0 0 1400 300"
    preserveAspectRatio="xMidYMax slice"
    role="img"
    aria-label="The flock, with {@walking} on foot and {@riding} in the cart"
  >
    <Sky/>
    <Hills camera={camera(trail)}/>
    <rect y="205" width="1400" height="95" fill="#8ba55a"/>
    <Party birds={birds} cart={cart} straggler={straggler}/>
    if weather == :rain { <Rain/> }
  </svg>
}
