// How the six weeks have been spent, what weather is coming, and whether there's time enough.
import icons { Icon }
import markup
import ../prose { account_of, date }
import ../rules/drove { Day, Drove }
import ../rules/measures { miles }
import ../rules/weather { Weather, days_to_fair }

const forecast_days = 4

// Few flocks keep up more than three miles a day, what with mud, thorns and stops for the night.
const steady_pace = 12

type Prospect = in_good_time | pressed | too_late

pub view Calendar(drove: Drove) {
  live today = drove.today()
  live prospect = prospect_of(drove)

  <div class="calendar">
    <p class="today"><strong>"Day {@today} of {days_to_fair}"</strong>", {date(@today)}"</p>
    <ol class="forecast" aria-label="The weather, starting with today's">
      for day in @today..=min(@today + forecast_days - 1, days_to_fair) {
        weather = drove.weather[day - 1]
        <li data-tip={markup.attribute_text(date(day))}>
          <WeatherIcon weather={weather}/>{weather.title}
        </li>
      }
    </ol>
    <div class="days" aria-hidden="true">
      for i, day in drove.diary key i {
        <span class="spent {pastime(day)}" data-tip={markup.attribute_text(account_of(day))}></span>
      }
      for day in @today..=days_to_fair { <span class.now={day == @today}></span> }
    </div>
    <p class="outlook" class.loss={@prospect != :in_good_time}>{outlook(drove, @prospect)}</p>
  </div>
}

view WeatherIcon(weather: Weather) {
  match weather {
    :fine => <Icon name={icons.cloud_sun}/>
    :hot => <Icon name={icons.sun}/>
    :rain => <Icon name={icons.cloud_rain}/>
  }
}

fn pastime(day: Day) -> Literal {
  match day {
    :walked(march) => march.way.surface.name
    :grazed(_, _) => "grazed"
    :rested => "rested"
  }
}

// The days beyond the forecast count as fine, so the page neither gives up while there's hope nor
// gives away their weather.
fn prospect_of(drove: Drove) -> Prospect {
  var skies: List<Weather> = drove.weather[drove.diary.size..]
  for day in forecast_days..skies.size { skies[day] = :fine }

  if not drove.trail.could_reach_fair(skies) { return :too_late }
  is_pressed = drove.trail.distance_to_fair() > drove.days_left() * steady_pace
  if is_pressed { :pressed } else { :in_good_time }
}

fn outlook(drove: Drove, prospect: Prospect) -> Text {
  distance = drove.trail.distance_to_fair()
  how_far = "The fair is {miles(distance)} off by the shortest way"
  how_fast = "which is {miles(distance.ceil_div(drove.days_left()))} a day"
  match prospect {
    :in_good_time => "{how_far}, {how_fast}."
    :pressed => "Hurry! {how_far}, {how_fast}."
    :too_late => "{how_far}, and can't be reached in time."
  }
}
