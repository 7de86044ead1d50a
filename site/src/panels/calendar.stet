// How the six weeks have been spent, what weather is coming, and whether there's time enough.
import icons { Icon }
import markup
import ../prose { account_of, date }
import ../rules/drove { Day, Drove }
import ../rules/measures { miles }
import ../rules/weather { Going, Weather, days_to_fair }

const forecast_days = 4

// Few flocks keep up more than three miles a day, what with mud, thorns and stops for the night.
const steady_pace = 12

pub view Calendar(drove: Drove) {
  live today = drove.today()
  live distance = drove.trail.distance_to_fair()

  <div class="calendar">
    <p class="today"><strong>"Day {@today} of {days_to_fair}"</strong>", {date(@today)}"</p>
    <ol class="forecast" aria-label="The weather, starting with today's">
      for day in @today..=min(@today + forecast_days - 1, days_to_fair) {
        weather = drove.weather[day - 1]
        <li data-tip={markup.attribute_text(date(day))}>
          <WeatherIcon weather={weather}/>{weather.title}
        </li>
      }
    </ol>
    <div class="days" aria-hidden="true">
      for i, day in drove.diary key i {
        <span class="spent {pastime(day)}" data-tip={markup.attribute_text(account_of(day))}></span>
      }
      for day in @today..=days_to_fair { <span class.now={day == @today}></span> }
    </div>
    <p class="outlook" class.loss={@distance > drove.days_left() * steady_pace}>
      {outlook(@distance, drove.days_left())}
    </p>
  </div>
}

view WeatherIcon(weather: Weather) {
  match weather {
    :fine => <Icon name={icons.cloud_sun}/>
    :hot => <Icon name={icons.sun}/>
    :rain => <Icon name={icons.cloud_rain}/>
  }
}

fn pastime(day: Day) -> Literal {
  match day {
    :walked(march) => march.way.surface.name
    :grazed(_, _) => "grazed"
    :rested => "rested"
  }
}

fn outlook(distance: Int, days_left: Int) -> Text {
  needed = distance.ceil_div(days_left)
  how_far = "The fair is {miles(distance)} off by the shortest way"
  if Going.all.all(going => going.pace < needed) {
    return "{how_far}, and can't be reached in time."
  }

  if needed > steady_pace { return "Hurry! {how_far}, which is {miles(needed)} a day." }
  "{how_far}, which is {miles(needed)} a day."
}
