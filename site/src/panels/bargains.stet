// How each of the year's bargains stands.
import ../prose { days, ending_of_bargain, inn_title, wants }
import ../rules/drove { Drove }
import ../rules/inns { Inn, Terms }
import ../rules/measures { miles, money }

pub view Bargains(drove: Drove) {
  if drove.bargains.is_empty() { return }

  <ul class="bargains" aria-label="Bargains">
    for bargain in drove.bargains key bargain.terms.inn {
      <li>
        if ending_of_bargain(bargain) is some(ending) {
          <small class={if bargain.outcome == :kept { "gain" } else { "loss" }}>
            {ending}
          </small>
        } else {
          <OpenBargain drove={drove} terms={bargain.terms}/>
        }
      </li>
    }
  </ul>
}

view OpenBargain(drove: Drove, terms: Terms) {
  live heavy_enough = drove.flock.heavy_enough_for(terms.inn).size

  <strong>{inn_title(terms.inn)}</strong>
  <small>"{wants(terms)}. Pledge {money(terms.pledge())}."</small>
  <small class="standing">
    "{how_long(drove, terms.inn)}. {how_far(drove, terms.inn)}. "
    <span class.loss={@heavy_enough < terms.geese}>"{@heavy_enough} heavy enough now."</span>
  </small>
}

// Today counts, as it does for the fair.
fn how_long(drove: Drove, inn: Inn) -> Text {
  left = inn.last_day - drove.diary.size
  if left > 0 { "{days(left)} left" } else { "No days left, so deliver this morning" }
}

fn how_far(drove: Drove, inn: Inn) -> Text {
  distance = drove.trail.distance_to(inn.town) else panic("an open bargain's town is within reach")
  if distance == 0 { "You're there" } else { "{miles(distance)} by the shortest way" }
}
