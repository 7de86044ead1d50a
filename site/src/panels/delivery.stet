// The button that keeps a bargain, and what it would bring or why it can't.
import ../names { goose_name }
import ../prose { geese, the_inn }
import ../rules/drove { Drove, Objection }
import ../rules/inns { Terms }
import ../rules/measures { money, weight }
import ../questions { ask_to_deliver, takings }
import ../session

// The open bargains lie along one route, so only the first of them can be delivered next.
pub view NextDelivery(drove: Drove) {
  if drove.open_bargains().min_by(terms => Int(terms.inn.town)) is some(terms) {
    <Delivery drove={drove} terms={terms}/>
  }
}

view Delivery(drove: Drove, terms: Terms) {
  live ticked = session.ticked.filter(id => drove.flock.has_in_hand(id)).sorted()
  live is_own_choice = not @ticked.is_empty()
  live birds = if @is_own_choice { @ticked } else { drove.flock.sorest_for(terms) }
  live objection = drove.objection_to(@birds, terms)

  <div class="delivery">
    <button
      class.primary={@objection is none}
      aria-describedby="caption-deliver"
      aria-disabled={@objection is not none}
      on.click={if @objection is none { await ask_to_deliver(terms, @birds) }}
    >
      "Deliver"
    </button>
    <small id="caption-deliver">
      if @objection is some(objection) {
        {explain(objection, terms, @birds.size, @is_own_choice)}
      } else {
        who = if @is_own_choice { "you ticked" } else { "sorest that are heavy enough" }
        "The {terms.geese} {who}, for {money(takings(drove, @birds, :inn(terms)))} and the pledge."
      }
    </small>
  </div>
}

fn explain(objection: Objection, terms: Terms, count: Int, is_own_choice: Bool) -> Text {
  least = weight(terms.inn.least_ounces())
  match objection {
    :not_in_town => "Only at {the_inn(terms.inn)}, in {terms.inn.town.title}."
    :wrong_number if is_own_choice =>
      "The inn wants just {geese(terms.geese)}, and you've ticked {count} in the flock book."
    :wrong_number => "The inn wants {geese(terms.geese)} of {least} or more, and you have {count}."
    :too_light(id) => "You've ticked {goose_name(id)}, who is under {least}."
  }
}
