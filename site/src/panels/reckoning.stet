// The end of a year: what the flock fetched, where the money went, and how near the farm is.
import ../names { goose_name }
import ../prose { geese }
import ../questions { ask_to_go_home }
import ../rules/country { Buyer }
import ../rules/drove { Drove }
import ../rules/ledger { Heading, Ledger }
import ../rules/measures { miles, money, price_a_pound, weight }
import ./bargains { Bargains }
import ./savings { Savings }

pub view Reckoning(drove: Drove) {
  live ending = ending_of(drove)

  <div class="panel">
    <hgroup role="status"><h2>{@ending.0}</h2><p class="news">{@ending.1}</p></hgroup>
    <p class="rounding">"Each bird is priced alone, and rounded down to the penny."</p>
    <Accounts ledger={drove.flock.ledger}/>
    <Bargains drove={drove}/>
    <p class="legacy">{legacy(drove)}</p>
    <Savings/>
    <button class="primary onward" on.click={await ask_to_go_home()}>
      "Go home for the winter"
    </button>
  </div>
}

// A headline, and the story below it.
fn ending_of(drove: Drove) -> (Text, Text) {
  sales = drove.flock.ledger.sales_to(:fair)
  if sales.max_by(sale => sale.ounces) is some(best) {
    scales = "{geese(sales.size)} weighed {weight(sales.sum(sale => sale.ounces))}"
    heaviest = "{goose_name(best.bird)} was heaviest, at {weight(best.ounces)}"
    return (
      "Sold at the Goose Fair!",
      "{scales}, at {price_a_pound(Buyer.fair.rate())}. {heaviest}.",
    )
  }

  short = "{miles(drove.trail.distance_to_fair())} short of Aldminster"
  if drove.days_left() > 0 {
    return ("Sold up early", "You sold your last goose {short}.")
  }

  ("Too late for the fair", "You ended {short}. {drove.trail.buyer().title()} took the flock.")
}

fn legacy(drove: Drove) -> Text {
  grazed = drove.land.fields().filter(field => field.eaten > 0)
  if grazed.is_empty() {
    return "You grazed no fields, and that's where the profit lies."
  }

  outlooks = grazed.map(field => "{field.farm.title} will be {field.next_year().heart.name}")
  "Next year, {outlooks.join("; ")}."
}

view Accounts(ledger: Ledger) {
  live profit = ledger.purse - ledger.opening

  <dl class="accounts">
    <div><dt>"Purse at the start"</dt><dd>{money(ledger.opening)}</dd></div>
    for heading in Heading.all {
      if ledger.total(heading) == 0 { continue }
      <div><dt>{heading.title}</dt><dd>{money(ledger.total(heading))}</dd></div>
    }
    <div class="balance">
      <dt>
        "Purse now, "
        if @profit < 0 {
          <span class="loss">"down {money(-@profit)}"</span>
        } else {
          <span class="gain">"up {money(@profit)}"</span>
        }
      </dt>
      <dd>{money(ledger.purse)}</dd>
    </div>
  </dl>
}
