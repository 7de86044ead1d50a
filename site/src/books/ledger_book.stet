// Every penny that came in or went out this year, with the purse after each.
import fields
import extra/data_table { column }
import ../names { goose_name }
import ../prose { date, geese, the_inn }
import ../rules/ledger { Item, Ledger }
import ../rules/measures { money, price_a_pound, weight }

data Line {
  number: Int,
  date: Text,
  item: Text,
  paid: Text = "",
  received: Text = "",
  balance: Text,
}

pub Line is fields.Fields

fn lines_of(ledger: Ledger) -> List<Line> {
  var balance = ledger.opening
  var lines: List<Line> = [
    Line { number: 0, date: date(1), item: "Brought forward", balance: money(balance) },
  ]
  for entry in ledger.entries {
    balance += entry.pence
    lines.push(Line {
      number: lines.size,
      date: date(entry.day),
      item: describe(entry.item),
      paid: if entry.pence < 0 { money(-entry.pence) } else { "" },
      received: if entry.pence > 0 { money(entry.pence) } else { "" },
      balance: money(balance),
    })
  }

  lines
}

fn describe(item: Item) -> Text {
  match item {
    :purchase(breed, count) => "Bought {count.with_noun(breed.title, "{breed.title}s")}"
    :expense(:cart_hire) => "Cart hire"
    :expense(:shoeing(count)) => "Tar and sand for {geese(count)}"
    :expense(:toll(way)) => "Toll to {way.to.title}"
    :expense(:grazing(farm)) => "Grazing on {farm.title}"
    :expense(:pledge(inn)) => "Pledge paid to {the_inn(inn)}"
    :pledge_returned(inn) => "Pledge returned by {the_inn(inn)}"
    :sale(sale) => {
      to_whom = if sale.buyer is :inn(terms) { " to {the_inn(terms.inn)}" } else { "" }
      price = price_a_pound(sale.buyer.rate())
      "Sold {goose_name(sale.bird)}{to_whom}, {weight(sale.ounces)} at {price}"
    }
  }
}

pub view LedgerBook(ledger: Ledger) {
  // A running balance only makes sense in one order, so no column sorts.
  live columns = [
    column("date", "Date", sortable: false, width: 140),
    column("item", "Item", sortable: false, width: 460),
    column("paid", "Paid", sortable: false, numeric: true),
    column("received", "Received", sortable: false, numeric: true),
    column("balance", "Balance", sortable: false, numeric: true),
  ]
  live lines = lines_of(ledger)
  live table = data_table.table(@lines, line => "{line.number}", @columns, is_paged: false)

  <data_table.Table table={@table} label="The ledger" cards={false} class="book"/>
}
