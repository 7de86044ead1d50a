// How each year's drove turned out.
import fields
import extra/data_table { column }
import ../rules/game { Season }
import ../rules/measures { money }

data YearRow { year: Int, geese: Int, sold_at_fair: Int, profit: Int, purse: Int }

pub YearRow is fields.Fields

fn row_of(year: Int, season: Season) -> YearRow {
  YearRow {
    year,
    geese: season.geese,
    sold_at_fair: season.sold_at_fair,
    profit: season.closing - season.opening,
    purse: season.closing,
  }
}

pub view YearBook(seasons: List<Season>) {
  live rows = List.filled_by(seasons.size, index => row_of(index + 1, seasons[index]))
  live columns = [
    column("year", "Year"),
    column("geese", "Geese bought", width: 150, numeric: true),
    column("sold_at_fair", "Reached the fair", width: 170, numeric: true),
    column("profit", "Profit", numeric: true),
    column("purse", "Purse", numeric: true),
  ]
  live table = data_table.table(@rows, row => "{row.year}", @columns, is_paged: false)

  <data_table.Table
    table={@table}
    label="Past years"
    empty="You haven't finished a drove yet."
    cards={false}
    class="book"
  >
    view cell(row, field) {
      match field {
        "profit" => <span class={if row.profit < 0 { "loss" } else { "gain" }}>
          {money(row.profit)}
        </span>
        "purse" => "{money(row.purse)}"
        else => "{@table.cell_text(row, field)}"
      }
    }
  </data_table.Table>
}
