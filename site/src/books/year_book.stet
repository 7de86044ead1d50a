// How each year's drove turned out.
import fields
import extra/data_table { column }
import ../rules/game { Season }
import ../rules/measures { money }

data YearRow {
  year: Int,
  geese: Int,
  sold_at_fair: Int,
  profit: Int,
  purse: Int,
  bargains_kept: Int,
  bargains_taken: Int,
}

pub YearRow is fields.Fields

fn row_of(year: Int, season: Season) -> YearRow {
  YearRow {
    year,
    geese: season.geese,
    sold_at_fair: season.sold_at_fair,
    profit: season.closing - season.opening,
    purse: season.closing,
    bargains_kept: season.bargains_kept,
    bargains_taken: season.bargains_taken,
  }
}

pub view YearBook(seasons: List<Season>) {
  live rows = List.filled_by(seasons.size, index => row_of(index + 1, seasons[index]))
  live columns = [
    column("year", "Year"),
    column("geese", "Geese bought", width: 150, numeric: true),
    column("sold_at_fair", "Reached the fair", width: 170, numeric: true),
    column("profit", "Profit", numeric: true),
    column("purse", "Purse", numeric: true),
    column("bargains_kept", "Bargains kept", width: 160, numeric: true),
  ]
  live table = data_table.table(@rows, row => "{row.year}", @columns, is_paged: false)

  <data_table.Table
    table={@table}
    label="Past years"
    empty="You haven't finished a drove yet."
    cards={false}
    class="book"
  >
    view cell(row, field) {
      match field {
        "profit" => <span class={if row.profit < 0 { "loss" } else { "gain" }}>
          {money(row.profit)}
        </span>
        "purse" => "{money(row.purse)}"
        "bargains_kept" if row.bargains_taken == 0 => "None taken"
        "bargains_kept" => "{row.bargains_kept} of {row.bargains_taken}"
        else => "{@table.cell_text(row, field)}"
      }
    }
  </data_table.Table>
}
