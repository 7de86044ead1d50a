// What the countryside remembers, field by field.
import fields
import extra/data_table { column }
import ../rules/fields as farmland { Countryside, Field, Heart }
import ../rules/measures { money, weight }

data FieldRow { name: Text, way: Text, heart: Heart, fee: Int, eaten: Int, left: Int, next: Heart }

pub FieldRow is fields.Fields

fn row_of(field: Field) -> FieldRow {
  FieldRow {
    name: field.farm.title,
    way: "{field.farm.way.from.title} to {field.farm.way.to.title}",
    heart: field.heart,
    fee: field.heart.fee,
    eaten: field.eaten,
    left: field.left(),
    next: field.next_year().heart,
  }
}

pub view FieldBook(land: Countryside) {
  live rows = land.fields().map(row_of)
  live columns = [
    column("name", "Field"),
    column("way", "On the way from"),
    column("heart", "This year"),
    column("next", "Next year"),
    column("fee", "Daily fee for 20", numeric: true),
    column("eaten", "Gleaned", numeric: true),
    column("left", "Left", numeric: true),
  ]
  live table = data_table.table(@rows, row => row.name, @columns)

  <div class="caption">
    <p>
      "Take up to half, and a field is richer and cheaper next year. Take more, and it's poorer and dearer."
    </p>
  </div>
  <data_table.Table table={@table} label="The fields" class="book">
    view cell(row, field) {
      match field {
        "heart" => <HeartBadge heart={row.heart}/>
        "next" => <HeartBadge heart={row.next}/>
        "fee" => "{money(row.fee)}"
        "eaten" => "{weight(row.eaten)}"
        "left" => "{weight(row.left)}"
        else => "{@table.cell_text(row, field)}"
      }
    }
  </data_table.Table>
}

view HeartBadge(heart: Heart) {
  <span class="heart heart-{heart.name}">{heart.title}</span>
}
