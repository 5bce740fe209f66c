// The closing chart's figures as a table, for anyone who can't see it or wants them exactly.
import fields
import extra/data_table
import ./beaches { Seller }
import ./summary { HourSummary }
import ./weather { clock }

data Line { hour: Int }
Line is fields.Fields

pub view Ledger(hours: List<HourSummary>, sellers: List<Seller>) {
  live lines = List.filled_by(hours.size, hour => Line { hour })

  // The hours fit on one page. With `is_paged: false`, the columns wouldn't widen to fit their
  // cells.
  live table = data_table.table(@lines, line => "{line.hour}", columns(sellers))

  <data_table.Table table={@table} label="Hour by hour">
    view cell(line, field) { {cell_text(line.hour, hours[line.hour], field)} }
  </data_table.Table>
}

fn columns(sellers: [Seller]) -> List<data_table.Column> {
  [data_table.column("hour", "Hour", sortable: false)]
    + sellers.map(seller => figure(seller.name, seller.title))
    + [
      figure("best", "Your best place"),
      figure("average", "Average walk"),
      figure("least", "Least possible"),
      figure("longest", "Longest walk"),
    ]
}

fn figure(field: Str, label: Str) -> data_table.Column {
  data_table.column(field, label, sortable: false, numeric: true, has_data: false)
}

fn cell_text(hour: Int, figures: HourSummary, field: Str) -> Text {
  if Seller.from_name(field) is some(seller) {
    return cones_at(figures.sales[Int(seller)], figures.places[Int(seller)])
  }

  match field {
    "best" => cones_at(figures.best.cones, figures.best.place)
    "average" => "{figures.walks.average()} m"
    "least" => "{figures.walks.least_average()} m"
    "longest" => "{figures.walks.longest} m"
    else => clock(hour)
  }
}

fn cones_at(cones: Int, place: Int) -> Text { "{cones} at place {place + 1}" }
