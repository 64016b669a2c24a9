// The lists in a farmer's statement. They aren't in pages, so that a printout has every line.
import fields
import locale
import time
import extra/data_table { Column, column }
import ../books
import ../parts/change_table { ChangeTable }
import ../parts/figures { kg, moisture, percent, pesos, share }
import ../parts/paging { on_one_page }
import ../rules/amounts { Percent }
import ../rules/lots { Lot }
import ../rules/shares { FarmId }

// One lot as it concerns one farm. Each table shows some of these fields.
data Line {
  id: Int,
  day: time.Date,
  lot: Text,
  where_to: Text,
  weight: Int,
  moisture: Percent,
  dry: Int,
  share: Percent,
  proceeds: Int,
  payment: Int,
}

pub Line is fields.Fields

fn line_for(lot: Lot, farm: FarmId) -> Line {
  (where_to, proceeds) = match lot.origin {
    :sold(sale) => (Text(sale.buyer), sale.proceeds)
    else => (if lot.is_held() { "{lot.stage.label}, held" } else { Text(lot.stage.label) }, 0)
  }

  Line {
    id: lot.id,
    day: lot.day,
    lot: lot.title(),
    where_to,
    weight: lot.coffee.weight,
    moisture: moisture(lot.coffee),
    dry: lot.coffee.dry.of(farm),
    share: share(lot.coffee.dry.of(farm), lot.coffee.dry.total),
    proceeds,
    payment: lot.payment_to(farm),
  }
}

const sale_columns: List<Column> = [
  column("lot", "Lot", sortable: false),
  column("day", "Sold", sortable: false),
  column("where_to", "Buyer", sortable: false, cell_class: "wrap"),
  column("proceeds", "Proceeds", sortable: false),
  column("dry", "Yours, dry", sortable: false),
  column("share", "Share", sortable: false),
  column("payment", "Payment", sortable: false),
]

const waiting_columns: List<Column> = [
  column("lot", "Lot", sortable: false),
  column("where_to", "Stage", sortable: false),
  column("dry", "Yours, dry", sortable: false),
  column("share", "Share", sortable: false),
]

const delivery_columns: List<Column> = [
  column("lot", "Lot", sortable: false),
  column("day", "Delivered", sortable: false),
  column("weight", "Weight", sortable: false),
  column("moisture", "Moisture", sortable: false),
  column("dry", "Dry weight", sortable: false),
]

pub view Sales(farm: FarmId) {
  <Lines
    title="Lots that sold"
    class="sales"
    farm={farm}
    columns={sale_columns}
    lots={books.board.lots.filter(lot => lot.stage == :sold and lot.holds_for(farm) > 0)}
    empty="None of your coffee has been sold yet."
  />
}

pub view Tables(farm: FarmId) {
  live changes = books.season.changes.filter(change => change.concerns(books.season, farm))

  <Lines
    title="Still in process"
    class="waiting"
    farm={farm}
    columns={waiting_columns}
    lots={books.board.lots.filter(lot => lot.stage != :sold and lot.holds_for(farm) > 0)}
    empty="None of your coffee is waiting."
  />
  <Lines
    title="Deliveries"
    class="deliveries"
    farm={farm}
    columns={delivery_columns}
    lots={books.board.lots.filter(lot => lot.delivered_by(farm) > 0)}
    empty="There are no deliveries."
  />
  if not @changes.is_empty() {
    <section class="changes">
      <h2>"Changes"</h2><ChangeTable changes={@changes} farm={farm}/>
    </section>
  }
}

view Lines(title: Str, farm: FarmId, lots: [Lot], columns: [Column], empty: Str, ...section) {
  live lines = lots.map(lot => line_for(lot, farm))
  live table = data_table.table(@lines, line => "{line.id}", columns, query: on_one_page)

  <section ...>
    <h2>{title}</h2>
    if lots.is_empty() {
      <p class="muted">{empty}</p>
    } else {
      <data_table.Table table={@table} label={title}>
        view cell(line, field) {
          match field {
            "lot" => "{line.lot}"
            "day" => "{locale.date(line.day)}"
            "where_to" => "{line.where_to}"
            "weight" => "{kg(line.weight)}"
            "moisture" => "{percent(line.moisture)}"
            "dry" => "{kg(line.dry)}"
            "share" => "{percent(line.share)}"
            "proceeds" => "{pesos(line.proceeds)}"
            else => <strong>{pesos(line.payment)}</strong>
          }
        }
      </data_table.Table>
    }
  </section>
}
