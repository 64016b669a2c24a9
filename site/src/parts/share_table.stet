// Each farm's part of a lot, and what it's paid if the lot has a price.
import fields
import extra/data_table
import ../books
import ../rules/shares { FarmId, Shares }
import ./farm_marks { FarmName }
import ./figures { kg, percent, pesos, share }

data Owner { farm: Int, farmer: Text, dry: Int, payment: Int }
pub Owner is fields.Fields

const share_columns: List<data_table.Column> = [
  data_table.column("farmer", "Farmer", sortable: false, cell_class: "wrap"),
  data_table.column("dry", "Dry weight", sortable: false),
  data_table.column("share", "Share", numeric: true, has_data: false),
]

pub view ShareTable(dry: Shares, payments: Shares? = none) {
  live owners = dry.ranked().map(((farm, amount)) => Owner {
    farm: Int(farm),
    farmer: books.season.name_of(farm),
    dry: amount,
    payment: payments?.of(farm) else 0,
  })

  live columns = if payments is none {
    share_columns
  } else {
    share_columns + [data_table.column("payment", "Payment", sortable: false)]
  }

  live table = data_table.table(@owners, owner => "{owner.farm}", @columns)

  <data_table.Table table={@table} label="Shares" class="shares">
    view cell(owner, field) {
      match field {
        "farmer" => <FarmName farm={FarmId(owner.farm)}/>
        "dry" => "{kg(owner.dry)}"
        "share" => "{percent(share(owner.dry, dry.total))}"
        else => <strong>{pesos(owner.payment)}</strong>
      }
    }
  </data_table.Table>
  if @table.page_count > 1 { <data_table.Footer table={@table}/> }
}
