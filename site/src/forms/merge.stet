// The form for making one farmer of two spellings, which first shows what each has.
import fields
import extra/data_table { Column, column }
import ../books
import ../desk
import ../parts/figures { kg, pesos }
import ../rules/account { account_of }
import ../rules/lots { Reason }
import ../rules/merging { Spellings, rounding_if_merged }
import ../rules/shares { FarmId }
import ./signing { SignedForm }

data Line { farm: Int, name: Text, delivered: Int, earned: Int, paid: Int }
pub Line is fields.Fields

const columns: List<Column> = [
  column("name", "Farmer", sortable: false, cell_class: "wrap"),
  column("delivered", "Delivered", sortable: false),
  column("earned", "Earned", sortable: false),
  column("paid", "Paid", sortable: false),
]

pub view MergeForm(farm: FarmId, into: FarmId, names: Spellings) {
  live lines = [farm, into].map(one => Line {
    farm: Int(one),
    name: books.season.name_of(one),
    delivered: account_of(books.board, one).weight,
    earned: books.balances[Int(one)].earned,
    paid: books.balances[Int(one)].paid,
  })

  live table = data_table.table(@lines, line => "{line.farm}", columns)

  fn submit(reason: Reason) {
    if not books.record(:merge(farm, into, reason)) { return }
    desk.finish("{names.dropped} is merged into {names.kept}.")
  }

  <SignedForm
    title="Merge {names.dropped} into {names.kept}"
    intro="They'll be one farmer, {names.kept}, with the coffee, earnings and pay of both. Losses and her statement will show your reason."
    accept="Merge them"
    on.sign={submit(value)}
  >
    <data_table.Table table={@table} label="The two farmers">
      view cell(line, field) {
        match field {
          "name" => "{line.name}"
          "delivered" => "{kg(line.delivered)}"
          "earned" => "{pesos(line.earned)}"
          else => "{pesos(line.paid)}"
        }
      }
    </data_table.Table>
    <OddPesos farm={farm} into={into}/>
  </SignedForm>
}

view OddPesos(farm: FarmId, into: FarmId) {
  live rounded = rounding_if_merged(books.board, farm, into)

  if not @rounded.is_empty() {
    <div class="alert rounding" role="status">
      <div>
        "Her one share of each lot is rounded once, so an odd peso changes hands."
        <ul>
          for line in @rounded key line.farm {
            <li>
              "{books.season.name_of(line.farm)} will have earned {pesos(line.now)}, not {pesos(line.was)}."
            </li>
          }
        </ul>
      </div>
    </div>
  }
}
