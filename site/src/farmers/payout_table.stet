// The advances and paydays on a farmer's statement, from the oldest.
import fields
import locale
import time
import extra/data_table { Column, column }
import ../books
import ../parts/paging { on_one_page }
import ../parts/payout_marks { PayoutAmount }
import ../rules/payouts { Payout }
import ../rules/shares { FarmId }

data Line { index: Int, what: Text, day: time.Date, pesos: Int }
pub Line is fields.Fields

const columns: List<Column> = [
  column("what", "What", sortable: false),
  column("day", "Date", sortable: false),
  column("pesos", "Amount", sortable: false),
]

fn line_for(index: Int, payout: Payout) -> Line {
  Line { index, what: payout.occasion.title(), day: payout.day, pesos: payout.pesos }
}

pub view PayoutTable(farm: FarmId) {
  live hers = books.season.payouts.filter(it => it.farm == farm).sorted_by(it => it.day)
  live lines = List.filled_by(@hers.size, index => line_for(index, @hers[index]))
  live table = data_table.table(@lines, line => "{line.index}", columns, query: on_one_page)

  <section class="payouts">
    <h2>"Advances and paydays"</h2>
    if @lines.is_empty() {
      <p class="muted">"You haven't been paid anything yet."</p>
    } else {
      <data_table.Table table={@table} label="Advances and paydays">
        view cell(line, field) {
          match field {
            "what" => "{line.what}"
            "day" => "{locale.date(line.day)}"
            else => if @hers.get(line.index) is some(payout) { <PayoutAmount payout={payout}/> }
          }
        }
      </data_table.Table>
    }
  </section>
}
