// Every advance and payday, from the newest.
import fields
import icons { Icon }
import locale
import time
import extra/data_table { Column, column }
import ../books
import ../desk
import ../parts/figures { pesos }
import ../parts/payout_marks { PayoutAmount, VoidButton }
import ../rules/handouts { handouts_in }
import ../rules/payouts { Payout }

// An advance or a whole payday. `first` is the position of its first payout.
data Line { first: Size, day: time.Date, farmers: Int, voids: Int, pesos: Int }
pub Line is fields.Fields

const columns: List<Column> = [
  column("what", "What", has_data: false),
  column("day", "Date", sortable: false),
  column("to", "To", cell_class: "wrap", has_data: false),
  column("pesos", "Amount", sortable: false),
  data_table.actions_column("Void", width: 96),
]

fn lines_for(payouts: [Payout]) -> List<Line> {
  lines = handouts_in(payouts).map(handout => Line {
    first: handout.first,
    day: handout.day,
    farmers: handout.farmers_paid(),
    voids: handout.voids(),
    pesos: handout.total(),
  })

  lines.sorted_by(line => line.day).reversed()
}

pub view PaydaysScreen() {
  live lines = lines_for(books.season.payouts)
  live table = data_table.table(@lines, line => "{line.first}", columns)

  <main class="flow ledger">
    <title>"Paydays · Coffee Lot Shares"</title>
    <header>
      <hgroup>
        <h1>"Advances and paydays"</h1>
        <p>"The farmers have been paid {pesos(@lines.sum(line => line.pesos))} in all."</p>
      </hgroup>
      <div class="row">
        <button on.click={desk.open(:advance)}><Icon name={icons.plus}/>"New advance"</button>
        <button class="primary" on.click={desk.open(:payday(books.owed))}>
          <Icon name={icons.banknote}/>"New payday"
        </button>
      </div>
    </header>
    <div class="card">
      <data_table.Table
        table={@table}
        label="Advances and paydays"
        empty="Nothing has been paid yet."
      >
        view cell(line, field) {
          payout = books.season.payouts.get(line.first) else return
          match field {
            "what" => match payout.occasion {
              :advance => "Advance"
              :payday(number) => <a class="row-link" href="?view=paydays&payday={number}">
                "Payday {number}"
              </a>
            }
            "day" => "{locale.date(line.day)}"
            "to" => if payout.occasion is :advance {
              "{books.season.name_of(payout.farm)}"
            } else {
              "{line.farmers.with_noun("farmer", "farmers")}"
              if line.voids > 0 { ", and {line.voids} void" }
            }
            "pesos" => if payout.occasion is :advance {
              <PayoutAmount payout={payout}/>
            } else {
              <strong>{pesos(line.pesos)}</strong>
            }
            else => if payout.occasion is :advance {
              <VoidButton at={line.first} payout={payout}/>
            } else {
              <Icon name={icons.chevron_right}/>
            }
          }
        }
      </data_table.Table>
      if @table.page_count > 1 { <data_table.Footer table={@table}/> }
    </div>
  </main>
}
