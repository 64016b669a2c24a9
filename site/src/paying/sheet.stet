// One payday's sheet, which is made to be printed and signed.
import fields
import icons { Icon }
import locale
import router
import extra/data_table { Column, column }
import ../books
import ../farmers/statement { PaydayStatements }
import ../parts/download { download }
import ../parts/figures { pesos }
import ../parts/paging { on_one_page }
import ../parts/payout_marks { PayoutAmount, VoidButton }
import ../rules/handouts { Handout }
import ../rules/payroll { payday_csv }
import ../rules/season { Season }
import ../rules/shares { FarmId }

// `ats` has the positions of her payouts in the season's.
data Line { farm: Int, name: Text, ats: List<Size>, pesos: Int }
pub Line is fields.Fields

const columns: List<Column> = [
  column("name", "Farmer", sortable: false, cell_class: "wrap"),
  column("pesos", "Amount", sortable: false),
  column("signature", "Signature", cell_class: "wide-only", has_data: false),
  data_table.actions_column("Void", width: 176),
]

fn lines_for(season: Season, payday: Handout) -> List<Line> {
  var lines = payday.sums.map((farm, sum) => Line {
    farm: Int(farm),
    name: season.name_of(farm),
    ats: sum.ats,
    pesos: sum.counted,
  })

  locale.sort_by(edit lines, line => line.name)
  lines
}

pub view PaydayScreen(number: Int, payday: Handout) {
  live lines = lines_for(books.season, payday)
  live farms = @lines.map(line => FarmId(line.farm))

  fn download_rows() {
    download("payday-{number}", "csv", payday_csv(books.season, number, payday, @farms))
  }

  if router.query("show") == "statements" {
    <PaydayStatements number={number} farms={@farms}/>
  } else {
    <Sheet number={number} payday={payday} lines={@lines} on.download={download_rows()}/>
  }
}

view Sheet(number: Int, payday: Handout, lines: List<Line>, on.download) {
  live table = data_table.table(lines, line => "{line.farm}", columns, query: on_one_page)

  <main class="sheet-page">
    <title>"Payday {number} · Coffee Lot Shares"</title>
    <div class="row controls">
      <a class="button ghost" href="?view=paydays"><Icon name={icons.arrow_left}/>"All paydays"</a>
      <button class="ghost end" on.click={on.download()}>
        <Icon name={icons.sheet}/>"Download the spreadsheet"
      </button>
      <a class="button ghost" href="?view=paydays&payday={number}&show=statements">
        <Icon name={icons.files}/>"Print the statements"
      </a>
      <button class="primary" on.click={Window.print()}>
        <Icon name={icons.printer}/>"Print the sheet"
      </button>
    </div>
    <article class="payday card">
      <header>
        <hgroup><p>{books.season.journal.title}</p><h1>"Payday {number}"</h1></hgroup>
        <p class="day">{locale.date(payday.day)}</p>
      </header>
      <data_table.Table table={@table} label="Payday {number}">
        view cell(line, field) {
          hers = line.ats.filter_map(at => (at, copy (try books.season.payouts.get(at))))
          match field {
            "name" => "{line.name}"
            "pesos" => if hers is [(_, only)] {
              <PayoutAmount payout={only}/>
            } else {
              <div>
                <strong>{pesos(line.pesos)}</strong>
                <ul class="parts">
                  for (at, payout) in hers key at { <li><PayoutAmount payout={payout}/></li> }
                </ul>
              </div>
            }
            "signature" => <div class="signature"></div>
            else => <div class="voids">
              for (at, payout) in hers key at {
                <VoidButton at={at} payout={payout} names_amount={hers.size > 1}/>
              }
            </div>
          }
        }
      </data_table.Table>
      <p class="total">"Total "<strong>{pesos(payday.total())}</strong></p>
    </article>
  </main>
}
