// The form for paying those who are owed, which shows each amount before it's recorded.
import fields
import locale
import extra/data_table { Column, column }
import ../books
import ../desk
import ../parts/figures { pesos }
import ../parts/paging { on_one_page }
import ../rules/paydays { Multiple, Payday, payday_for }
import ../rules/shares { FarmId }
import ./frame { DateField, FormDialog, has_come }

pub view PaydayForm() {
  var multiple = Multiple.one
  var left_out = List<FarmId>()
  var day = some(books.today())
  var problem: Text? = none

  live payday = payday_for(books.season, @multiple, @left_out)
  live total = @payday.amounts.sum(amount => amount.pesos)

  fn submit() {
    if not has_come(@day, edit @problem) { return }
    news = "Payday {@payday.number} is recorded, for {pesos(@total)}."
    if books.record(:payday(copy @payday), day: @day) { desk.finish(news) }
  }

  <FormDialog
    title="Payday {@payday.number}"
    intro="Each farmer gets what she's owed now, rounded down, and the rest stays owed. Untick anyone to leave her out."
    accept="Record the payday"
    problem={@problem}
    on.submit={submit()}
  >
    <div class="fields">
      <label>
        "In multiples of"
        <select aria-label="In multiples of" autofocus value={edit @multiple}>
          for choice in Multiple.all {
            <option value={choice.name}>{pesos(choice.pesos)}</option>
          }
        </select>
      </label>
      <DateField day={edit @day}/>
    </div>
    if books.owed.is_empty() {
      <p class="preview" role="status">"Nobody is owed anything."</p>
    } else {
      <div class="row">
        <button type="button" class="small" on.click={@left_out = []}>"Tick everyone"</button>
        <button
          type="button"
          class="small"
          on.click={@left_out = books.owed.map(owed => owed.farm)}
        >
          "Untick everyone"
        </button>
      </div>
      <div class="long-list"><Owed payday={@payday} left_out={edit @left_out}/></div>
      <p class="preview" role="status">
        "That's "
        <strong>{pesos(@total)}</strong>
        " in all, for {@payday.amounts.size.with_noun("farmer", "farmers")}."
      </p>
    }
  </FormDialog>
}

data Line { farm: Int, name: Text, owed: Int, gets: Int? }
pub Line is fields.Fields

const columns: List<Column> = [
  column("name", "Farmer", sortable: false, cell_class: "wrap"),
  column("owed", "Owed", sortable: false),
  column("gets", "Gets", sortable: false),
]

fn lines_for(payday: Payday) -> List<Line> {
  gets = Map.of(payday.amounts, amount => (amount.farm, amount.pesos))
  var lines = books.owed.map(owed => Line {
    farm: Int(owed.farm),
    name: books.season.name_of(owed.farm),
    owed: owed.pesos,
    gets: gets.get(owed.farm),
  })

  locale.sort_by(edit lines, line => line.name)
  lines
}

// It isn't in pages, so that nobody is paid unseen.
view Owed(payday: Payday, edit left_out: List<FarmId>) {
  live lines = lines_for(payday)
  live table = data_table.table(@lines, line => "{line.farm}", columns, query: on_one_page)

  fn tick(farm: FarmId, is_ticked: Bool) {
    @left_out.retain(other => other != farm)
    if not is_ticked { @left_out.push(farm) }
  }

  <data_table.Table table={@table} label="Farmers who are owed">
    view cell(line, field) {
      match field {
        "name" => <label>
          <input
            type="checkbox"
            aria-label="Pay {line.name}"
            checked={not @left_out.has(FarmId(line.farm))}
            on.change={tick(FarmId(line.farm), checked)}
          />
          {line.name}
        </label>
        "owed" => "{pesos(line.owed)}"
        else => if line.gets is some(amount) {
          <strong>{pesos(amount)}</strong>
        } else {
          <span class="muted">"Nothing"</span>
        }
      }
    }
  </data_table.Table>
}
