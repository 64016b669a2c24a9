// The log of weighings, with each one's losses and any reason that was given.
import fields
import icons { Icon }
import locale
import time
import extra/data_table { Column, column }
import ../books
import ../desk
import ../parts/change_table { ChangeTable }
import ../parts/figures { kg, percent }
import ../rules/amounts { Percent, milligrams }
import ../rules/losses { Loss, Step, Work, allowed_gain, total_of }
import ../rules/weighings { Outcome, Record, weighings_in }

data Line {
  index: Int,
  day: time.Date,
  tag: Int,
  work: Text,
  before: Int,
  after: Int,
  loss: Loss,
  dry_lost: Percent,
  allowance: Text,
}

pub Line is fields.Fields

const columns: List<Column> = [
  column("day", "Date"),
  column("tag", "Lot"),
  column("work", "Step"),
  column("before", "Before"),
  column("after", "After"),
  column("loss.water", "Water"),
  column("loss.husk", "Husk"),
  column("loss.unexplained", "Unexplained"),
  column("dry_lost", "Dry loss"),
  column("allowance", "Allowance", sortable: false, numeric: true),
  column("outcome", "Outcome", cell_class: "wrap", has_data: false),
]

fn line_for(index: Int, record: Record) -> Line {
  step = record.step
  Line {
    index,
    day: record.day,
    tag: record.tag,
    work: step.work.label,
    before: step.before.weight,
    after: milligrams(step.after.weight),
    loss: step.loss(),
    dry_lost: step.dry_lost_percent(),
    allowance: limits_of(step),
  }
}

// What the step was judged by, which needn't be today's allowance.
fn limits_of(step: Step) -> Text {
  most = percent(step.allowance())
  if step.least_loss() is some(least) { return "{percent(least)} to {most}" }
  if step.dry_lost() < 0 { "{most}, or {percent(allowed_gain)} gain" } else { most }
}

pub view LossesScreen() {
  live records = weighings_in(books.season)
  live lines = List.filled_by(@records.size, index => line_for(index, @records[index]))
  live table = data_table.table(@lines, line => "{line.index}", columns)

  <main class="flow ledger">
    <title>"Losses · Coffee Lot Shares"</title>
    <header>
      <hgroup>
        <h1>"Losses"</h1>
        <p>
          "Water is what the moisture readings account for. Whatever else is missing, apart from husk, is unexplained."
        </p>
      </hgroup>
      <button on.click={desk.open(:allowances(books.board.allowances))}>
        <Icon name={icons.sliders_horizontal}/>"Allowances"
      </button>
    </header>
    <dl class="stats">
      for work in Work.all key work { <Unexplained work={work} records={@records}/> }
    </dl>
    <div class="card weighings">
      <data_table.Table
        table={@table}
        label="Weighings"
        empty="Each weighing is listed here, from the first lot that's dried."
      >
        view cell(line, field) {
          match field {
            "day" => "{locale.date(line.day, :month_and_day)}"
            "tag" => "{line.tag}"
            "work" => "{line.work}"
            "before" => "{kg(line.before)}"
            "after" => "{kg(line.after)}"
            "loss.water" => "{kg(line.loss.water)}"
            "loss.husk" => "{kg(line.loss.husk)}"
            "loss.unexplained" => <strong>{kg(line.loss.unexplained)}</strong>
            "dry_lost" => "{percent(line.dry_lost)}"
            "allowance" => "{line.allowance}"
            else => if @records.get(line.index) is some(record) {
              <OutcomeNote outcome={record.outcome}/>
            }
          }
        }
      </data_table.Table>
      if @table.page_count > 1 { <data_table.Footer table={@table}/> }
    </div>
    if not books.season.changes.is_empty() {
      <section class="changes">
        <h2>"Changes"</h2>
        <div class="card"><ChangeTable changes={books.season.changes}/></div>
      </section>
    }
  </main>
}

view Unexplained(work: Work, records: [Record]) {
  live counted = records.filter(record => record.step.work == work and record.counts())
  live total = total_of(@counted.map(record => record.step.loss()))

  <div>
    <dt>"{work.label}, unexplained"</dt>
    <dd>{kg(@total.unexplained)}</dd>
    if @total.gained > 0 { <dd>"Gained {kg(@total.gained)}"</dd> }
    <dd class="muted">
      "{@counted.size.with_noun("step", "steps")} · allowance {percent(books.board.allowances.of(work))}"
    </dd>
  </div>
}

view OutcomeNote(outcome: Outcome) {
  match outcome {
    :allowed => <span class="muted">"Allowed"</span>
    :held => <span class="badge warning">"Held"</span>
    :accepted(_) => <span class="badge success">"Accepted"</span>
    :discarded(_) => <span class="badge">"Discarded"</span>
    :taken_back(_) => <span class="badge">"Taken back"</span>
  }
  if outcome is :accepted(reason) | :discarded(reason) | :taken_back(reason) {
    <span class="reason">" {reason.by}: “{reason.text}”"</span>
  }
}
