// The changes to what was settled before, from the newest.
import fields
import locale
import time
import extra/data_table { Column, column }
import ../books
import ../rules/changes { Change, Changed, Merge }
import ../rules/handouts { sums_taken_back }
import ../rules/losses { Work }
import ../rules/payouts { PayTakenBack, Payout }
import ../rules/season { Season }
import ../rules/shares { FarmId, Shares }
import ./figures { kg, percent, pesos }
import ./paging { on_one_page }

data Line { index: Int, day: time.Date, what: Text, by: Text, reason: Text }
pub Line is fields.Fields

const columns: List<Column> = [
  column("day", "Date", sortable: false),
  column("what", "Change", sortable: false, cell_class: "wrap"),
  column("figures", "Before and after", cell_class: "wrap", has_data: false),
  column("by", "Name", sortable: false),
  column("reason", "Reason", sortable: false, cell_class: "wrap"),
]

// On a farm's statement it has what the change did to her payment, and isn't in pages.
pub view ChangeTable(changes: [Change], farm: FarmId? = none) {
  live lines =
    List.filled_by(changes.size, at => line_for(books.season, at, changes[at])).reversed()
  live table = data_table.table(
    @lines,
    line => "{line.index}",
    columns,
    query: if farm is none { none } else { on_one_page },
  )

  <data_table.Table table={@table} label="Changes">
    view cell(line, field) {
      match field {
        "day" => "{locale.date(line.day)}"
        "what" => "{line.what}"
        "by" => "{line.by}"
        "reason" => <span class="reason">{line.reason}</span>
        else => if changes.get(line.index) is some(change) {
          <div>
            for at, figure in figures_of(books.season, change.what, farm) key at {
              <div>{figure}</div>
            }
          </div>
        }
      }
    }
  </data_table.Table>
  if @table.page_count > 1 { <data_table.Footer table={@table}/> }
}

fn line_for(season: Season, index: Int, change: Change) -> Line {
  Line {
    index,
    day: change.day,
    what: describe(season, change.what),
    by: change.reason?.by else "",
    reason: if change.reason is some(given) { "“{given.text}”" } else { "No reason recorded" },
  }
}

fn describe(season: Season, what: Changed) -> Text {
  match what {
    :canceled(id) => {
      lot = season.board.lots[id]
      :delivered(delivery) = lot.origin else panic("only a delivery can be canceled")
      "Canceled delivery from {season.name_of(delivery.farm)}: {lot.title()}"
    }
    :corrected(id, _, _) => "Corrected sale: {season.board.lots[id].title()}"
    :allowances(_, _) => "Changed allowances"
    :voided(payout) => "Voided for {season.name_of(payout.farm)}: {dated(payout)}"
    :merged(merge) => "Merged {merge.names.dropped} into {merge.names.kept}"
    :taken_back(gone, _) => match gone.act() {
      :paid(_) => "Taken back: {dated(gone.lines[0].payout)}"
      :voided(_) => "Void taken back: {dated(gone.lines[0].payout)}"
      :merged(names) => "Merge taken back: {names.dropped} into {names.kept}"
    }
  }
}

fn dated(payout: Payout) -> Text { "{payout.occasion.title()}, {locale.date(payout.day)}" }

// Each figure that changed, as in "Drying: 2.0% to 3.0%".
fn figures_of(season: Season, what: Changed, farm: FarmId?) -> List<Text> {
  var figures = List<(Text, Text, Text)>()
  match what {
    :canceled(id) => figures.push(("Delivered", kg(season.board.lots[id].coffee.weight), kg(0)))
    :corrected(_, was, now) => {
      figures.push(("Buyer", was.buyer, now.buyer))
      figures.push(("Proceeds", pesos(was.proceeds), pesos(now.proceeds)))
      if farm is some(hers) {
        (before, after) =
          (her_payment(season, was.payments, hers), her_payment(season, now.payments, hers))
        figures.push(("Your payment", pesos(before), pesos(after)))
      }
    }
    :allowances(was, now) => {
      for work in Work.all {
        figures.push((work.label, percent(was.of(work)), percent(now.of(work))))
      }

      figures.push(("Expected husk", percent(was.husk), percent(now.husk)))
    }
    :voided(payout) => figures.push(("Amount", pesos(payout.pesos), pesos(0)))
    :merged(merge) => figures = merge_figures(season, merge, farm)
    :taken_back(gone, farms) => {
      :merged(names) = gone.act() else return amounts_in(season, gone, farms)
      for line in gone.lines {
        amount = "{if line.payout.voided is none { "" } else { "void " }}{pesos(line.payout.pesos)}"
        figures.push(("{dated(line.payout)}, {amount}", names.kept, names.dropped))
      }
    }
  }

  figures.filter(((_, was, now)) => was != now).map(((name, was, now)) => "{name}: {was} to {now}")
}

// A farm's part of payments from before a merge is that of all its spellings.
fn her_payment(season: Season, payments: Shares, hers: FarmId) -> Int {
  payments.amounts.map((farm, pesos) => if season.farm_now(farm) == hers { pesos } else { 0 }).sum()
}

// A statement has only its own farmer's earnings.
fn merge_figures(season: Season, merge: Merge, farm: FarmId?) -> List<(Text, Text, Text)> {
  var figures: List<(Text, Text, Text)> = [("Name", merge.names.dropped, merge.names.kept)]
  for line in merge.rounded {
    if farm is some(hers) and season.farm_now(line.farm) != hers { continue }
    whose = if farm is none { "{season.name_of(line.farm)}'s" } else { "Your" }
    figures.push(("{whose} earnings, by rounding", pesos(line.was), pesos(line.now)))
  }

  figures
}

// Each farmer's amount, by name, and the reason that a void had.
fn amounts_in(season: Season, gone: PayTakenBack, farms: Size) -> List<Text> {
  sums = sums_taken_back(season, gone, farms)
  var names = sums.keys()
  locale.sort_by(edit names, name => name)
  names.map(name => if gone.act() is :voided(given) {
    "{name}: {pesos(0)} to {pesos(sums[name].pesos)}. {given.by} had voided it: “{given.text}”"
  } else {
    "{name}: {pesos(sums[name].pesos)} to {pesos(0)}"
  })
}
