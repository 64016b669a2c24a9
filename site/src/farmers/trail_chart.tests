import test_tabs { BrowserTab, css }
import ../helpers { open_season }
import ../rules/amounts { Reading, ScaleWeight }
import ../rules/losses { Work }
import ../rules/lots { LotId, Portion, Reason, Weighing }
import ../rules/season { Season }
import ../rules/three_farmers { day }

with test_tabs

fn deliver(edit season: Season, farmer: Str) {
  season.record(day, :deliver(farmer, Reading { weight: 100.0, moisture: 12.0 }))
}

fn weigh(edit season: Season, id: LotId, work: Work, weight: ScaleWeight) {
  grades: List<Portion> = if work == :grading { [Portion { grade: :excelso, weight }] } else { [] }
  reading = Reading { weight, moisture: 12.0 }
  season.record(day, :weigh(id, Weighing { work, reading, grades }))
}

// The labels of the bars that the selector picks, each after its column's name.
fn bars(tab: BrowserTab, selector: Str) -> List<Text> {
  Stage.all.flat_map(stage => {
    in_column = "{selector}:has(rect[x='{column_x(stage).to_fixed(0)}']) text"
    tab.texts(css(in_column)).chunks(2).map(label => "{stage.label} | {label.join(" | ")}")
  })
}

test "the part of a delivery that's waiting is pale, and the rest leads to its sale" {
  var season = Season("Test harvest")
  deliver(edit season, "Ana")
  season.record(day, :split(0, 40.0))
  weigh(edit season, 1, :drying, 40.0)
  weigh(edit season, 3, :hulling, 32.8)
  weigh(edit season, 4, :grading, 32.8)
  season.record(day, :sell(5, "Roaster", 600_000))

  tab = open_season(season, "/?view=farmers&farm=0")
  expect bars(tab, ".waiting") == ["Receiving | Lot 1 | 52.8 kg"]
  expect bars(tab, ".stop:not(.waiting)") == [
    "Receiving | Lot 1 | 35.2 kg",
    "Drying | Lot 2 | 35.2 kg",
    "Hulling | Lot 2 | 28.9 kg",
    "Grading | Lot 2, Excelso | 28.9 kg",
    "Sold | Lot 2, Excelso | $600,000",
  ]
  expect tab.count(css(".ribbon")) == 4
}

test "a delivery that was weighed again is drawn at its new weight" {
  var season = Season("Test harvest")
  deliver(edit season, "Ana")
  weigh(edit season, 0, :check, 50.0)
  season.record(day, :accept(0, Reason { by: "Marta", text: "One sack, not two" }))

  tab = open_season(season, "/?view=farmers&farm=0")
  expect bars(tab, ".waiting") == ["Receiving | Lot 1 | 44.0 kg"] and tab.count(css(".stop")) == 1
}

test "each farmer in a pool that was partly dried has a pale bar in both stages" {
  var season = Season("Test harvest")
  for farmer in ["Ana", "Bea"] { deliver(edit season, farmer) }
  season.record(day, :combine([1], 0))
  season.record(day, :split(2, 80.0))
  weigh(edit season, 3, :drying, 80.0)

  tab = open_season(season, "/?view=farmers&farm={each(0, 1)}")
  expect bars(tab, ".waiting") == ["Receiving | Lot 1 | 52.8 kg", "Drying | Lot 3 | 35.2 kg"]
}
