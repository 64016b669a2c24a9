import random
import test_tabs { BrowserTab, css }
import ../helpers { open_season }
import ../rules/amounts { Kilos, Reading, ScaleWeight, milligrams_per_tenth }
import ../rules/entries { day, delivery, weighing }
import ../rules/losses { Work }
import ../rules/lots { LotId, Reason }
import ../rules/season { Season }

with test_tabs

fn deliver(edit season: Season, farmer: Str) { season.record(day, delivery(farmer, 100.0)) }

fn weigh(edit season: Season, id: LotId, work: Work, weight: ScaleWeight) {
  season.record(day, :weigh(id, weighing(work, weight)))
}

// The labels of the bars that the selector picks, each after its column's name.
fn bars(tab: BrowserTab, selector: Str) -> List<Text> {
  Stage.all.flat_map(stage => {
    in_column = "{selector}:has(rect[x='{column_x(stage).to_fixed(0)}']) text"
    tab.texts(css(in_column)).chunks(2).map(label => "{stage.label} | {label.join(" | ")}")
  })
}

test "the part of a delivery that's waiting is pale, and the rest leads to its sale" {
  var season = Season("Test harvest")
  deliver(edit season, "Ana")
  season.record(day, :split(0, 40.0))
  weigh(edit season, 1, :drying, 40.0)
  weigh(edit season, 3, :hulling, 32.8)
  weigh(edit season, 4, :grading, 32.8)
  season.record(day, :sell(5, "Roaster", 600_000))

  tab = open_season(season, "/?view=farmers&farm=0")
  expect bars(tab, ".waiting") == ["Receiving | Lot 1 | 52.8 kg"]
  expect bars(tab, ".stop:not(.waiting)") == [
    "Receiving | Lot 1 | 35.2 kg",
    "Drying | Lot 2 | 35.2 kg",
    "Hulling | Lot 2 | 28.9 kg",
    "Grading | Lot 2, Excelso | 28.9 kg",
    "Sold | Lot 2, Excelso | $600,000",
  ]
  expect tab.count(css(".ribbon")) == 4
}

test "a delivery that was weighed again is drawn at its new weight" {
  var season = Season("Test harvest")
  deliver(edit season, "Ana")
  weigh(edit season, 0, :check, 50.0)
  season.record(day, :accept(0, Reason { by: "Marta", text: "One sack, not two" }))

  tab = open_season(season, "/?view=farmers&farm=0")
  expect bars(tab, ".waiting") == ["Receiving | Lot 1 | 44.0 kg"] and tab.count(css(".stop")) == 1
}

test "each farmer in a pool that was partly dried has a pale bar in both stages" {
  var season = Season("Test harvest")
  for farmer in ["Ana", "Bea"] { deliver(edit season, farmer) }
  season.record(day, :combine([1], 0))
  season.record(day, :split(2, 80.0))
  weigh(edit season, 3, :drying, 80.0)

  tab = open_season(season, "/?view=farmers&farm={each(0, 1)}")
  expect bars(tab, ".waiting") == ["Receiving | Lot 1 | 52.8 kg", "Drying | Lot 3 | 35.2 kg"]
}

// Does one thing to a lot, or adds one. A hold is left as it is now and then.
fn act(edit season: Season, edit rng: random.Rng) {
  free = season.board.lots.filter(lot => lot.is_free())
  if free.is_empty() or rng.below(5) == 0 {
    return deliver(edit season, if rng.below(3) == 0 { "Bea" } else { "Ana" })
  }

  lot = free[rng.below(free.size)]
  tenths = lot.coffee.weight / milligrams_per_tenth
  less = Kilos.units(max(1, tenths * (1 + rng.below(9)) / 10))
  match rng.below(5) {
    0 if tenths > 1 => season.record(day, :split(lot.id, less))
    1 if season.board.partners_of(lot).first() is some(other) =>
      season.record(day, :combine([other.id], lot.id))
    2 => weigh(edit season, lot.id, :check, less)
    else => if Work.from_name(lot.stage.next?.name else "") is some(work) {
      weigh(edit season, lot.id, work, less)
    } else {
      season.record(day, :sell(lot.id, "Roaster", 600_000))
    }
  }

  if season.board.lots[lot.id].is_held() and rng.below(4) > 0 {
    season.record(day, :accept(lot.id, Reason { by: "Marta", text: "It was generated" }))
  }
}

test "at any point in a season, the pale bars are what her statement lists as in process" (
  seed: u64,
) {
  set_time_limit(2m)
  var season = Season("Generated"), rng = random.new(seed)
  deliver(edit season, "Ana")
  for _ in 0..rng.below(30) { act(edit season, edit rng) }

  tab = open_season(season, "/?view=farmers&farm=0")
  listed = tab.texts(css("section.waiting tbody td")).chunks(4)
  expect bars(tab, ".stop.waiting").sorted()
    == listed.map(cells => "{cells[1].replace(", held", "")} | {cells[0]} | {cells[2]}").sorted()
}

// Ana's first delivery is 88 kg dry and her second 44 kg, and a quarter of the pool is dried.
test "deliveries that were pooled and partly dried each lead to Drying with their part" {
  var season = Season("Test harvest")
  deliver(edit season, "Ana")
  season.record(day, :deliver("Ana", Reading { weight: 100.0, moisture: 56.0 }))
  season.record(day, :combine([1], 0))
  season.record(day, :split(2, 50.0))
  weigh(edit season, 3, :drying, 37.5)

  tab = open_season(season, "/?view=farmers&farm=0")
  expect bars(tab, ".stop:not(.waiting)")
    == ["Receiving | Lot 1 | 22.0 kg", "Receiving | Lot 2 | 11.0 kg"]
  expect bars(tab, ".waiting") == ["Receiving | Lot 1 | 99.0 kg", "Drying | Lot 3 | 33.0 kg"]
  expect tab.count(css(".ribbon")) == 2
}
