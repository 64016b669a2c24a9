import json
import ./balances { balances_of }
import ./board { Refusal }
import ./entries { day }
import ./lots { Reason }
import ./season { Season }
import ./three_farmers { excelso, graded, sold }

const ana = FarmId(0)
const bea = FarmId(1)
const caro = FarmId(2)
const reason = Reason { by: "Marta", text: "Same woman" }

test "only two different farmers can be merged, and a merged one can't be renamed" {
  var season = sold()
  season.record(day, :merge(caro, ana, reason))
  (farm, into) = each((caro, ana), (ana, caro), (bea, bea), (bea, FarmId(3)), (FarmId(-1), bea))
  expect season.record(day, :merge(farm, into, reason)) fails Refusal.cannot_merge
  expect season.record(day, :rename(caro, "Cleo")) fails Refusal.no_such_farm
}

test "a farmer who is merged in her turn takes along those who were merged into her" {
  var season = sold()
  season.record(day, :merge(caro, ana, reason))
  season.record(day, :merge(ana, bea, reason))
  expect season.farms() == [bea] and season.name_of(caro) == "Bea"
  expect balances_of(season).map(it => (it.earned, it.paid))
    == [(0, 0), (3_000_000, 1_200_000), (0, 0)]
  expect season.changes.all(change => change.concerns(season, bea))

  season.record(day, :rename(bea, "Caro"))
  expect season.farm_named("caro") == bea and season.farm_named("Ana") is none
}

test "a file whose merge has lost its reason isn't loaded" {
  var season = sold()
  season.record(day, :merge(caro, ana, reason))
  saved = json.encode(season)
  expect json.try_decode<Season>(saved) == season
  expect json.try_decode<Season>(saved.replace("Same woman", " ")) is none
}

// The exact shares are $500,002.50, $300,001.50 and $200,001, and Ana gets the odd peso in the tie.
// With Caro she has $700,003.50, so it's still hers. Bea with Caro has $500,002.50, and loses a
// tie.
test "a merge that needs no new rounding moves no peso" {
  var season = graded()
  season.record(day, :sell(excelso, "Roaster", 1_000_005))
  (into, earned) = each((ana, [700_004, 300_001, 0]), (bea, [500_003, 500_002, 0]))
  season.record(day, :merge(caro, into, reason))
  expect balances_of(season).map(it => it.earned) == earned
  expect season.changes[0].what is :merged(merge) and merge.rounded.is_empty()
}

// The exact shares are $500,001.50, $300,000.90 and $200,000.60, so Bea and Caro get the odd pesos.
// As one farmer they tie with Ana, who joined the lot first.
test "a merged share is rounded once, and the change lists each farmer whose earnings that moves" {
  var season = graded()
  season.record(day, :sell(excelso, "Roaster", 1_000_003))
  season.record(day, :merge(caro, bea, reason))
  expect season.changes[0].what is :merged(merge)
    and merge.rounded == [
      Rounded { farm: ana, was: 500_001, now: 500_002 },
      Rounded { farm: bea, was: 500_002, now: 500_001 },
    ]
  expect season.changes[0].concerns(season, ana)
}
