// These play generated seasons through to the last sale, and check what only shows from end to end.
import json
import time
import ./account { account_of }
import ./amounts { Kilos, Percent, Reading, milligrams_per_tenth }
import ./losses { Work }
import ./lots { Lot, Portion, Reason, Weighing }
import ./season { Action, Season }
import ./shares { FarmId }
import ./totals { totals_of }
import ./trail { trail_of }

const day = time.Date.of(2026, 11, 2) else panic("that's a date")
const farmers = 5

// A move's `pick` chooses among the lots that it could apply to.
data Move { kind: Kind, pick: u8, amount: u8 }
type Kind = deliver | combine | split | advance | check

fn play(first: Reading, moves: [Move]) -> Season {
  var season = Season("Generated")
  record(edit season, :deliver("Farmer 0", first))
  for move in moves {
    if action_for(season, move) is some(action) { record(edit season, action) }
  }

  while action_for(season, Move { kind: :advance, pick: 0, amount: 7 }) is some(action) {
    record(edit season, action)
  }

  season
}

// Gives a reason at once for any step that's held.
fn record(edit season: Season, action: Action) {
  season.record(day, action)
  if action is :weigh(id, _) and season.board.lots[id].is_held() {
    season.record(day, :accept(id, Reason { by: "Marta", text: "It was generated" }))
  }
}

fn action_for(season: Season, move: Move) -> Action? {
  (pick, amount) = (Int(move.pick), Int(move.amount))
  if move.kind == :deliver {
    return :deliver("Farmer {pick % farmers}", reading(100 + 7 * amount, 300 + pick))
  }

  free = season.board.lots.filter(lot => lot.is_free())
  lot = try free.get(pick % max(1, free.size))
  tenths = lot.coffee.weight / milligrams_per_tenth
  match move.kind {
    :combine => :combine([(try season.board.partners_of(lot).first()).id], lot.id)
    :split if tenths >= 100 => :split(lot.id, Kilos.units(tenths * (amount + 50) / 400))
    :check => :weigh(lot.id, Weighing { work: :check, reading: reading(tenths, 100 + amount) })
    :advance => advance(lot, tenths, amount)
    else => none
  }
}

fn advance(lot: Lot, tenths: Int, amount: Int) -> Action {
  match lot.stage {
    :receiving => :weigh(lot.id, Weighing {
      work: :drying,
      reading: reading(tenths * (500 + amount) / 1000, 110),
    })
    :drying => :weigh(lot.id, Weighing {
      work: :hulling,
      reading: reading(tenths * (700 + amount) / 1000, 110),
    })
    :hulling => {
      grades: List<Portion> = [
        Portion { grade: :supremo, weight: Kilos.units(tenths * 2 / 3 + 1) },
        Portion { grade: :pasilla, weight: Kilos.units(tenths / 4 + 1) },
      ]
      total = reading(grades.sum(portion => portion.weight.units), 110)
      :weigh(lot.id, Weighing { work: :grading, reading: total, grades })
    }
    else => :sell(lot.id, "Roaster", tenths * (2000 + amount) + 1)
  }
}

fn reading(tenths_of_a_kilo: Int, tenths_of_a_percent: Int) -> Reading {
  Reading {
    weight: Kilos.units(max(1, tenths_of_a_kilo)),
    moisture: Percent.units(tenths_of_a_percent),
  }
}

// Each farm's dry kilos in each lot, worked out in floats from nothing but the readings.
fn model_of(lots: [Lot]) -> List<List<F64>> {
  var mixes = List<List<F64>>()
  for lot in lots {
    poured = List.filled_by(farmers, farm => lot.sources.sum(source => mixes[source][farm]))
    mixes.push(match lot.origin {
      :delivered(delivery) => List.filled_by(farmers, farm => if FarmId(farm) == delivery.farm {
        dry_kilos(delivery.reading)
      } else {
        0.0
      })
      :weighed(step, _) => poured.map(kilos => kilos * dry_kilos(step.after) / poured.sum())
      :split => poured.map(
        kilos => kilos * F64(lot.coffee.weight) / F64(lots[lot.sources[0]].coffee.weight)
      )
      :combined | :sold(_) => poured
    })
  }

  mixes
}

fn dry_kilos(read: Reading) -> F64 {
  F64(read.weight.units) / 10.0 * (1.0 - F64(read.moisture.units) / 1000.0)
}

// Rounding to a peso costs less than one, and rounding the steps to milligrams a little more.
test "every payment agrees with a plain model" (moves: List<Move>) {
  lots = play(reading(1000, 500), moves).board.lots
  for id, mix in model_of(lots) {
    :sold(sale) = lots[id].origin else continue
    for farm, kilos in mix {
      exact = F64(sale.proceeds) * kilos / mix.sum()
      expect (F64(sale.payments.of(FarmId(farm))) - exact).abs() < 1.5
    }
  }
}

test "the totals, the statements and the trails agree, and a backup changes nothing" (
  moves: List<Move>,
) {
  season = play(reading(1000, 500), moves)
  totals = totals_of(season.board)
  accounts = season.farms().map(farm => account_of(season.board, farm))
  expect totals.delivered == totals.sold + totals.loss.total() and totals.in_process == 0
  expect accounts.sum(account => account.weight) == totals.delivered
  expect accounts.sum(account => account.earned) == totals.proceeds
  expect json.try_decode<Season>(json.encode(season)) == season

  for farm in season.farms() {
    trail = trail_of(season.board, farm)
    for stop in trail.stops.filter(stop => stop.lot.stage != :receiving) {
      inflows = trail.flows.filter(flow => flow.to == stop.lot.id)
      expect (inflows.sum(flow => flow.dry) - stop.dry).abs() < 1.0
      for flow in inflows {
        expect trail.stops.any(
          from => from.lot.id == flow.from and from.lot.stage.next == stop.lot.stage
        )
      }
    }
  }
}

// The season is played again with one delivery watered, and every later reading the same. No lot is
// split but by grading, since the same kilos off a wetter lot would be different coffee.
test "a watered delivery never earns more by the end of a season" (moves: List<Move>, water: u8) {
  plain = play(reading(1000, 500), moves.filter(move => move.kind != :split))
  earned = account_of(plain.board, FarmId(0)).earned
  expect earned_with(plain, reading(1250, 600)) == earned
  expect earned_with(plain, reading(1000, 501 + Int(water))) <= earned
}

fn earned_with(plain: Season, first: Reading) -> Int {
  var season = Season("Watered")
  record(edit season, :deliver("Farmer 0", first))
  for entry in plain.journal.entries[1..] {
    if entry.action is not :accept(_, _) { record(edit season, entry.action) }
  }

  account_of(season.board, FarmId(0)).earned
}
