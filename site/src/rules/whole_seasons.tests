// These play generated seasons through to the last sale, and check what only shows from end to end.
import json
import ./account { account_of }
import ./amounts { Kilos, Percent, Reading, milligrams_per_tenth }
import ./balances { balances_of, season_total }
import ./entries { day }
import ./journal { Action }
import ./lots { Lot, Portion, Reason, Weighing }
import ./payroll { payments_csv }
import ./season { Season }
import ./shares { FarmId }
import ./totals { totals_of }
import ./trail { trail_of }

const farmers = 5

// A move's `pick` chooses among the lots that it could apply to.
data Move { kind: Kind, pick: u8, amount: u8 }
type Kind = deliver | combine | split | next_stage | check

fn play(first: Reading, moves: [Move]) -> Season {
  var season = Season("Generated")
  record(edit season, :deliver("Farmer 0", first))
  for move in moves {
    if action_for(season, move) is some(action) { record(edit season, action) }
  }

  while action_for(season, Move { kind: :next_stage, pick: 0, amount: 7 }) is some(action) {
    record(edit season, action)
  }

  season
}

// Gives a reason at once for any step that's held.
fn record(edit season: Season, action: Action) {
  season.record(day, action)
  if action is :weigh(id, _) and season.board.lots[id].is_held() {
    season.record(day, :accept(id, Reason { by: "Marta", text: "It was generated" }))
  }
}

fn action_for(season: Season, move: Move) -> Action? {
  (pick, amount) = (Int(move.pick), Int(move.amount))
  if move.kind == :deliver {
    return :deliver("Farmer {pick % farmers}", reading(100 + 7 * amount, 300 + pick))
  }

  free = season.board.lots.filter(lot => lot.is_free())
  lot = try free.get(pick % max(1, free.size))
  tenths = lot.coffee.weight / milligrams_per_tenth
  match move.kind {
    :combine => :combine([(try season.board.partners_of(lot).first()).id], lot.id)
    :split if tenths >= 100 => :split(lot.id, Kilos.units(tenths * (amount + 50) / 400))
    :check => :weigh(lot.id, Weighing { work: :check, reading: reading(tenths, 100 + amount) })
    :next_stage => to_next_stage(lot, tenths, amount)
    else => none
  }
}

fn to_next_stage(lot: Lot, tenths: Int, amount: Int) -> Action {
  match lot.stage {
    :receiving => :weigh(lot.id, Weighing {
      work: :drying,
      reading: reading(tenths * (500 + amount) / 1000, 110),
    })
    :drying => :weigh(lot.id, Weighing {
      work: :hulling,
      reading: reading(tenths * (700 + amount) / 1000, 110),
    })
    :hulling => {
      grades: List<Portion> = [
        Portion { grade: :supremo, weight: Kilos.units(tenths * 2 / 3 + 1) },
        Portion { grade: :pasilla, weight: Kilos.units(tenths / 4 + 1) },
      ]
      total = reading(grades.sum(portion => portion.weight.units), 110)
      :weigh(lot.id, Weighing { work: :grading, reading: total, grades })
    }
    else => :sell(lot.id, "Roaster", tenths * (2000 + amount) + 1)
  }
}

fn reading(tenths_of_a_kilo: Int, tenths_of_a_percent: Int) -> Reading {
  Reading {
    weight: Kilos.units(max(1, tenths_of_a_kilo)),
    moisture: Percent.units(tenths_of_a_percent),
  }
}

// Each farm's dry kilos in each lot, worked out in floats from nothing but the readings.
fn model_of(lots: [Lot]) -> List<List<F64>> {
  var mixes = List<List<F64>>()
  for lot in lots {
    poured = List.filled_by(farmers, farm => lot.sources.sum(source => mixes[source][farm]))
    mixes.push(match lot.origin {
      :delivered(delivery) => List.filled_by(farmers, farm => if FarmId(farm) == delivery.farm {
        dry_kilos(delivery.reading)
      } else {
        0.0
      })
      :weighed(step, _) => poured.map(kilos => kilos * dry_kilos(step.after) / poured.sum())
      :split(_) => poured.map(
        kilos => kilos * F64(lot.coffee.weight) / F64(lots[lot.sources[0]].coffee.weight)
      )
      :combined | :sold(_) => poured
    })
  }

  mixes
}

fn dry_kilos(read: Reading) -> F64 {
  F64(read.weight.units) / 10.0 * (1.0 - F64(read.moisture.units) / 1000.0)
}

// Rounding to a peso costs less than one, and rounding the steps to milligrams a little more.
test "every payment agrees with a plain model" (moves: List<Move>) {
  lots = play(reading(1000, 500), moves).board.lots
  for id, mix in model_of(lots) {
    :sold(sale) = lots[id].origin else continue
    for farm, kilos in mix {
      exact = F64(sale.proceeds) * kilos / mix.sum()
      expect (F64(sale.payments.of(FarmId(farm))) - exact).abs() < 1.5
    }
  }
}

test "the totals, the statements and the trails agree, and a backup changes nothing" (
  moves: List<Move>,
) {
  season = play(reading(1000, 500), moves)
  totals = totals_of(season.board)
  accounts = season.farms().map(farm => account_of(season.board, farm))
  loss = totals.loss
  expect totals.delivered == totals.sold + loss.water + loss.husk + loss.unexplained - loss.gained
  expect totals.in_process == 0
  expect accounts.sum(account => account.weight) == totals.delivered
  expect season_total(season).earned == totals.proceeds
  expect json.try_decode<Season>(json.encode(season)) == season

  for farm in season.farms() {
    trail = trail_of(season.board, farm)
    for stop in trail.stops.filter(stop => stop.lot.stage != :receiving) {
      inflows = trail.flows.filter(flow => flow.to == stop.lot.id)
      expect (inflows.sum(flow => flow.dry) - F64(stop.dry)).abs() < 1.0
      for flow in inflows {
        expect trail.stops.any(
          from => from.lot.id == flow.from and from.lot.stage.next == stop.lot.stage
        )
      }
    }
  }
}

// The season is played again with its first delivery watered, and every later reading the same. No
// lot is split but by grading, since the same kilos off a heavier lot would be different coffee.
test "a watered delivery never earns more by the end of a season" (moves: List<Move>, water: u8) {
  plain = play(reading(1000, 500), moves.filter(move => move.kind != :split))
  earned = balances_of(plain)[0].earned
  expect earned_with(plain, reading(1250, 600)) == earned
  expect earned_with(plain, reading(1000, 501 + Int(water))) <= earned
}

// The lot weighs the same with water in place of coffee, so this can be any delivery in any season.
test "water in place of coffee never earns more, in any delivery" (
  moves: List<Move>,
  pick: u8,
  water: u8,
) {
  plain = play(reading(1000, 500), warm_up + moves)
  entries = plain.journal.entries
  deliveries =
    List.filled_by(entries.size, at => at).filter(at => entries[at].action is :deliver(_, _))
  at = deliveries[Int(pick) % deliveries.size]
  :deliver(farmer, read) = entries[at].action else panic("it was picked as one")
  farm = plain.farm_named(farmer) else panic("she delivered")
  wet = reading(read.weight.units, min(800, read.moisture.units + 1 + Int(water)))
  expect earned_with(plain, wet, at: at) <= balances_of(plain)[Int(farm)].earned
}

// With these first, even a short season has a split lot that three farms are in.
const warm_up: List<Move> = [
  Move { kind: :deliver, pick: 1, amount: 90 },
  Move { kind: :deliver, pick: 2, amount: 200 },
  Move { kind: :combine, pick: 0, amount: 0 },
  Move { kind: :split, pick: 1, amount: 100 },
  Move { kind: :combine, pick: 1, amount: 0 },
  Move { kind: :split, pick: 1, amount: 30 },
]

// What a farmer would earn if her delivery in the entry `at` had had this reading.
fn earned_with(plain: Season, wet: Reading, at: Int = 0) -> Int {
  :deliver(farmer, _) = plain.journal.entries[at].action else panic("that isn't a delivery")
  var season = Season("Watered")
  for index, entry in plain.journal.entries {
    if entry.action is :accept(_, _) { continue }
    record(edit season, if index == at { :deliver(farmer, wet) } else { entry.action })
  }

  balances_of(season)[Int(season.farm_named(farmer) else panic("she delivered"))].earned
}

// lineage.stet proves the same of two boards that had the same steps. This shows that the same
// entries do lead to the same steps, with the same ones held.
test "water poured on any of the deliveries changes no hold and no payment" (
  moves: List<Move>,
  waters: List<u8>,
) {
  var plain = Season("Plain"), wet = Season("Watered")
  for at, move in [Move { kind: :deliver, pick: 0, amount: 0 }] + warm_up + moves {
    water = Int(waters.get(at) else 100) % 240
    (for_plain, for_wet) = actions_for(plain, wet, move, water) else continue
    record(edit plain, for_plain)
    record(edit wet, for_wet)
  }

  while action_for(plain, Move { kind: :next_stage, pick: 0, amount: 7 }) is some(action) {
    record(edit plain, action)
    record(edit wet, action)
  }

  expect wet.journal.entries.map(entry => entry.action is :accept(_, _))
    == plain.journal.entries.map(entry => entry.action is :accept(_, _))
  expect payments_csv(wet) == payments_csv(plain)
}

// Both deliveries have the same dry weight, and both splits take the same fraction.
fn actions_for(plain: Season, wet: Season, move: Move, water: Int) -> (Action, Action)? {
  action = try action_for(plain, move)
  match action {
    :deliver(farmer, read) => {
      (dry, scale) = (1000 - read.moisture.units, 4 + Int(move.amount) % 9)
      (
        :deliver(farmer, reading(scale * (dry - water), 1000 - dry)),
        :deliver(farmer, reading(scale * dry, 1000 - dry + water)),
      )
    }
    :split(id, _) => {
      light = plain.board.lots[id].coffee.weight / milligrams_per_tenth
      heavy = wet.board.lots[id].coffee.weight / milligrams_per_tenth
      parts =
        try List.filled_by(11, at => 12 - at).first_where(n => light % n == 0 and heavy % n == 0)
      taken = 1 + Int(move.amount) % (parts - 1)
      (
        :split(id, Kilos.units(light / parts * taken)),
        :split(id, Kilos.units(heavy / parts * taken)),
      )
    }
    else => (action, action)
  }
}

test "the same kilos off a watered lot are less coffee, and the rest is that much more" {
  var dry_left = List<List<Int>>()
  for first in [reading(2000, 500), reading(2500, 600)] {
    var season = Season("Test")
    record(edit season, :deliver("Ana", first))
    record(edit season, :split(0, 100.0))
    dry_left.push(season.board.cards_in(:receiving).map(lot => lot.coffee.dry.total / 1_000_000))
  }

  expect dry_left == [[50, 50], [60, 40]]
}

test "a merge leaves the board that one spelling all along would have" (
  moves: List<Move>,
  pick: u8,
  other: u8,
) {
  two = play(reading(1000, 500), warm_up + moves)
  count = two.farmers.size
  (farm, into) = (Int(pick) % count, (Int(pick) + 1 + Int(other) % (count - 1)) % count)
  var one = Season("One spelling"), merged = copy two.board
  merged.merge(FarmId(farm), FarmId(into))

  // The advances give the farms the same ids in both seasons.
  for name in two.farmers { one.record(day, :advance(name, 1)) }
  for entry in two.journal.entries {
    one.record(day, match entry.action {
      :deliver(name, read) if name == two.farmers[farm] => :deliver(two.farmers[into], read)
      else => entry.action
    })
  }

  expect merged == one.board

  // Only in a lot that had both spellings can anyone's payment be rounded another way.
  for id, lot in two.board.lots {
    if [farm, into].all(it => lot.coffee.dry.of(FarmId(it)) > 0) { continue }
    for at in 0..count {
      if at != farm and at != into {
        expect merged.lots[id].payment_to(FarmId(at)) == lot.payment_to(FarmId(at))
      }
    }
  }
}
