import random
import ./amounts { Kilos, Moisture, Reading, ScaleWeight }
import ./board { Board }
import ./entries { day, weighing }
import ./losses { Allowances }
import ./lots { Delivery, LotId, Reason }
import ./shares { FarmId }

const spill = Reason { by: "Marta", text: "A bed tipped over" }

fn delivered(weight: ScaleWeight, moisture: Moisture = 12.0) -> Board {
  var board = Board()
  board.deliver(day, Delivery { farm: FarmId(0), reading: Reading { weight, moisture } })
  board
}

// Weighs a lot again at the first delivery's moisture, and says whether that's held. Without an id,
// it's the newest lot.
fn is_held_at(edit board: Board, weight: ScaleWeight, id: LotId? = none) -> Bool {
  :delivered(first) = board.lots[0].origin else panic("a board begins with a delivery")
  lot = id else board.newest().id
  board.weigh(day, lot, weighing(:check, weight, moisture: first.reading.moisture))
  board.lots[lot].is_held()
}

test "small gains add up, to 1% and no further" {
  var board = delivered(200.0, moisture: 50.0)
  expect not is_held_at(edit board, 201.0) and not is_held_at(edit board, 202.0)
  expect not is_held_at(edit board, 202.0) and is_held_at(edit board, 202.1)
}

test "a gain is measured from the lowest reading" {
  var board = delivered(200.0, moisture: 50.0)
  expect not is_held_at(edit board, 199.0) and not is_held_at(edit board, 200.9)
  expect not is_held_at(edit board, 200.0) and not is_held_at(edit board, 200.9)
  expect is_held_at(edit board, 201.0)
}

test "splitting a lot, or pouring it into a larger one, doesn't let it gain again" {
  var board = delivered(200.0, moisture: 50.0)
  expect not is_held_at(edit board, 202.0)
  board.split(day, 1, 2.0)
  expect is_held_at(edit board, 200.1)
  board.discard(3, spill)
  board.deliver(day, Delivery {
    farm: FarmId(1),
    reading: Reading { weight: 1000.0, moisture: 50.0 },
  })

  board.combine(day, 2, 4)
  expect is_held_at(edit board, 1002.1)
}

test "an accepted reason starts the gains afresh" {
  var board = delivered(200.0, moisture: 50.0)
  expect is_held_at(edit board, 300.0)
  board.accept(0, spill)
  expect not is_held_at(edit board, 303.0) and is_held_at(edit board, 303.1)
}

// Which of these weighings of a delivery of 300 kg are held.
fn holds(weights: [ScaleWeight]) -> List<Bool> {
  var board = delivered(300.0), held = List<Bool>()
  for weight in weights { held.push(is_held_at(edit board, weight)) }
  held
}

test "a gain of exactly 1% passes in steps, and more is held" {
  expect holds([301.0, 303.0]) == [false, false]
  expect holds([301.0, 300.0, 303.0]) == [false, false, false]
  expect holds([301.0, 303.1]) == [false, true]
}

test "each part of a split may gain just what's left of the 1%" {
  var board = delivered(300.0)
  expect not is_held_at(edit board, 301.0, id: 0)
  board.split(day, 1, 150.5)
  expect not is_held_at(edit board, 151.5, id: 2) and is_held_at(edit board, 151.6, id: 3)
}

// Weighs a lot again at so many tenths of a kilo, which has to pass, and returns the new lot.
fn reweigh(edit board: Board, id: LotId, tenths: Int) -> LotId {
  expect not is_held_at(edit board, Kilos.units(tenths), id: id)
  board.newest().id
}

// `lowest` is what the newest lot would weigh without its gains. It stays a multiple of 10 kg, so
// that 1% more can be read on the scale.
test "whatever way coffee takes to a gain of 1%, that passes and 0.1 kg more doesn't" (seed: u64) {
  var rng = random.new(seed)
  var lowest = 100 * (2 + rng.below([5, 500, 5000][rng.below(3)])), tenths = lowest
  var board = delivered(Kilos.units(lowest))
  board.set_allowances(Allowances { check: 50.0 })
  for _ in 0..rng.below(40) {
    id = board.newest().id
    match rng.below(8) {
      // It's split anywhere, both parts are weighed, and they're poured together again.
      0 => {
        part = 1 + rng.below(tenths - 1)
        board.split(day, id, Kilos.units(part))
        first = reweigh(edit board, id + 1, part)
        second = reweigh(edit board, id + 2, tenths - part)
        board.combine(day, first, second)
      }
      1 if tenths % 2 == 0 and lowest % 200 == 0 => {
        (tenths, lowest) = (tenths / 2, lowest / 2)
        board.split(day, id, Kilos.units(tenths))
      }
      2 if lowest < 1_000_000 => {
        reading = Reading { weight: Kilos.units(2 * tenths), moisture: 12.0 }
        board.deliver(day, Delivery { farm: FarmId(1), reading })
        board.combine(day, id, id + 1)
        (tenths, lowest) = (3 * tenths, 3 * lowest)
      }
      3 if lowest > 200 => {
        lowest -= 100
        tenths = lowest
        _ = reweigh(edit board, id, tenths)
      }
      else => {
        tenths = lowest + rng.below(lowest / 100 + 1)
        _ = reweigh(edit board, id, tenths)
      }
    }
  }

  most = lowest + lowest / 100
  last = reweigh(edit board, board.newest().id, most)
  expect is_held_at(edit board, Kilos.units(most + 1), id: last)
}

// The limit was worked out apart from the page, in a fraction of 28 digits.
test "gains in several of the largest lots are rounded, and still end at 1%" {
  var board = delivered(990_000.1)
  for tenths in [9_924_667, 9_849_161, 9_773_489, 9_690_593] {
    id = reweigh(edit board, board.newest().id, tenths)
    board.split(day, id, 10_000.0)
  }

  expect board.newest().coffee.gain.lowest == finest
  last = reweigh(edit board, board.newest().id, 9_597_433)
  expect is_held_at(edit board, Kilos.units(9_597_434), id: last)
}
