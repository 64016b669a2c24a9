import time
import ./amounts { Reading, ScaleWeight }
import ./board { Board }
import ./lots { Delivery, LotId, Weighing }
import ./shares { FarmId }

const day = time.Date.of(2026, 11, 2) else panic("that's a date")

fn delivered(weight: ScaleWeight) -> Board {
  var board = Board()
  board.deliver(day, Delivery { farm: FarmId(0), reading: Reading { weight, moisture: 12.0 } })
  board
}

// Weighs a lot again, and says whether that's held.
fn is_held_at(edit board: Board, id: LotId, weight: ScaleWeight) -> Bool {
  board.weigh(day, id, Weighing { work: :check, reading: Reading { weight, moisture: 12.0 } })
  board.lots[id].is_held()
}

// Which of these weighings of a delivery of 300 kg are held.
fn holds(weights: [ScaleWeight]) -> List<Bool> {
  var board = delivered(300.0), held = List<Bool>()
  for weight in weights { held.push(is_held_at(edit board, board.newest().id, weight)) }
  held
}

test "a gain of exactly 1% passes in steps, and more is held" {
  expect holds([301.0, 303.0]) == [false, false]
  expect holds([301.0, 300.0, 303.0]) == [false, false, false]
  expect holds([301.0, 303.1]) == [false, true]
}

test "each part of a split may gain just what's left of the 1%" {
  var board = delivered(300.0)
  expect not is_held_at(edit board, 0, 301.0)
  board.split(day, 1, 150.5)
  expect not is_held_at(edit board, 2, 151.5) and is_held_at(edit board, 3, 151.6)
}
