import ./amounts { Moisture, Reading }

const day = time.Date.of(2026, 11, 2) else panic("that's a date")
const ana = FarmId(0)
const bea = FarmId(1)

fn delivery(farm: FarmId, weight: ScaleWeight, moisture: Moisture) -> Delivery {
  Delivery { farm, reading: Reading { weight, moisture } }
}

// Lot 2 has 60 kg of Ana's dry coffee and 40 kg of Bea's, though both brought 100 kg.
fn pooled() -> Board {
  var board = Board()
  board.deliver(day, delivery(ana, 100.0, 40.0))
  board.deliver(day, delivery(bea, 100.0, 60.0))
  board.combine(day, 1, 0)
  board
}

// Each card's tag and weight, and then Ana's and Bea's dry weight in it, in grams.
fn cards(board: Board) -> List<(Int, Int, Int, Int)> {
  board.lots.filter(lot => lot.is_on_board()).map(lot => {
    dry = lot.coffee.dry
    (lot.tag, lot.coffee.weight / 1000, dry.of(ana) / 1000, dry.of(bea) / 1000)
  })
}

test "combined lots are shared by dry weight" {
  expect cards(pooled()) == [(1, 200_000, 60_000, 40_000)]
}

test "both parts of a split have the same mix" {
  var board = pooled()
  board.split(day, 2, 50.0)
  expect cards(board) == [(1, 150_000, 45_000, 30_000), (3, 50_000, 15_000, 10_000)]
}

test "a split has to leave something" {
  var board = pooled()
  expect board.split(day, 2, 200.0) fails Refusal.too_much
}

test "a lot can't be used twice, or join itself" {
  var board = pooled()
  expect board.combine(day, 0, 2) fails Refusal.gone
  expect board.combine(day, 2, 2) fails Refusal.cannot_join
  expect board.split(day, 9, 1.0) fails Refusal.gone
}

test "only an untouched delivery can be canceled" {
  var board = pooled()
  expect board.cancel(2) fails Refusal.processed
  board.deliver(day, delivery(ana, 10.0, 50.0))
  board.cancel(3)
  expect cards(board) == cards(pooled())
}
