import ./amounts { Moisture, Reading }
import ./entries { day, weighing }
import ./lots { Portion }

const ana = FarmId(0)
const bea = FarmId(1)

fn delivery(farm: FarmId, weight: ScaleWeight, moisture: Moisture) -> Delivery {
  Delivery { farm, reading: Reading { weight, moisture } }
}

// Lot 2 has 60 kg of Ana's dry coffee and 40 kg of Bea's, though both brought 100 kg.
fn pooled() -> Board {
  var board = Board()
  board.deliver(day, delivery(ana, 100.0, 40.0))
  board.deliver(day, delivery(bea, 100.0, 60.0))
  board.combine(day, 1, 0)
  board
}

// Each card's tag and weight, and then Ana's and Bea's dry weight in it, in grams.
fn cards(board: Board) -> List<(Int, Int, Int, Int)> {
  board.lots.filter(lot => lot.is_on_board()).map(lot => {
    dry = lot.coffee.dry
    (lot.tag, lot.coffee.weight / 1000, dry.of(ana) / 1000, dry.of(bea) / 1000)
  })
}

test "combined lots are shared by dry weight" {
  expect cards(pooled()) == [(1, 200_000, 60_000, 40_000)]
}

test "both parts of a split have the same mix" {
  var board = pooled()
  board.split(day, 2, 50.0)
  expect cards(board) == [(3, 50_000, 15_000, 10_000), (1, 150_000, 45_000, 30_000)]
}

test "a split has to leave something" {
  var board = pooled()
  expect board.split(day, 2, 200.0) fails Refusal.too_much
}

test "a lot can't be used twice, or join itself" {
  var board = pooled()
  expect board.combine(day, 0, 2) fails Refusal.gone
  expect board.combine(day, 2, 2) fails Refusal.cannot_join
  expect board.split(day, 9, 1.0) fails Refusal.gone
}

test "only an untouched delivery can be canceled" {
  var board = pooled()
  expect board.cancel(2) fails Refusal.processed
  board.deliver(day, delivery(ana, 10.0, 50.0))
  board.cancel(3)
  expect cards(board) == cards(pooled())
}

const spill = Reason { by: "Marta", text: "A bed tipped over" }

// Lot 2 is held, having lost a tenth of its dry weight in drying.
fn held() -> Board {
  var board = pooled()
  board.weigh(day, 2, weighing(:drying, 100.0, moisture: 10.0))
  board
}

test "a step over its allowance changes nothing until there's a reason" {
  var board = held()
  expect board.lots[2].is_held() and cards(board) == cards(pooled())
  board.accept(2, spill)
  expect cards(board) == [(1, 100_000, 54_000, 36_000)]
  expect board.newest().stage == :drying
}

test "there's no way round a hold" {
  var board = held()
  board.deliver(day, delivery(ana, 10.0, 50.0))
  board.set_allowances(Allowances { drying: 50.0 })
  expect board.weigh(day, 2, weighing(:drying, 111.1, moisture: 10.0)) fails Refusal.held
  expect board.split(day, 2, 1.0) fails Refusal.held
  expect board.combine(day, 3, 2) fails Refusal.held
  expect board.sell(day, 2, "Roaster", 1) fails Refusal.held
}

test "a discarded weighing stays on record, and frees the lot as it was" {
  var board = held()
  board.discard(2, spill)
  expect board.lots == pooled().lots and board.discards.size == 1
  expect board.accept(2, spill) fails Refusal.not_held
}

test "a loss stays with the farms that were in the lot" {
  var board = pooled()
  board.split(day, 2, 100.0)
  board.deliver(day, delivery(bea, 100.0, 50.0))
  board.weigh(day, 5, weighing(:check, 50.0, moisture: 50.0))
  board.accept(5, spill)
  board.combine(day, 6, 4)
  expect cards(board) == [(3, 100_000, 30_000, 20_000), (1, 150_000, 30_000, 45_000)]
}

test "a lot goes through every stage, and each grade is sold by itself" {
  var board = pooled()
  expect board.weigh(day, 2, weighing(:hulling, 100.0, moisture: 12.0)) fails Refusal.out_of_order
  board.weigh(day, 2, weighing(:drying, 125.0, moisture: 20.0))
  board.weigh(day, 3, weighing(:hulling, 100.0, moisture: 20.0))
  expect board.sell(day, 4, "Roaster", 1) fails Refusal.out_of_order

  grades: List<Portion> = [
    Portion { grade: :supremo, weight: 75.0 },
    Portion { grade: :pasilla, weight: 25.0 },
  ]
  board.weigh(day, 4, Weighing {
    work: :grading,
    reading: Reading { weight: 100.0, moisture: 20.0 },
    grades,
  })

  expect cards(board) == [(3, 25_000, 12_000, 8_000), (1, 75_000, 36_000, 24_000)]
  expect board.combine(day, 6, 7) fails Refusal.cannot_join

  board.sell(day, 7, "Roaster", 1_000_001)
  :sold(sale) = board.newest().origin else panic("it was sold")
  expect board.newest().grade == :supremo
  expect sale.payments.ranked() == [(ana, 600_001), (bea, 400_000)]
  expect board.split(day, 8, 1.0) fails Refusal.sold
}

test "a held grading leaves each grade with its own weight and the same mix, once it's accepted" {
  var board = pooled()
  board.weigh(day, 2, weighing(:drying, 125.0, moisture: 20.0))
  board.weigh(day, 3, weighing(:hulling, 100.0, moisture: 20.0))
  grades: List<Portion> = [
    Portion { grade: :excelso, weight: 50.0 },
    Portion { grade: :consumo, weight: 20.0 },
    Portion { grade: :pasilla, weight: 10.0 },
  ]
  board.weigh(day, 4, Weighing {
    work: :grading,
    reading: Reading { weight: 80.0, moisture: 10.0 },
    grades,
  })

  board.accept(4, spill)
  expect cards(board)
    == [(3, 20_000, 10_800, 7_200), (4, 10_000, 5_400, 3_600), (1, 50_000, 27_000, 18_000)]
  expect board.cards_in(:grading).map(lot => lot.title())
    == ["Lot 1, Excelso", "Lot 3, Consumo", "Lot 4, Pasilla"]
}

test "a merge gives one farm the other's part of every lot, and a held lot stays held" {
  var board = pooled()
  board.split(day, 2, 50.0)
  board.weigh(day, 3, weighing(:drying, 20.0, moisture: 10.0))
  board.merge(bea, ana)
  expect cards(board) == [(3, 50_000, 25_000, 0), (1, 150_000, 75_000, 0)]
  expect board.lots[3].is_held() and board.lots.all(lot => lot.coffee.dry.amounts.keys() == [ana])

  board.accept(3, Reason { by: "Marta", text: "A sack split" })
  expect board.newest().lost_by(ana) == 7_000_000
}
