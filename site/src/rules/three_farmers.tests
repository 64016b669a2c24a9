// The season that the tests of paying begin from. Ana has half of it, Bea 30% and Caro 20%.
import ./amounts { Proceeds, Words }
import ./entries { day, delivery, take_to_sale, weighing }
import ./lots { LotId, Portion, Weighing }
import ./paydays { payday_for }
import ./season { Season }

// Their tags are 1 and 4.
pub const excelso: LotId = 9
pub const pasilla: LotId = 8

pub fn graded(first: Words = "Ana", third: Words = "Caro") -> Season {
  var season = Season("Test harvest")
  season.record(day, delivery(first, 100.0))
  season.record(day, delivery("Bea", 60.0))
  season.record(day, delivery(third, 40.0))
  season.record(day, :combine([1, 2], 0))
  season.record(day, :weigh(4, weighing(:drying, 200.0)))
  season.record(day, :weigh(5, weighing(:hulling, 164.0)))
  grades: List<Portion> = [
    Portion { grade: :excelso, weight: 123.0 },
    Portion { grade: :pasilla, weight: 41.0 },
  ]

  season.record(day, :weigh(6, Weighing { ..weighing(:grading, 164.0), grades }))
  season
}

// Ana is owed $1,000,000 and Bea $900,000, and Caro is $100,000 ahead.
pub fn sold() -> Season {
  var season = graded()
  season.record(day, :advance("Ana", 500_000))
  season.record(day, :advance("Caro", 700_000))
  season.record(day, :sell(excelso, "Roaster", 3_000_000))
  season
}

// Payday 1 has paid Ana and Bea in full.
pub fn paid() -> Season {
  var season = sold()
  season.record(day, :payday(payday_for(season, :one, [])))
  season
}

pub fn two_spellings() -> Season { graded(first: "Óscar Tovar", third: "Oscar Tovar") }

// Oscar Tovar is $300,000 ahead, and Óscar Tovar is owed $1,500,000.
pub fn advanced_to_one_spelling() -> Season {
  var season = two_spellings()
  season.record(day, :advance("Oscar Tovar", 900_000))
  season.record(day, :sell(excelso, "Roaster", 3_000_000))
  season
}

// A smaller season, in which Bea and one other farmer have half each of a single sale.
pub fn sold_in_halves(other: Words, proceeds: Proceeds) -> Season {
  var season = Season("Test harvest")
  season.record(day, delivery(other, 100.0))
  season.record(day, delivery("Bea", 100.0))
  season.record(day, :combine([1], 0))
  take_to_sale(edit season, 200.0, 164.0, proceeds)
  season
}

// Ana, Anna and Bea have earned $1,500,000, $900,000 and $600,000, and nothing has been paid.
pub fn ana_anna_and_bea() -> Season {
  var season = Season("Test harvest")
  season.record(day, delivery("Ana", 100.0))
  season.record(day, delivery("Anna", 60.0))
  season.record(day, delivery("Bea", 40.0))
  season.record(day, :combine([1, 2], 0))
  take_to_sale(edit season, 200.0, 164.0, 3_000_000)
  season
}
