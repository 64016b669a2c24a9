import ./amounts { Reading, ScaleWeight, Words }
import ./entries { day }
import ./lots { Portion, Reason, Weighing }

const header = "\u{feff}Date,Lot,Grade,Buyer,Farmer,Pesos\r\n"

fn reading(weight: ScaleWeight) -> Reading { Reading { weight, moisture: 10.0 } }

// The first farmer has a quarter of the Pasilla, whose id is 6, and of the Supremo, whose id is 7.
fn graded(first: Words, second: Words) -> Season {
  var season = Season("Test")
  season.record(day, :deliver(first, reading(25.0)))
  season.record(day, :deliver(second, reading(75.0)))
  season.record(day, :combine([1], 0))
  season.record(day, :weigh(2, Weighing { work: :drying, reading: reading(100.0) }))
  season.record(day, :weigh(3, Weighing { work: :hulling, reading: reading(80.0) }))
  grades: List<Portion> = [
    Portion { grade: :supremo, weight: 60.0 },
    Portion { grade: :pasilla, weight: 20.0 },
  ]
  season.record(day, :weigh(4, Weighing { work: :grading, reading: reading(80.0), grades }))
  season
}

test "a season with no sales has only the header" {
  expect payments_csv(Season("Test")) == header and payments_csv(graded("Ana", "Bea")) == header
}

test "a corrected sale is paid once, on the day that it sold, to the names that farmers have now" {
  var season = graded("Ana", "Bea")
  season.record(day.plus_days(1) else day, :sell(7, "Roaster", 9_000))
  season.record(day.plus_days(2) else day, :sell(6, "Mill", 101))
  reason = Reason { by: "Marta", text: "It was another sale" }
  season.record(day.plus_days(3) else day, :correct_sale(8, "Exporter", 1_000_003), reason: reason)
  season.record(day, :rename(FarmId(0), "Ana María"))
  expect payments_csv(season)
    == header
      + "2026-11-03,1,Supremo,Exporter,Bea,750002\r\n"
      + "2026-11-03,1,Supremo,Exporter,Ana María,250001\r\n"
      + "2026-11-04,3,Pasilla,Mill,Bea,76\r\n"
      + "2026-11-04,3,Pasilla,Mill,Ana María,25\r\n"
}

test "a name can't add a cell or a row, or run as a formula" {
  var season = graded("=1+1", "Peña, \"Toño\"\n2026-11-02,1,,,Eve,9")
  season.record(day, :sell(7, "@Roaster", 4))
  expect csv.rows(payments_csv(season), ',')[1..].map(row => row[3..].join(" | "))
    == ["'@Roaster | Peña, \"Toño\"\n2026-11-02,1,,,Eve,9 | 3", "'@Roaster | '=1+1 | 1"]
}
