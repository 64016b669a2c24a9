import ./entries { day }
import ./lots { Reason }
import ./three_farmers { paid }

const reason = Reason { by: "Marta", text: "A mistake" }

// Each one's title, the farmers that it paid, its voids and its total.
fn listed(season: Season) -> List<(Text, Int, Int, Int)> {
  handouts_in(season.payouts)
    .map(it => (it.occasion.title(), it.farmers_paid(), it.voids(), it.total()))
}

test "each advance stands alone, even beside another to the same farmer" {
  var season = paid()
  for _ in 0..2 { season.record(day, :advance("Bea", 5)) }
  expect listed(season) == [
    ("Advance", 1, 0, 500_000),
    ("Advance", 1, 0, 700_000),
    ("Payday 1", 2, 0, 1_900_000),
    ("Advance", 1, 0, 5),
    ("Advance", 1, 0, 5),
  ]
  expect payday_in(season.payouts, 1) == handouts_in(season.payouts)[2]
  expect payday_in(season.payouts, 2) is none and listed(Season("Test")).is_empty()
}

test "merged spellings have one sum on a payday, in which a void amount doesn't count" {
  var season = paid()
  season.record(day, :merge(FarmId(0), FarmId(1), reason))
  season.record(day, :void(2, reason))
  payday = payday_in(season.payouts, 1) else panic("it was recorded")
  expect payday.sums.keys() == [FarmId(1)]
  expect payday.sums[FarmId(1)] == Sum { ats: [2, 3], pesos: 1_900_000, counted: 900_000, voids: 1 }
  expect listed(season)[2] == ("Payday 1", 1, 1, 900_000)
}
