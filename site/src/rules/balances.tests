import ./entries { day }
import ./three_farmers { graded, pasilla, sold }

test "what one farmer is ahead comes out of her own later earnings, and nobody else's" {
  var season = sold()
  expect balances_of(season) == [
    Balance { earned: 1_500_000, paid: 500_000, owed: 1_000_000, ahead: 0 },
    Balance { earned: 900_000, paid: 0, owed: 900_000, ahead: 0 },
    Balance { earned: 600_000, paid: 700_000, owed: 0, ahead: 100_000 },
  ]
  expect season_total(season)
    == Balance { earned: 3_000_000, paid: 1_200_000, owed: 1_900_000, ahead: 100_000 }

  season.record(day, :sell(pasilla, "Roaster", 1_000_000))
  expect balances_of(season).map(it => it.owed) == [1_500_000, 1_200_000, 100_000]
}

test "an advance goes to whoever has that name, and a new name adds a farmer" {
  var season = graded()
  for name in ["bea", "Dora", "DORA"] { season.record(day, :advance(name, 10)) }
  expect season.farmers == ["Ana", "Bea", "Caro", "Dora"]
  expect balances_of(season).map(it => it.ahead) == [0, 10, 0, 20]
}

test "an empty season has nothing to pay" {
  expect season_total(Season("Test")) == Balance { earned: 0, paid: 0, owed: 0, ahead: 0 }
}
