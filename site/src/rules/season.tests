import ./amounts { Moisture }
import ./example { example_season }

const day = time.Date.of(2026, 11, 2) else panic("that's a date")

fn deliver(farmer: Words, weight: ScaleWeight = 10.0, moisture: Moisture = 50.0) -> Action {
  :deliver(farmer, Reading { weight, moisture })
}

test "a farmer is the same however her name is capitalized or spaced" {
  var season = Season("Test")
  for name in ["Ana María", "ana  MARÍA ", "Bea"] { season.record(day, deliver(name)) }
  expect season.farmers == ["Ana María", "Bea"]
}

test "a farmer can be renamed, but not to another's name" {
  var season = Season("Test")
  for name in ["Ana", "Bea"] { season.record(day, deliver(name)) }
  season.record(day, :rename(FarmId(0), "ANA"))
  expect season.record(day, :rename(FarmId(0), "bea")) fails Refusal.name_taken
  expect season.record(day, :rename(FarmId(-1), "Cleo")) fails Refusal.no_such_farm
  expect season.farmers == ["ANA", "Bea"] and season.journal.entries.size == 3
}

test "a saved season comes back as it was" {
  expect json.try_decode<Season>(json.encode(example_season())) == example_season()
}

test "a file that goes round a hold isn't loaded" {
  var journal = copy example_season().journal
  journal.entries.retain(entry => entry.action is not :accept(_, _))
  expect json.try_decode<Season>(json.encode(journal)) is none
}

test "the example has something in every stage, and one hold" {
  cards = example_season().board.lots.filter(lot => lot.is_on_board())
  expect Set.of(cards.map(lot => lot.stage)).size == 5
  expect cards.filter(lot => lot.is_held()).map(lot => lot.tag) == [14]
}

test "if one of several lots can't be combined, none is" {
  var season = Season("Test")
  for name in ["Ana", "Bea", "Cleo"] { season.record(day, deliver(name)) }
  before = copy season
  expect season.record(day, :combine([1, 2, 1], 0)) fails Refusal.cannot_join
  expect season.record(day, :combine([1, 0], 0)) fails Refusal.cannot_join
  expect season.record(day, :combine([1, 3], 0)) fails Refusal.gone
  expect season == before
}

test "a delivery goes to whoever has that name now" {
  var season = Season("Test")
  for name in ["Ana", "Bea"] { season.record(day, deliver(name)) }
  season.record(day, :rename(FarmId(0), "Cleo"))
  season.record(day, :rename(FarmId(1), "Ana"))
  for name in ["cleo", "Ana", "Bea"] { season.record(day, deliver(name)) }
  expect season.farmers == ["Cleo", "Ana", "Bea"]
  expect season.board.lots.map(lot => Int(lot.coffee.dry.ranked()[0].0)) == [0, 1, 0, 1, 2]
}

test "names that differ by a letter, an accent or a word's end are different farmers" {
  var season = Season("Test")
  names: List<Words> = ["Ana Peña", "Ana Pena", "Ana Peñas", "Anap Eña", "Ana"]
  for name in names { season.record(day, deliver(name)) }
  expect season.farmers == names
}

test "a change without a reason is refused, and so is a file that has lost one" {
  action = each(
    Action.cancel(example_season().board.newest().id),
    :correct_sale(example_season().board.cards_in(:sold)[0].id, "Mill", 1),
    :allow(Allowances { husk: 17.0 }),
  )
  var season = example_season()
  expect season.record(day, action) fails Refusal.no_reason
  season.record(day, action, reason: Reason { by: "Inés", text: "A typo" })

  saved = json.encode(season)
  expect json.try_decode<Season>(saved) == season
  expect json.try_decode<Season>(saved.replace(`,"reason":{"by":"Inés","text":"A typo"}`, ""))
    is none
  expect json.try_decode<Season>(saved.replace("A typo", " ")) is none
}
