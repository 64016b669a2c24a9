import random
import unicode
import ./amounts { Moisture, Reading, ScaleWeight }
import ./entries { day }
import ./example { example_season }
import ./losses { Allowances }

fn deliver(farmer: Words, weight: ScaleWeight = 10.0, moisture: Moisture = 50.0) -> Action {
  :deliver(farmer, Reading { weight, moisture })
}

test "a farmer is the same however her name is capitalized or spaced" {
  var season = Season("Test")
  for name in ["Ana María", "ana  MARÍA ", "Bea"] { season.record(day, deliver(name)) }
  expect season.farmers == ["Ana María", "Bea"]
}

// Every character that Unicode calls white space, and the blank of Braille.
const spaces =
  " \t\n\u{b}\u{c}\r\u{85}\u{a0}\u{1680}\u{2000}\u{2001}\u{2002}\u{2003}\u{2004}\u{2005}"
    + "\u{2006}\u{2007}\u{2008}\u{2009}\u{200a}\u{2028}\u{2029}\u{202f}\u{205f}\u{3000}\u{2800}"

// Controls, a soft hyphen, joiners, direction marks, fillers, selectors, placeholders and a tag.
const unseen = "\u{0}\u{1b}\u{7f}\u{9f}\u{ad}\u{34f}\u{61c}\u{115f}\u{180e}\u{200b}\u{200c}\u{200d}"
  + "\u{200e}\u{200f}\u{202a}\u{202c}\u{202e}\u{2060}\u{2063}\u{2066}\u{2069}\u{3164}\u{fe0f}"
  + "\u{feff}\u{ffa0}\u{fff9}\u{fffc}\u{e0020}"

// The name as it might be pasted. Its accents may be apart from their letters, any letter may be a
// capital, each space is one or two of any kind, and what doesn't show can be anywhere.
fn pasted(name: Str, edit rng: random.Rng) -> Text {
  var text = ""
  for letter in (if rng.below(2) == 0 { unicode.nfd(" {name} ") } else { Text(name) }).chars {
    if letter == ' ' {
      for _ in 0..=rng.below(2) { text.push_char(one_of(spaces, edit rng)) }
    } else {
      text.push_char(if rng.below(2) == 0 { unicode.upper_char(letter) } else { letter })
    }

    if rng.below(3) == 0 { text.push_char(one_of(unseen, edit rng)) }
  }

  text
}

fn one_of(choices: Str, edit rng: random.Rng) -> Char {
  choices.chars.list()[rng.below(choices.char_count())]
}

test "however names are pasted, each entry goes to the farmer that a reader would take it for" (
  seed: u64,
) {
  var season = Season("Test"), rng = random.new(seed)
  names = ["Óscar Tovar", "Oscar Tovar", "ÓscarTovar", "Ana María Peña"]
  for name in names { season.record(day, deliver(pasted(name, edit rng))) }
  for at, name in names {
    (farm, other) = (FarmId(at), FarmId((at + 1) % names.size))
    season.record(day, deliver(pasted(name, edit rng)))
    expect season.board.newest().delivered_by(farm) > 0
    season.record(day, :advance(pasted(name, edit rng), 1))
    expect season.payouts[at].farm == farm
    expect season.record(day, :rename(other, pasted(name, edit rng))) fails Refusal.name_taken
    season.record(day, :rename(farm, pasted(name, edit rng)))
    expect season.farm_named(name) == farm
  }

  expect season.farmers.size == names.size
  expect json.try_decode<Season>(json.encode(season)) == season
}

test "a farmer can be renamed, but not to another's name" {
  var season = Season("Test")
  for name in ["Ana", "Bea"] { season.record(day, deliver(name)) }
  season.record(day, :rename(FarmId(0), "ANA"))
  expect season.record(day, :rename(FarmId(0), "bea")) fails Refusal.name_taken
  expect season.record(day, :rename(FarmId(-1), "Cleo")) fails Refusal.no_such_farm
  expect season.farmers == ["ANA", "Bea"] and season.journal.entries.size == 3
}

test "a saved season comes back as it was" {
  expect json.try_decode<Season>(json.encode(example_season())) == example_season()
}

test "a file that goes round a hold isn't loaded" {
  var saved = Saved.of(example_season())
  saved.entries.retain(entry => entry.action is not :accept(_, _))
  expect json.try_decode<Season>(json.encode(saved)) is none
}

test "the example has something in every stage, and one hold" {
  cards = example_season().board.lots.filter(lot => lot.is_on_board())
  expect Set.of(cards.map(lot => lot.stage)).size == 5
  expect cards.filter(lot => lot.is_held()).map(lot => lot.tag) == [14]
}

test "if one of several lots can't be combined, none is" {
  var season = Season("Test")
  for name in ["Ana", "Bea", "Cleo"] { season.record(day, deliver(name)) }
  before = copy season
  expect season.record(day, :combine([1, 2, 1], 0)) fails Refusal.cannot_join
  expect season.record(day, :combine([1, 0], 0)) fails Refusal.cannot_join
  expect season.record(day, :combine([1, 3], 0)) fails Refusal.gone
  expect season == before
}

test "a delivery goes to whoever has that name now" {
  var season = Season("Test")
  for name in ["Ana", "Bea"] { season.record(day, deliver(name)) }
  season.record(day, :rename(FarmId(0), "Cleo"))
  season.record(day, :rename(FarmId(1), "Ana"))
  for name in ["cleo", "Ana", "Bea"] { season.record(day, deliver(name)) }
  expect season.farmers == ["Cleo", "Ana", "Bea"]
  expect season.board.lots.map(lot => Int(lot.coffee.dry.ranked()[0].0)) == [0, 1, 0, 1, 2]
}

test "names that differ by a letter, an accent or a word's end are different farmers" {
  var season = Season("Test")
  names: List<Words> = ["Ana Peña", "Ana Pena", "Ana Peñas", "Anap Eña", "Ana"]
  for name in names { season.record(day, deliver(name)) }
  expect season.farmers == names
}

test "a change without a reason is refused, and so is a file that has lost one" {
  action = each(
    Action.cancel(example_season().board.newest().id),
    :correct_sale(example_season().board.cards_in(:sold)[0].id, "Mill", 1),
    :allow(Allowances { husk: 17.0 }),
  )
  var season = example_season()
  expect season.record(day, action) fails Refusal.no_reason
  season.record(day, action, reason: Reason { by: "Inés", text: "A typo" })

  saved = json.encode(season)
  expect json.try_decode<Season>(saved) == season
  expect json.try_decode<Season>(saved.replace(`,"reason":{"by":"Inés","text":"A typo"}`, ""))
    is none
  expect json.try_decode<Season>(saved.replace("A typo", " ")) is none
}
