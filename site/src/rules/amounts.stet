// The quantities that people type in, and the exact unit that the books are kept in.
import unicode

pub type Kilos = Decimal(1)
pub type Percent = Decimal(1)

pub type ScaleWeight = Kilos where 0.1 <= it <= 1_000_000, "Give a weight from 0.1 to 1,000,000 kg."
pub type Moisture = Percent where 0 <= it <= 80, "Give a moisture from 0 to 80%."

pub type Proceeds = Int
  where 1 <= it <= 1_000_000_000_000, "Give whole pesos, from 1 to a trillion."

// Reads 1500000, 1.500.000 or 1,500,000. Pesos are whole, so neither mark can be a decimal point.
pub fn read_pesos(typed: Str) -> Proceeds? {
  text = unicode.trim(typed)
  groups = text.split(if text.has('.') { '.' } else { ',' }).list()
  if groups.size > 1 {
    leads = 1 <= groups[0].size <= 3 and not groups[0].starts_with("0")
    if not leads or groups[1..].any(group => group.size != 3) { return none }
  }

  Proceeds.of(try groups.join("").parse_digits(10))
}

pub type Words = Text where not it.is_blank(), "Write something here."

// A tenth of a percent of a tenth of a kilo is 100 mg, so a reading's dry weight is never rounded.
pub type Milligrams = Int

pub const milligrams_per_tenth = 100_000

// A Percent's `units` are tenths of a percent, so this many of them make a whole.
pub const per_mille = 1000

// A ratio that's finer than a Percent, so that rounding it at each step adds up to very little.
pub type Millionths = Int

pub const million = 1_000_000

pub fn milligrams(weight: Kilos) -> Milligrams { weight.units * milligrams_per_tenth }

// What the scale and the moisture meter said.
pub data Reading { weight: ScaleWeight, moisture: Moisture }

// What the coffee would weigh with no water in it. Shares and losses are both measured by this.
pub fn Reading.dry(self) -> Milligrams {
  claim result == milligrams(@weight) - water_in(self)
  claim 0 < result <= milligrams(@weight)

  @weight.units * (per_mille - @moisture.units) * (milligrams_per_tenth / per_mille)
}

pub spec fn water_in(reading: Reading) -> Int {
  milligrams(reading.weight) * reading.moisture.units / per_mille
}

// Whether `wet` is no more than `plain` with water poured on, or with water in place of coffee.
pub spec fn is_watered(wet: Reading, plain: Reading) -> Bool {
  water_in(wet) - water_in(plain) >= milligrams(wet.weight) - milligrams(plain.weight)
}

pub proof fn water_adds_no_dry_weight(wet: Reading, plain: Reading) {
  claim if is_watered(wet, plain) { wet.dry() <= plain.dry() }
  claim if wet.weight == plain.weight and wet.moisture > plain.moisture { wet.dry() < plain.dry() }
}

expect Reading { weight: 100.0, moisture: 50.0 }.dry() == 50_000_000
expect Reading { weight: 125.0, moisture: 60.0 }.dry() == 50_000_000
expect Reading { weight: 0.1, moisture: 11.3 }.dry() == 88_700
