// How weights, percentages and money are written.
import locale
import ../rules/amounts { Kilos, Milligrams, Percent, milligrams_per_tenth, per_mille }
import ../rules/coffee { Coffee }

// A weight to the nearest tenth of a kilo.
pub fn rounded(weight: Milligrams) -> Kilos { Kilos.units(nearest(weight, milligrams_per_tenth)) }

pub fn kg(weight: Milligrams) -> Text { kilos(rounded(weight)) }

pub fn kilos(weight: Kilos) -> Text { "{locale.number(weight, decimals: 1)} kg" }

pub fn percent(value: Percent) -> Text { "{locale.number(value, decimals: 1)}%" }

pub fn share(part: Int, whole: Int) -> Percent { Percent.units(nearest(part * per_mille, whole)) }

pub fn moisture(coffee: Coffee) -> Percent {
  share(coffee.weight - coffee.dry.total, coffee.weight)
}

pub fn pesos(amount: Int) -> Text { "${locale.number(amount)}" }

pub fn per_kilo(amount: Int, weight: Milligrams) -> Int {
  nearest(amount * 10 * milligrams_per_tenth, weight)
}

fn nearest(dividend: Int, divisor: Int) -> Int { (2 * dividend + divisor).floor_div(2 * divisor) }

expect rounded(1_250_000) == 1.3 and rounded(1_249_999) == 1.2 and rounded(-149_999) == -0.1
expect share(2, 3) == 66.7
expect per_kilo(1_000_000_000_000, 100_000) == 10_000_000_000_000
