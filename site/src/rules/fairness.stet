// What follows, for a farmer, from the way that `Shares.divide` rounds. None of this is run.
import ./amounts { Reading, is_watered, milligrams }
import ./coffee { Coffee }
import ./shares { FarmId, Shares, has_mix, is_fair, shortfall }

// A farm with no coffee in a lot gets nothing, and no farm gets more than one that has more coffee.
pub proof fn more_coffee_never_gets_less(lot: Shares, paid: Shares, a: FarmId, b: FarmId) {
  require lot.total > 0, is_fair(paid, lot)
  claim if lot.of(a) == 0 { paid.of(a) == 0 }
  claim if lot.of(a) < lot.of(b) { paid.of(a) <= paid.of(b) }
}

// No farm has more in a fair part of a lot than in the whole of it.
pub proof fn part_fits(whole: Shares, part: Shares) {
  require 0 < whole.total, part.total <= whole.total, is_fair(part, whole)
  claim every farm: FarmId { part.of(farm) <= whole.of(farm) }
}

// A piece of a piece has the mix of the whole, but for one more rounding.
pub proof fn mix_carries_over(whole: Shares, piece: Shares, smaller: Shares, slack: Int) {
  require whole.total > 0, 0 < smaller.total <= piece.total
  require has_mix(piece, whole, slack), has_mix(smaller, piece, 1)
  claim has_mix(smaller, whole, slack + 1)

  prove every farm: FarmId {
    shortfall(smaller, whole, farm).abs() < (slack + 1) * whole.total
  } by {
    prove piece.total * shortfall(smaller, whole, farm)
      == whole.total * shortfall(smaller, piece, farm)
        + smaller.total * shortfall(piece, whole, farm)
  }
}

// A coffee that has just been weighed can be split at any tenth of a kilo with no rounding.
pub proof fn moisture_carries_over(whole: Coffee, part: Reading) {
  require whole.dry.total * 1000 == whole.weight * (1000 - part.moisture.units)
  claim whole.dry.total * milligrams(part.weight) / whole.weight == part.dry()
}

// If one farm's coffee had been less, and everyone else's the same, it couldn't have been paid
// more.
pub proof fn less_coffee_never_gets_more(
  less: Shares,
  more: Shares,
  for_less: Shares,
  for_more: Shares,
  farm: FarmId,
) {
  require 0 < less.total < more.total, more.total - less.total == more.of(farm) - less.of(farm)
  require every other: FarmId { other == farm or less.of(other) == more.of(other) }
  require for_less.total == for_more.total, is_fair(for_less, less), is_fair(for_more, more)
  claim for_less.of(farm) <= for_more.of(farm)

  // A peso that this farm gained would have come from another, and that can't be fair both times.
  if for_less.of(farm) > for_more.of(farm) {
    prove every other: FarmId { for_more.of(other) <= for_less.of(other) } by {
      if other != farm and for_more.of(other) > for_less.of(other) {
        spec whole = for_less.total
        spec lead = for_more.of(other) - for_more.of(farm) - 1
        prove shortfall(for_less, less, other) - shortfall(for_less, less, farm) <= less.total
        prove shortfall(for_more, more, farm) - shortfall(for_more, more, other) <= more.total
        prove whole * (less.of(other) - less.of(farm)) <= lead * less.total
        prove lead * more.total <= whole * (more.of(other) - more.of(farm))
        prove (lead + whole) * (more.total - less.total) <= 0
        prove lead + whole > 0
      }
    }

    gain_raises_total(SpecMap.of(for_more.amounts), SpecMap.of(for_less.amounts), farm)
  }
}

spec fn held(amounts: SpecMap<FarmId, Int>, farm: FarmId) -> Int { amounts.get(farm) else 0 }

spec fn total(amounts: SpecMap<FarmId, Int>) -> Int { amounts.entry_list().sum(it => it.value) }

proof fn gain_raises_total(
  before: SpecMap<FarmId, Int>,
  after: SpecMap<FarmId, Int>,
  farm: FarmId,
) {
  require every other: FarmId { 0 <= held(before, other) <= held(after, other) }
  claim held(after, farm) - held(before, farm) <= total(after) - total(before)
  decreases before.size()

  if before.entry_list().first() is some(first) {
    gain_raises_total(before.without(first.key), after.without(first.key), farm)
  }
}

// Whatever lot a delivery joins and whatever that sells for, watering the delivery doesn't raise
// its farm's payment by even a peso.
pub proof fn water_never_pays(
  rest: Shares,
  farm: FarmId,
  wet: Reading,
  plain: Reading,
  pesos: Int,
) {
  require is_watered(wet, plain), pesos >= 0

  spec with_wet = rest.plus(Shares.all_to(farm, wet.dry()))
  spec with_plain = rest.plus(Shares.all_to(farm, plain.dry()))
  claim with_wet.divide(pesos).of(farm) <= with_plain.divide(pesos).of(farm)

  if wet.dry() < plain.dry() {
    less_coffee_never_gets_more(
      with_wet,
      with_plain,
      with_wet.divide(pesos),
      with_plain.divide(pesos),
      farm,
    )
  }
}
