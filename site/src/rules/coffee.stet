// A heap of coffee: what it weighs, and whose dry weight is in it.
import ./amounts { Milligrams, Reading, milligrams }
import ./shares { FarmId, Shares, is_fair }

pub data Coffee { weight: Milligrams, dry: Shares } where weight > 0 and dry.total > 0

pub fn Coffee.delivered(farm: FarmId, reading: Reading) -> Coffee {
  claim result.dry.total == reading.dry() and result.dry.of(farm) == reading.dry()
  claim every other: FarmId { other == farm or result.dry.of(other) == 0 }

  Coffee { weight: milligrams(reading.weight), dry: Shares.all_to(farm, reading.dry()) }
}

pub fn Coffee.plus(self, other: Coffee) -> Coffee {
  claim result.weight == @weight + other.weight
  claim every farm: FarmId { result.dry.of(farm) == @dry.of(farm) + other.dry.of(farm) }

  Coffee { weight: @weight + other.weight, dry: @dry.plus(other.dry) }
}

// The same coffee at a new reading. Every farm bears any loss in proportion to what it had.
pub fn Coffee.weighed(self, reading: Reading) -> Coffee {
  claim result.weight == milligrams(reading.weight) and result.dry.total == reading.dry()
  claim is_fair(result.dry, @dry)

  Coffee { weight: milligrams(reading.weight), dry: @dry.divide(reading.dry()) }
}

// Returns what's left and the part that was taken, which have the same mix of farms.
pub fn Coffee.split_off(self, weight: Milligrams) -> (Coffee, Coffee) {
  require 0 < weight < @weight
  claim result.1.weight == weight and result.0.weight == @weight - weight
  claim result.1.dry.total == @dry.total * weight / @weight and is_fair(result.1.dry, @dry)
  claim every farm: FarmId {
    result.0.dry.of(farm) + result.1.dry.of(farm) == @dry.of(farm)
  }

  part = @dry.divide(Int(i128(@dry.total) * weight / @weight))
  (Coffee { weight: @weight - weight, dry: @dry.minus(part) }, Coffee { weight, dry: part })
}
