// A heap of coffee: what it weighs, and whose dry weight is in it.
import json { Json }
import ./amounts { Milligrams, Millionths, Reading, milligrams, million }
import ./gain { Gain, is_at_least }
import ./shares { FarmId, Shares, has_mix, is_fair }

// `gain` is since it was delivered or a reason was accepted. In a mixture, it's that of the part
// that has risen most. An edition that `rounds_gains` judges a weighing by `rounded_gain`, which
// is the same but for being rounded up at each one.
pub data Coffee {
  weight: Milligrams,
  dry: Shares,
  gain: Gain = Gain {},
  rounded_gain: Millionths = 0,
} where weight > 0 and dry.total > 0 and rounded_gain >= 0

pub Coffee is Json { rounded_gain as "gained" }

pub fn Coffee.delivered(farm: FarmId, reading: Reading) -> Coffee {
  claim result.dry.total == reading.dry() and result.dry.of(farm) == reading.dry()
  claim every other: FarmId { other == farm or result.dry.of(other) == 0 }

  Coffee { weight: milligrams(reading.weight), dry: Shares.all_to(farm, reading.dry()) }
}

pub fn Coffee.plus(self, other: Coffee) -> Coffee {
  claim result.weight == @weight + other.weight
  claim every farm: FarmId { result.dry.of(farm) == @dry.of(farm) + other.dry.of(farm) }
  claim result.gain == @gain.larger(other.gain)
  claim result.rounded_gain == max(@rounded_gain, other.rounded_gain)

  Coffee {
    weight: @weight + other.weight,
    dry: @dry.plus(other.dry),
    gain: @gain.larger(other.gain),
    rounded_gain: max(@rounded_gain, other.rounded_gain),
  }
}

// What `rounded_gain` would be at a new reading.
pub fn Coffee.rounded_gain_at(self, reading: Reading) -> Millionths {
  spec risen = reading.dry() * (million + @rounded_gain)
  claim result >= 0 and risen <= @dry.total * (million + result)
  claim result == 0 or risen > @dry.total * (million + result - 1)

  max(0, (reading.dry() * (million + @rounded_gain)).ceil_div(@dry.total) - million)
}

// The same coffee at a new reading. Every farm bears any loss in proportion to what it had.
pub fn Coffee.weighed(self, reading: Reading, has_reason: Bool) -> Coffee {
  claim result.weight == milligrams(reading.weight) and result.dry.total == reading.dry()
  claim is_fair(result.dry, @dry) and identical(result.dry, @dry.divide(reading.dry()))
  claim has_reason
    or is_at_least(result.gain, @gain.risen * reading.dry(), @gain.lowest * @dry.total)
  claim if has_reason or reading.dry() * @gain.risen * 100 <= @dry.total * @gain.lowest * 101 {
    result.gain.risen * 100 <= result.gain.lowest * 101
  }

  afresh = Coffee { weight: milligrams(reading.weight), dry: @dry.divide(reading.dry()) }
  if has_reason { return afresh }
  gain = @gain.then(@dry.total, reading.dry())
  Coffee { ..afresh, gain, rounded_gain: @rounded_gain_at(reading) }
}

// Returns what's left and the part that was taken, which have the same mix of farms.
pub fn Coffee.split_off(self, weight: Milligrams) -> (Coffee, Coffee) {
  require 0 < weight < @weight
  claim result.1.weight == weight and result.0.weight == @weight - weight
  claim result.1.dry.total == @dry.total * weight / @weight and is_fair(result.1.dry, @dry)
  claim result.0.gain == @gain and result.1.gain == @gain
  claim has_mix(result.0.dry, @dry, 1) and has_mix(result.1.dry, @dry, 1)
  claim every farm: FarmId {
    result.0.dry.of(farm) + result.1.dry.of(farm) == @dry.of(farm)
  }

  part = @dry.divide(Int(i128(@dry.total) * weight / @weight))
  rest = Coffee { ..self, weight: @weight - weight, dry: @dry.minus(part) }
  (rest, Coffee { ..self, weight, dry: part })
}
