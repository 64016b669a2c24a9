// How far some coffee's dry weight has risen above its lowest.
import ./amounts { Milligrams, Percent, per_mille }

// It's `risen / lowest` times what it was. A fraction stays exact from one weighing to the next,
// where rounded gains would add up to more than they are.
pub data Gain { risen: Int = 1, lowest: Int = 1 } where 0 < lowest <= risen

// The most milligrams that a reading can have. So a gain always fits as a fraction of this size,
// unless it was made in several lots, with splits or pools between them.
const finest = 1_000_000_000_000

pub fn Gain.larger(self, other: Gain) -> Gain {
  claim result == self or result == other
  claim is_at_least(result, @risen, @lowest) and is_at_least(result, other.risen, other.lowest)

  if i128(@risen) * other.lowest < i128(other.risen) * @lowest { other } else { self }
}

pub spec fn is_at_least(gain: Gain, risen: Int, lowest: Int) -> Bool {
  risen * gain.lowest <= lowest * gain.risen
}

// The gain once the dry weight has gone from `before` to `after`. If that doesn't fit, it's rounded
// up, so that no gain is too small to count.
pub fn Gain.then(self, before: Milligrams, after: Milligrams) -> Gain {
  require before > 0, after > 0

  spec over = @risen * after
  spec under = @lowest * before
  claim is_at_least(result, over, under)
  claim if over <= under {
    result == Gain {}
  } else {
    result.risen * under == result.lowest * over
      or (result.lowest == finest and (result.risen - 1) * under < finest * over)
  }

  // Rounding never takes it past 1%.
  claim if after * @risen * 100 <= before * @lowest * 101 {
    result.risen * 100 <= result.lowest * 101
  }

  (risen, lowest) = @times(before, after)
  if risen <= lowest { return Gain {} }
  if lowest <= finest { return Gain { risen: Int(risen), lowest: Int(lowest) } }
  rounded = Int((risen * finest + lowest - 1) / lowest)
  proof rounds_alike(rounded, risen, lowest, over, under)
  Gain { risen: rounded, lowest: finest }
}

// Rounding up a fraction rounds up any that's equal to it.
proof fn rounds_alike(rounded: Int, risen: Int, lowest: Int, over: Int, under: Int) {
  require lowest > 0, under > 0, risen * under == lowest * over
  require (rounded - 1) * lowest < risen * finest <= rounded * lowest
  claim (rounded - 1) * under < over * finest <= rounded * under

  mul_monotonic(risen * finest, rounded * lowest, under)
}

// The same, rounded up to a tenth of a percent.
pub fn Gain.percent_then(self, before: Milligrams, after: Milligrams) -> Percent {
  require before > 0, after > 0
  claim (result > 1.0) == (after * @risen * 100 > before * @lowest * 101)

  (risen, lowest) = (i128(@risen) * after, i128(@lowest) * before)
  Percent.units(max(0, Int((risen * per_mille + lowest - 1) / lowest) - per_mille))
}

// This fraction times `after / before`, with what the two have in common canceled.
fn Gain.times(self, before: Milligrams, after: Milligrams) -> (i128, i128) {
  require before > 0, after > 0
  claim result.0 > 0 and result.1 > 0
  claim result.0 * (@lowest * before) == result.1 * (@risen * after)

  (up, down) = reduced(after, before)
  (first, second) = (reduced(@risen, down), reduced(up, @lowest))
  (i128(first.0) * second.0, i128(first.1) * second.1)
}

fn reduced(over: Int, under: Int) -> (Int, Int) {
  require over > 0, under > 0
  claim result.0 > 0 and result.1 > 0 and result.0 * under == result.1 * over

  common = over.gcd(under)
  (over / common, under / common)
}
