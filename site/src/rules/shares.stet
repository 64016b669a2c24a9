// An amount that belongs to several farms, such as a lot's dry weight or the pesos that it sold
// for.
import json { Json }

pub type FarmId = distinct Int

pub type Shares { pub readonly amounts: Map<FarmId, Int> = Map(), pub readonly total: Int = 0 }
  claim @total == @amounts.values().sum()
  claim every _, amount in @amounts { amount >= 0 }

pub Shares is Json

pub fn Shares.new() -> Shares { Shares {} }

pub fn Shares.of(self, farm: FarmId) -> Int { @amounts.get(farm) else 0 }

// The farms and their amounts, with the largest first.
pub fn Shares.ranked(self) -> List<(FarmId, Int)> {
  @amounts.map((farm, amount) => (farm, amount)).sorted_by(((_, amount)) => -amount)
}

pub fn Shares.all_to(owner: FarmId, amount: Int) -> Shares {
  require amount >= 0
  claim result.total == amount
  claim every farm: FarmId {
    result.of(farm) == if farm == owner { amount } else { 0 }
  }

  var amounts = Map<FarmId, Int>()
  amounts[owner] = amount
  Shares { amounts, total: amount }
}

pub fn Shares.plus(self, other: Shares) -> Shares {
  claim result.total == @total + other.total
  claim every farm: FarmId { result.of(farm) == @of(farm) + other.of(farm) }

  var amounts = copy @amounts
  for farm, amount in other.amounts {
    invariant amounts.values().sum()
      == @total + (other.total - _rest.entry_list().sum(it => it.value))
    invariant every f: FarmId {
      (amounts.get(f) else 0) == @of(f) + if _rest.has(f) { 0 } else { other.of(f) }
    }

    amounts.get_or_insert(farm, 0) += amount
  }

  Shares { amounts, total: @total + other.total }
}

pub fn Shares.minus(self, part: Shares) -> Shares {
  proved require every farm: FarmId { part.of(farm) <= @of(farm) }
  claim result.total == @total - part.total
  claim every farm: FarmId { result.of(farm) == @of(farm) - part.of(farm) }

  var amounts = copy @amounts
  for farm, amount in part.amounts {
    invariant amounts.values().sum()
      == @total - (part.total - _rest.entry_list().sum(it => it.value))
    invariant every f: FarmId {
      (amounts.get(f) else 0) == @of(f) - if _rest.has(f) { 0 } else { part.of(f) }
    }

    amounts.get_or_insert(farm, 0) -= amount
  }

  Shares { amounts, total: @total - part.total }
}

// How far a farm's part falls short of its exact share, in units of 1 / basis.total.
pub spec fn shortfall(parts: Shares, basis: Shares, farm: FarmId) -> Int {
  parts.total * basis.of(farm) - parts.of(farm) * basis.total
}

// Each part is less than one unit from its exact share, and moving a unit from one farm to another
// would bring neither closer.
pub spec fn is_fair(parts: Shares, basis: Shares) -> Bool {
  every farm: FarmId {
    -basis.total < shortfall(parts, basis, farm) < basis.total and every other: FarmId {
      shortfall(parts, basis, farm) - shortfall(parts, basis, other) <= basis.total
    }
  }
}

// Each part is less than `slack` units from its exact share.
pub spec fn has_mix(parts: Shares, basis: Shares, slack: Int) -> Bool {
  every farm: FarmId {
    -slack * basis.total < shortfall(parts, basis, farm) < slack * basis.total
  }
}

// Divides `whole` in proportion to these shares, by the largest remainder. Decimal's
// `split_by_weights` does too, but it claims too little to show that water never wins a peso.
pub fn Shares.divide(self, whole: Int) -> Shares {
  require @total > 0, whole >= 0
  claim result.total == whole
  claim is_fair(result, self)

  // Round each part down, and note how far short that leaves it.
  var parts = Map<FarmId, Int>(), short = Map<FarmId, Int>(), given = 0
  for farm, amount in @amounts {
    invariant given == parts.values().sum()
    invariant every f: FarmId {
      parts.has(f) == short.has(f) and parts.has(f) == (@amounts.has(f) and not _rest.has(f))
    }

    invariant every f, s in short {
      0 <= s < @total and parts[f] >= 0 and s == whole * @of(f) - parts[f] * @total
    }

    invariant short.values().sum() + given * @total
      == whole * (@total - _rest.entry_list().sum(it => it.value))

    exact = i128(whole) * amount
    parts[farm] = Int(exact / @total)
    short[farm] = Int(exact % @total)
    given += parts[farm]
  }

  // Then hand out what's left, a unit at a time, to whoever is shortest.
  while given < whole {
    invariant given == parts.values().sum() and given <= whole
    invariant every f: FarmId {
      parts.has(f) == short.has(f) and parts.has(f) == @amounts.has(f)
    }

    invariant every f, s in short {
      -@total < s < @total and parts[f] >= 0 and s == whole * @of(f) - parts[f] * @total
    }

    invariant every _, a in short {
      every _, b in short { a - b <= @total }
    }

    invariant short.values().sum() == (whole - given) * @total

    farm = largest(short)
    parts[farm] += 1
    short[farm] -= @total
    given += 1
  }

  Shares { amounts: parts, total: whole }
}

fn largest(amounts: Map<FarmId, Int>) -> FarmId {
  require amounts.values().sum() > 0
  claim amounts.has(result) and amounts[result] > 0
  claim every _, amount in amounts { amount <= amounts[result] }

  amounts.keys().max_by(farm => amounts[farm]) else panic("the sum is positive, so there's a farm")
}
