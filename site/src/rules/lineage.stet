// How each lot's shares come from those of earlier lots, and what that means for water and for
// gains over a whole season. None of this is run.
import ./board { Board }
import ./gain { is_at_least }
import ./lots { Lot, LotId }
import ./shares { FarmId, Shares }

// `Board` claims this of every lot. Nothing in it depends on water, but for where a split falls.
pub spec fn follows_from_sources(lots: [Lot], lot: Lot) -> Bool {
  dry = lot.coffee.dry
  if lot.origin is :delivered(delivery) {
    return Shares.all_to(delivery.farm, delivery.reading.dry()) returns _
      and identical(dry, Shares.all_to(delivery.farm, delivery.reading.dry()))
  }

  if lot.sources.is_empty() or lot.sources[0] >= lot.id { return false }
  source = lots[lot.sources[0]]
  before = source.coffee.dry
  match lot.origin {
    :delivered(_) => true
    :combined => lot.sources.size == 2
      and lot.sources[1] < lot.id
      and before.plus(lots[lot.sources[1]].coffee.dry) returns _
      and identical(dry, before.plus(lots[lot.sources[1]].coffee.dry))
    :split(true) => lots[lot.id - 1].origin is :split(false)
      and lots[lot.id - 1].sources == lot.sources
      and is_left_of(dry, before, lots[lot.id - 1].coffee.dry)
    :split(false) => dry.total == before.total * lot.coffee.weight / source.coffee.weight
      and is_division(dry, before)
    :weighed(step, _) => identical(step.before, source.coffee) and is_division(dry, before)
    :sold(sale) => identical(dry, before) and is_division(sale.payments, dry)
  }
}

spec fn is_division(parts: Shares, basis: Shares) -> Bool {
  basis.total > 0
    and parts.total >= 0
    and basis.divide(parts.total) returns _
    and identical(parts, basis.divide(parts.total))
}

spec fn is_left_of(rest: Shares, whole: Shares, part: Shares) -> Bool {
  (every farm: FarmId { part.of(farm) <= whole.of(farm) })
    and whole.minus(part) returns _
    and identical(rest, whole.minus(part))
}

// What a lot has passed on, less what it took from its sources, if each lot held so much. `Board`
// claims that this adds up to nothing for any amounts, so each lot is passed on just once.
pub spec fn net_flow(lot: Lot, amounts: [Int]) -> Int {
  own = amount_at(amounts, lot.id)
  first = amount_at(amounts, lot.sources.get(0) else lot.id)
  taken = match lot.origin {
    :delivered(_) => if lot.status is :canceled { own } else { 0 }
    :combined => first + amount_at(amounts, lot.sources.get(1) else lot.id)
    :split(false) => own
    :split(true) => first - amount_at(amounts, lot.id - 1)
    :weighed(_, _) | :sold(_) => first
  }

  (if lot.is_on_board() { 0 } else { own }) - taken
}

spec fn amount_at(amounts: [Int], id: Int) -> Int { amounts.get(id) else 0 }

// Whether two seasons had the same things done in them, apart from water. Any delivery or later
// reading may be wetter in either, as long as it shows the same dry weight. A split has to take the
// same fraction, since the same kilos off a wetter lot would be less coffee.
spec fn differ_only_in_water(wet: [Lot], plain: [Lot]) -> Bool {
  wet.size == plain.size and every id in 0..wet.size { is_same_step(wet, plain, id) }
}

spec fn is_same_step(wet: [Lot], plain: [Lot], id: Int) -> Bool {
  (a, b) = (wet[id], plain[id])
  a.tag == b.tag and a.sources == b.sources and match (a.origin, b.origin) {
    (:delivered(x), :delivered(y)) => x.farm == y.farm and x.reading.dry() == y.reading.dry()
    (:combined, :combined) => true
    (:split(x), :split(y)) => x == y
      and a.coffee.weight * plain[b.sources[0]].coffee.weight
        == b.coffee.weight * wet[a.sources[0]].coffee.weight
    (:weighed(x, _), :weighed(y, _)) => x.after.dry() == y.after.dry()
    (:sold(x), :sold(y)) => x.proceeds == y.proceeds
    else => false
  }
}

// However much water is in whichever deliveries, every farm has the same share of every lot to the
// milligram, and the same payment for it to the peso.
pub proof fn water_changes_no_payment(wet: Board, plain: Board, id: LotId, farm: FarmId) {
  require differ_only_in_water(wet.lots, plain.lots), id < wet.lots.size
  claim wet.lots[id].coffee.dry.of(farm) == plain.lots[id].coffee.dry.of(farm)
  claim wet.lots[id].payment_to(farm) == plain.lots[id].payment_to(farm)

  water_changes_no_share(wet, plain, id)
}

proof fn water_changes_no_share(wet: Board, plain: Board, id: LotId) {
  require differ_only_in_water(wet.lots, plain.lots), id < wet.lots.size
  claim identical(wet.lots[id].coffee.dry, plain.lots[id].coffee.dry)
  decreases id

  spec lot = wet.lots[id]
  if lot.origin is not :delivered(_) { water_changes_no_share(wet, plain, lot.sources[0]) }
  if lot.origin is :combined { water_changes_no_share(wet, plain, lot.sources[1]) }
  if lot.origin is :split(_) {
    water_changes_no_share(wet, plain, id - 1)
    spec source = wet.lots[lot.sources[0]].coffee
    same_fraction(
      source.dry.total,
      lot.coffee.weight,
      source.weight,
      plain.lots[id].coffee.weight,
      plain.lots[lot.sources[0]].coffee.weight,
    )
  }
}

proof fn same_fraction(amount: Int, a: Int, of_a: Int, b: Int, of_b: Int) {
  require amount > 0, a > 0, b > 0, of_a > 0, of_b > 0, a * of_b == b * of_a
  claim amount * a / of_a == amount * b / of_b
}

// `Board` claims this of every lot too. Only a delivery or a reason starts a lot's gains afresh.
pub spec fn carries_gains(lots: [Lot], lot: Lot) -> Bool {
  every source in lot.sources {
    source < lot.id
      and (has_reason(lot)
        or is_at_least(
          lot.coffee.gain,
          lots[source].coffee.gain.risen * dry_out(lot),
          lots[source].coffee.gain.lowest * dry_in(lot),
        ))
  }
}

spec fn has_reason(lot: Lot) -> Bool { lot.origin is :weighed(_, some(_)) }

// The step that made a lot multiplied its coffee by `dry_out / dry_in`.
spec fn dry_in(lot: Lot) -> Int {
  if lot.origin is :weighed(step, _) { step.before.dry.total } else { 1 }
}

spec fn dry_out(lot: Lot) -> Int {
  if lot.origin is :weighed(_, _) { lot.coffee.dry.total } else { 1 }
}

// Each lot in the path was made from the one before it, with no reason given.
spec fn is_path(lots: [Lot], path: [LotId]) -> Bool {
  path.size > 0 and (every id in path { id < lots.size }) and every at in 1..path.size {
    lots[path[at]].sources.has(path[at - 1]) and not has_reason(lots[path[at]])
  }
}

// All the steps along a path multiplied its coffee by the first of these over the second.
spec fn growth(lots: [Lot], path: [LotId]) -> (Int, Int) {
  require every id in path { id < lots.size }

  if path.size <= 1 { return (1, 1) }
  (out, into) = growth(lots, path[..path.size - 1])
  lot = lots[path[path.size - 1]]
  (out * dry_out(lot), into * dry_in(lot))
}

// Whichever way some coffee goes through splits, pools and weighings, they can't together add more
// than 1% to it unless someone gives a reason.
pub proof fn gains_never_pass_one_percent(board: Board, path: [LotId]) {
  require is_path(board.lots, path)
  claim growth(board.lots, path).0 * 100 <= growth(board.lots, path).1 * 101

  growth_is_counted(board, path)
}

proof fn growth_is_counted(board: Board, path: [LotId]) {
  require is_path(board.lots, path)

  spec gain = board.lots[path[path.size - 1]].coffee.gain
  claim growth(board.lots, path).1 > 0
  claim is_at_least(gain, growth(board.lots, path).0, growth(board.lots, path).1)

  decreases path.size

  if path.size > 1 {
    growth_is_counted(board, path[..path.size - 1])
    spec lot = board.lots[path[path.size - 1]]
    spec earlier = board.lots[path[path.size - 2]].coffee.gain
    prove is_at_least(gain, earlier.risen * dry_out(lot), earlier.lowest * dry_in(lot))
  }
}
