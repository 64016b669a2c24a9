// What merging two spellings of one farmer does to their names, their coffee and their money.
import time
import ./amounts { Words }
import ./balances { earnings_on }
import ./board { Board }
import ./editions { current }
import ./effects
import ./fairness
import ./lots { Lot, LotId, Reason }
import ./payouts { paid_to }
import ./recording
import ./season { Season }
import ./shares { FarmId, Shares }

// The two names, as they were when they were merged.
pub data Spellings { dropped: Words, kept: Words }

// Earnings that change because the merged farm's share of each lot is now rounded once. For that
// farm, `was` is what its two spellings had together.
pub data Rounded { farm: FarmId, was: Int, now: Int }

pub fn rounding(before: Shares, after: Shares, farm: FarmId, into: FarmId) -> List<Rounded> {
  after.amounts
    .map((other, now) => {
      was = before.of(other) + if other == into { before.of(farm) } else { 0 }
      Rounded { farm: other, was, now }
    })
    .filter(line => line.was != line.now)
}

// What a merge would round another way, for the form to show first.
pub fn rounding_if_merged(board: Board, farm: FarmId, into: FarmId) -> List<Rounded> {
  var merged = copy board
  merged.merge(farm, into)
  rounding(earnings_on(board), earnings_on(merged), farm, into)
}

// `Season.record` claims what this requires. Nothing that was delivered or handed over is lost or
// counted twice, and the dropped spelling is left with no coffee and no earnings.
pub proof fn a_merge_loses_nothing(
  before: Season,
  after: Season,
  day: time.Date,
  farm: FarmId,
  into: FarmId,
  reason: Reason,
  anyone: FarmId,
) {
  require farm != into
  require recording.did(before, after, day, :merge(farm, into, reason), current)
  require recording.did_pay(before, after, day, :merge(farm, into, reason), current)

  spec (was, now) = (before.board.lots, after.board.lots)
  claim delivered(now, anyone)
    == joined(delivered(was, anyone), delivered(was, farm), farm, into, anyone)
  claim paid_to(after.payouts, anyone)
    == joined(paid_to(before.payouts, anyone), paid_to(before.payouts, farm), farm, into, anyone)
  claim every lot in now { lot.coffee.dry.of(farm) == 0 and lot.payment_to(farm) == 0 }

  deliveries_add_up(was, now, farm, into, anyone, was.size)
  prove every id in 0..now.size { now[id].coffee.dry.of(farm) == 0 } by {
    has_none_without_deliveries(after.board, farm, id)
  }

  prove every lot in now { lot.payment_to(farm) == 0 } by {
    if lot.origin is :sold(sale) {
      fairness.more_coffee_never_gets_less(lot.coffee.dry, sale.payments, farm, farm)
    }
  }
}

spec fn delivered(lots: [Lot], farm: FarmId) -> Int { lots.sum(lot => lot.delivered_by(farm)) }

// What anyone should have after a merge, from what she had and what the dropped spelling had.
spec fn joined(own: Int, dropped: Int, farm: FarmId, into: FarmId, anyone: FarmId) -> Int {
  if anyone == farm { 0 } else if anyone == into { own + dropped } else { own }
}

proof fn deliveries_add_up(
  was: [Lot],
  now: [Lot],
  farm: FarmId,
  into: FarmId,
  anyone: FarmId,
  count: Int,
) {
  require farm != into, 0 <= count <= was.size, now.size == was.size
  require every id, lot in was { effects.is_merged(lot, now[id], farm, into) }
  claim delivered(now[..count], anyone)
    == joined(delivered(was[..count], anyone), delivered(was[..count], farm), farm, into, anyone)
  decreases count

  if count > 0 { deliveries_add_up(was, now, farm, into, anyone, count - 1) }
}

proof fn has_none_without_deliveries(board: Board, farm: FarmId, id: LotId) {
  require id < board.lots.size
  require every lot in board.lots {
    if lot.origin is :delivered(delivery) { delivery.farm != farm }
  }

  claim board.lots[id].coffee.dry.of(farm) == 0
  decreases id

  spec lot = board.lots[id]
  if lot.origin is not :delivered(_) {
    has_none_without_deliveries(board, farm, lot.sources[0])
    if lot.origin is :combined { has_none_without_deliveries(board, farm, lot.sources[1]) }
    if lot.origin is :split(false) | :weighed(_, _) {
      fairness.more_coffee_never_gets_less(
        board.lots[lot.sources[0]].coffee.dry,
        lot.coffee.dry,
        farm,
        farm,
      )
    }
  }
}
