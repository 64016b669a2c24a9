// How what each farmer has been paid stands against what she has earned.
import ./board { Board }
import ./lots { Lot }
import ./payouts { Payout, paid_to }
import ./season { Season }
import ./shares { FarmId, Shares }

pub data Balance { earned: Int, paid: Int, owed: Int, ahead: Int }

// One farmer's. She's owed or ahead, and never both.
pub fn Balance.new(earned: Int, paid: Int) -> Balance {
  Balance { earned, paid, owed: max(0, earned - paid), ahead: max(0, paid - earned) }
}

// Each farm's, in the order of their ids. One that's been merged into another has only zeros.
pub fn balances_of(season: Season) -> List<Balance> {
  claim result.size == season.farmers.size
  claim every at, balance in result {
    balance.earned == earned_by(season.board, FarmId(at))
      and balance.paid == paid_to(season.payouts, FarmId(at))
      and balance.paid + balance.owed - balance.ahead == balance.earned
      and min(balance.owed, balance.ahead) == 0
  }

  (earned, paid) = (earnings_on(season.board), sums_of(season.payouts))
  List.filled_by(
    season.farmers.size,
    at => Balance(earned.of(FarmId(at)), paid.get(FarmId(at)) else 0),
  )
}

pub spec fn earned_by(board: Board, farm: FarmId) -> Int {
  board.lots.sum(lot => lot.payment_to(farm))
}

pub fn earnings_on(board: Board) -> Shares {
  claim every farm: FarmId { result.of(farm) == earned_by(board, farm) }

  var earned = Shares()
  for lot in board.lots {
    if lot.origin is :sold(sale) { earned = earned.plus(sale.payments) }
  }

  earned
}

fn sums_of(payouts: [Payout]) -> Map<FarmId, Int> {
  claim every farm: FarmId { (result.get(farm) else 0) == paid_to(payouts, farm) }

  var paid = Map<FarmId, Int>()
  for payout in payouts { paid.get_or_insert(payout.farm, 0) += payout.counted() }
  paid
}

// One farmer's being ahead takes nothing from what the others are owed.
pub fn season_total(season: Season) -> Balance {
  spec each = balances_of(season)
  claim result.paid + result.owed - result.ahead == result.earned
  claim result.earned == each.sum(it => it.earned) and result.paid == each.sum(it => it.paid)
  claim result.owed == each.sum(it => max(0, it.earned - it.paid))

  balances = balances_of(season)
  Balance {
    earned: balances.sum(balance => balance.earned),
    paid: balances.sum(balance => balance.paid),
    owed: balances.sum(balance => balance.owed),
    ahead: balances.sum(balance => balance.ahead),
  }
}

// The farms in a sold lot that would be ahead if it paid `payments` instead, and by how much.
pub fn ahead_after(season: Season, lot: Lot, payments: Shares) -> Map<FarmId, Int> {
  claim every at in 0..season.farmers.size {
    result.get(FarmId(at)) == would_be_ahead(season, lot, payments, FarmId(at))
  }

  var ahead = Map<FarmId, Int>()
  for at, now in balances_of(season) {
    invariant every other: FarmId {
      ahead.get(other)
        == if 0 <= Int(other) < at { would_be_ahead(season, lot, payments, other) } else { none }
    }

    farm = FarmId(at)
    then = Balance(now.earned - lot.payment_to(farm) + payments.of(farm), now.paid)
    if lot.coffee.dry.of(farm) > 0 and then.ahead > 0 { ahead[farm] = then.ahead }
  }

  ahead
}

spec fn would_be_ahead(season: Season, lot: Lot, payments: Shares, farm: FarmId) -> Int? {
  earned = earned_by(season.board, farm) - lot.payment_to(farm) + payments.of(farm)
  over = paid_to(season.payouts, farm) - earned
  if lot.coffee.dry.of(farm) > 0 and over > 0 { over } else { none }
}
