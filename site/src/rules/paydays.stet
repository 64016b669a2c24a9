// What a payday hands to each farmer.
import ./balances { balances_of, earned_by }
import ./board { Refusal }
import ./payouts { paid_to }
import ./season { Season }
import ./shares { FarmId }

pub table Multiple | pesos: Int {
  one              | 1
  fifty            | 50
  thousand         | 1000
}

pub data Amount { farm: FarmId, pesos: Int }

// It's saved with its amounts, so that they're the ones that were seen before it was recorded.
pub data Payday { number: Int, multiple: Multiple, amounts: List<Amount> }

// The payday that would be recorded now. Its farms are in the order of their ids.
pub fn payday_for(season: Season, multiple: Multiple, left_out: [FarmId]) -> Payday {
  claim result.amounts.is_empty() or is_due(season, result)
  claim result.multiple == multiple

  // What a farmer gets depends on nobody's balance but her own.
  claim every at in 0..season.farmers.size {
    farm = FarmId(at)
    result.amounts.sum(it => if it.farm == farm { it.pesos } else { 0 })
      == if left_out.has(farm) { 0 } else { due_to(season, farm, multiple) }
  }

  var amounts = List<Amount>()
  for at, balance in balances_of(season) {
    pesos = rounded_down(balance.owed, multiple)
    if pesos > 0 and not left_out.has(FarmId(at)) {
      amounts.push(Amount { farm: FarmId(at), pesos })
    }
  }

  Payday { number: next_number(season), multiple, amounts }
}

fn rounded_down(pesos: Int, multiple: Multiple) -> Int { pesos - pesos % multiple.pesos }

fn next_number(season: Season) -> Int {
  claim result >= 1
  claim every payout in season.payouts {
    if payout.occasion is :payday(number) { number < result }
  }

  claim every gone in season.journal.pay_taken_back { not gone.was_payday(result) }

  var last = 0
  for payout in season.payouts {
    if payout.occasion is :payday(number) { last = max(last, number) }
  }

  var next = last + 1
  while season.journal.pay_taken_back.any(gone => gone.was_payday(next)) { next += 1 }
  next
}

// Refuses one with nobody on it, or that was worked out before something changed.
pub fn check(season: Season, payday: Payday) {
  claim succeeds == is_due(season, payday)

  if payday.amounts.is_empty() { fail Refusal.nobody_to_pay }
  if payday.number != next_number(season) { fail Refusal.not_owed }
  balances = balances_of(season)
  for at, amount in payday.amounts {
    balance = balances.get(Int(amount.farm)) else fail Refusal.no_such_farm
    is_in_order = at == 0 or Int(payday.amounts[at - 1].farm) < Int(amount.farm)
    is_right = amount.pesos > 0 and amount.pesos == rounded_down(balance.owed, payday.multiple)
    if not (is_in_order and is_right) { fail Refusal.not_owed }
  }
}

// It has the next number and at least one farmer. Each is on it once, for what's due to her.
pub spec fn is_due(season: Season, payday: Payday) -> Bool {
  payday.number == next_number(season)
    and payday.amounts.size > 0
    and every at, amount in payday.amounts {
      0 <= Int(amount.farm) < season.farmers.size
        and (at == 0 or Int(payday.amounts[at - 1].farm) < Int(amount.farm))
        and amount.pesos > 0
        and amount.pesos == due_to(season, amount.farm, payday.multiple)
    }
}

pub spec fn owed_to(season: Season, farm: FarmId) -> Int {
  max(0, earned_by(season.board, farm) - paid_to(season.payouts, farm))
}

spec fn due_to(season: Season, farm: FarmId, multiple: Multiple) -> Int {
  owed = owed_to(season, farm)
  match multiple {
    :one => owed
    :fifty => owed / 50 * 50
    :thousand => owed / 1000 * 1000
  }
}
