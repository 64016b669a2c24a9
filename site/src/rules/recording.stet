// When an entry is allowed in a season, and what recording it has to do. None of this is run.
import time
import ./amounts { Words }
import ./changes { Change, Changed, Merge }
import ./editions { Edition }
import ./effects
import ./journal { Action }
import ./lots { Delivery, LotId, Reason }
import ./merging { Spellings }
import ./paydays
import ./payouts { Payout }
import ./season { Season, is_called }
import ./shares { FarmId }

pub spec fn is_allowed(season: Season, action: Action, edition: Edition) -> Bool {
  board = season.board
  match action {
    :deliver(_, _) | :allow(_) | :advance(_, _) => true
    :cancel(id) => effects.can_cancel(board, id)
    :combine(ids, into) => can_combine_all(season, ids, into)
    :split(id, weight) => effects.can_split(board, id, weight)
    :weigh(id, weighing) => effects.can_weigh(board, id, weighing.work)
    :accept(id, _) | :discard(id, _) => effects.is_held(board, id)
    :sell(id, _, _) => effects.can_sell(board, id)
    :correct_sale(id, _, _) => effects.is_sold(board, id)
    :rename(farm, name) => can_rename(season, farm, name, edition)
    :merge(farm, into, _) => farm != into and season.has_farm(farm) and season.has_farm(into)
    :payday(payday) => paydays.is_due(season, payday)
    :void(at, _) => at < season.payouts.size and season.payouts[at].voided is none
  }
}

// A `Reason` has a name and a text, neither of which can be blank.
pub spec fn is_signed(action: Action, reason: Reason?, edition: Edition) -> Bool {
  is_change = action is :cancel(_) | :correct_sale(_, _, _) | :allow(_)
  not is_change or reason is not none or edition is :original | :summed_gains
}

pub spec fn can_combine_all(season: Season, ids: [LotId], into: LotId) -> Bool {
  ids.size > 0 and every at, id in ids {
    effects.can_combine(season.board, id, into) and every earlier in 0..at { ids[earlier] != id }
  }
}

pub spec fn can_rename(season: Season, farm: FarmId, name: Str, edition: Edition) -> Bool {
  season.has_farm(farm)
    and every other: FarmId { other == farm or not is_called(season, other, name, edition) }
}

// An old entry does the same as a new one, except as its edition says.
pub spec fn did(
  before: Season,
  after: Season,
  day: time.Date,
  action: Action,
  edition: Edition,
) -> Bool {
  (was, now) = (before.board, after.board)
  match action {
    :deliver(name, reading) => now.lots.last()?.origin is some(:delivered(Delivery { farm, .. }))
      and did_enroll(before, after, farm, name, edition)
      and effects.did_deliver(was, now, day, Delivery { farm, reading })
    :cancel(id) => effects.did_cancel(was, now, id)
    :combine(ids, into) => effects.did_combine(was.lots, now.lots, day, ids, into)
    :split(id, weight) => effects.did_split(was, now, day, id, weight)
    :weigh(id, weighing) => effects.did_weigh(was, now, day, id, weighing, edition)
    :accept(id, reason) => effects.did_accept(was, now, id, reason)
    :discard(id, reason) => effects.did_discard(was, now, id, reason)
    :sell(id, buyer, proceeds) => effects.did_sell(was, now, day, id, buyer, proceeds)
    :correct_sale(id, buyer, proceeds) => effects.did_correct_sale(was, now, id, buyer, proceeds)
    :allow(allowances) => identical(now.allowances, allowances) and identical(now.lots, was.lots)
    :rename(farm, name) =>
      identical(now, was) and after.farmers == before.farmers.with_item_at(Int(farm), name)
    :merge(farm, into, _) => effects.did_merge(was, now, farm, into)
      and after.part_of == before.part_of.map(whole => if whole == farm { into } else { whole })
    :advance(_, _) | :payday(_) | :void(_, _) => identical(now, was)
  }
}

// Every farm is part of the one that it was, and any new farm stands alone.
pub spec fn merges_nobody(before: Season, after: Season) -> Bool {
  before.part_of.size <= after.part_of.size
    and every at, whole in after.part_of { whole == (before.part_of.get(at) else FarmId(at)) }
}

// Any two farmers whose names look the same already did.
pub spec fn makes_no_double(before: Season, after: Season) -> Bool {
  every farm: FarmId {
    every other: FarmId {
      are_doubles(before, farm, other) or not are_doubles(after, farm, other)
    }
  }
}

spec fn are_doubles(season: Season, farm: FarmId, other: FarmId) -> Bool {
  farm != other
    and season.has_farm(other)
    and is_called(season, farm, season.farmers[Int(other)], :exact_gains)
}

// What an entry does to the record of the money that has been handed over. Most do nothing.
pub spec fn did_pay(
  before: Season,
  after: Season,
  day: time.Date,
  action: Action,
  edition: Edition,
) -> Bool {
  (was, now) = (before.payouts, after.payouts)
  match action {
    :advance(name, pesos) => now.last()?.farm is some(farm)
      and did_enroll(before, after, farm, name, edition)
      and identical(now, was + [Payout { day, occasion: :advance, farm, pesos }])
    :payday(payday) => now.size == was.size + payday.amounts.size
      and identical(now[..was.size], was)
      and every at, amount in payday.amounts {
        now[was.size + at] == Payout {
          day,
          occasion: :payday(payday.number),
          farm: amount.farm,
          pesos: amount.pesos,
        }
      }
    :void(at, reason) => now == was.with_item_at(at, Payout { ..was[at], voided: reason })
    :merge(farm, into, _) => now.size == was.size and every at, payout in was {
      now[at] == Payout { ..payout, farm: if payout.farm == farm { into } else { payout.farm } }
    }
    else => identical(now, was)
  }
}

// Whatever an entry cancels, corrects, allows, voids or merges is added to the list of changes,
// with the reason that was given and the figures before and after. Those already listed stay as
// they were.
pub spec fn did_list(
  before: Season,
  after: Season,
  day: time.Date,
  action: Action,
  reason: Reason?,
) -> Bool {
  if action is :merge(farm, into, own) {
    some(:merged(Merge { moved, rounded, .. })) = after.changes.last()?.what else return false
    names = Spellings { dropped: before.farmers[Int(farm)], kept: before.farmers[Int(into)] }
    merged = Changed.merged(Merge { into, names, moved, rounded })
    return moved.size == before.payouts.count(payout => payout.farm == farm)
      and identical(after.changes, before.changes + [Change { day, what: merged, reason: own }])
  }

  what = changed_by(before, after, action) else return identical(after.changes, before.changes)
  given = if action is :void(_, own) { some(own) } else { reason }
  identical(after.changes, before.changes + [Change { day, what, reason: given }])
}

spec fn changed_by(before: Season, after: Season, action: Action) -> Changed? {
  (was, now) = (before.board, after.board)
  if action is :cancel(id) { return :canceled(id) }
  if action is :void(at, _) { return :voided(before.payouts[at]) }
  if was.allowances != now.allowances { return :allowances(was.allowances, now.allowances) }
  :correct_sale(id, _, _) = action else return none
  (:sold(first), :sold(second)) = (was.lots[id].origin, now.lots[id].origin) else return none
  if first.buyer == second.buyer and first.proceeds == second.proceeds { return none }
  :corrected(id, first, second)
}

// The farm is the first whose farmer has this name now. Only if nobody had it is a farmer added.
pub spec fn did_enroll(
  before: Season,
  after: Season,
  farm: FarmId,
  name: Words,
  edition: Edition,
) -> Bool {
  is_known = any other: FarmId { is_called(before, other, name, edition) }
  is_called(after, farm, name, edition)
    and (every other: FarmId {
      Int(farm) <= Int(other) or not is_called(before, other, name, edition)
    })
    and after.farmers == if is_known { before.farmers } else { before.farmers + [name] }
}
