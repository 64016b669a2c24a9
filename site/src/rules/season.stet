// A season's journal, with the farmers, lots and pay that follow from it, and what each kind of
// entry does to those. Only the journal is saved.
import json { Json }
import time
import ./amounts { Words }
import ./balances
import ./board { Board, Refusal }
import ./changes { Change, Changed, Merge }
import ./editions { Edition, current }
import ./effects
import ./journal { Action, Entry, Journal }
import ./lots { Delivery, LotId, Reason, Sale }
import ./merging { Spellings }
import ./names { name_key, old_name_key }
import ./paydays { Payday }
import ./payouts { Occasion, Payout, keeps_payouts, paid_to }
import ./recording
import ./replay { replay }
import ./saved { Saved }
import ./shares { FarmId }

// A farm's id is its farmer's position in `farmers`. One that's merged keeps its place, so that no
// id changes. `part_of` has the farm that each is part of now, which is itself until then.
pub type Season {
  pub readonly journal: Journal,
  pub readonly farmers: List<Words> = [],
  pub readonly part_of: List<FarmId> = [],
  pub readonly board: Board = Board(),
  pub readonly changes: List<Change> = [],
  pub readonly payouts: List<Payout> = [],
  name_keys: List<Text> = [],
}
  claim @part_of.size == @farmers.size
    and every farm in @part_of { @part_of.get(Int(farm)) == farm }
  claim @name_keys.size == @farmers.size
    and every index, name in @farmers { @name_keys[index] == name_key(name) }
  // No two farmers have the same old key, though two from an earlier edition may look the same.
  claim every index, name in @farmers {
    every earlier in 0..index {
      @part_of.get(index) != FarmId(index)
        or @part_of.get(earlier) != FarmId(earlier)
        or old_name_key(@farmers[earlier]) != old_name_key(name)
    }
  }
  // The editions are in order, so a file has only to say where each begins.
  claim every at, entry in @journal.entries {
    entry.edition != :original and every earlier in 0..at {
      not entry.edition.is_before(@journal.entries[earlier].edition)
    }
  }
  // Every new cancellation, corrected sale and change of allowances has a name and a reason.
  claim every entry in @journal.entries {
    recording.is_signed(entry.action, entry.reason, entry.edition)
  }
  // Money that was handed over never changes, and stops counting only with a name and a reason.
  claim every pub method { keeps_payouts(old @payouts, @payouts, @part_of) }

pub fn Season.new(title: Words, is_example: Bool = false) -> Season {
  Season { journal: Journal { title, is_example } }
}

// Where a replay begins. What was taken back is kept, since no entry would bring it back.
internal fn Season.before_entries(journal: Journal) -> Season {
  Season {
    journal: Journal {
      title: journal.title,
      is_example: journal.is_example,
      taken_back: journal.taken_back,
      pay_taken_back: journal.pay_taken_back,
    },
  }
}

// Whether there's such a farm, and it hasn't been merged into another.
pub fn Season.has_farm(self, farm: FarmId) -> Bool { @part_of.get(Int(farm)) == farm }

// The farm that an id from before a merge stands for.
pub fn Season.farm_now(self, farm: FarmId) -> FarmId { @part_of[Int(farm)] }

pub fn Season.name_of(self, farm: FarmId) -> Text { @farmers[Int(@farm_now(farm))] }

pub fn Season.farms(self) -> List<FarmId> {
  List.filled_by(@farmers.size, index => FarmId(index)).filter(farm => @has_farm(farm))
}

// If an earlier edition left several farmers with this name, it's the one who was added first.
pub fn Season.farm_named(
  self,
  name: Str,
  other_than: FarmId? = none,
  edition: Edition = current,
) -> FarmId? {
  claim if result is some(farm) { other_than != farm and is_called(self, farm, name, edition) }
  claim every other: FarmId {
    if other_than != other and is_called(self, other, name, edition) {
      result is some(farm) and Int(farm) <= Int(other)
    }
  }

  key = name_key(name)
  for index, own in @name_keys {
    farm = FarmId(index)
    if own != key or not @has_farm(farm) or other_than == farm { continue }
    if edition.sees_names or old_name_key(@farmers[index]) == old_name_key(name) { return farm }
  }

  none
}

pub spec fn is_called(season: Season, farm: FarmId, name: Str, edition: Edition) -> Bool {
  season.has_farm(farm)
    and if edition == :exact_gains {
      name_key(season.farmers[Int(farm)]) == name_key(name)
    } else {
      old_name_key(season.farmers[Int(farm)]) == old_name_key(name)
    }
}

// The names of the farmers who have a delivery that wasn't canceled.
pub fn Season.suppliers(self) -> List<Text> {
  var farms = Set<FarmId>()
  for lot in @board.lots {
    if lot.origin is :delivered(delivery) and lot.status is not :canceled {
      farms.add(delivery.farm)
    }
  }

  @farms().filter(farm => farms.has(farm)).map(farm => @name_of(farm))
}

// Fails with a Refusal if the action isn't allowed now, and then records nothing. Only a replay
// gives an earlier edition, and the entry then has the outcome that it had at the time.
pub fn Season.record(
  edit self,
  day: time.Date,
  action: Action,
  reason: Reason? = none,
  edition: Edition = current,
) {
  require not edition.is_before(@journal.entries.last()?.edition else :summed_gains)
  claim succeeds
    == (recording.is_allowed(old self, action, edition)
      and recording.is_signed(action, reason, edition))
  claim if fails { identical(self, old self) }
  claim if succeeds { recording.did(old self, self, day, action, edition) }
  claim if succeeds { recording.did_list(old self, self, day, action, reason) }
  claim if succeeds { recording.did_pay(old self, self, day, action, edition) }
  claim if succeeds {
    identical(@journal, Journal { ..old @journal, entries: @journal.entries })
      and identical(
        @journal.entries,
        old @journal.entries + [Entry { day, action, reason, edition }],
      )
  }

  claim action is :deliver(_, _) | :rename(_, _) | :advance(_, _)
    or identical(@farmers, old @farmers)
  claim action is :allow(_) or identical(@board.allowances, old @board.allowances)
  claim action is :merge(_, _, _) or effects.keeps_reasons(old @board, @board)
  claim action is :merge(_, _, _) or recording.merges_nobody(old self, self)
  claim edition != current or recording.makes_no_double(old self, self)

  // Only an advance hands a farmer more than she's owed at that moment. A merge hands over nothing,
  // and `did_pay` says whose the earlier amounts then are.
  claim action is :advance(_, _) | :merge(_, _, _) or every farm: FarmId {
    paid_to(@payouts, farm) <= paid_to(old @payouts, farm) + paydays.owed_to(old self, farm)
  }

  if edition.needs_reasons and action.needs_reason() and reason is none { fail Refusal.no_reason }
  entry = Entry { day, action, reason, edition }
  @apply(entry)
  @journal.entries.push(entry)
}

fn Season.apply(edit self, entry: Entry) {
  (day, edition) = (entry.day, entry.edition)
  match entry.action {
    :deliver(farmer, reading) =>
      @board.deliver(day, Delivery { farm: @enroll(farmer, edition), reading })
    :cancel(lot) => {
      @board.cancel(lot)
      @list_change(entry, :canceled(lot))
    }
    :combine(ids, into) => @combine(day, ids, into)
    :split(lot, weight) => @board.split(day, lot, weight)
    :weigh(lot, weighing) => @board.weigh(day, lot, weighing, edition: edition)
    :accept(lot, reason) => @board.accept(lot, reason)
    :discard(lot, reason) => @board.discard(lot, reason)
    :sell(lot, buyer, proceeds) => @board.sell(day, lot, buyer, proceeds)
    :correct_sale(lot, buyer, proceeds) => {
      was = @sale_of(lot)
      @board.correct_sale(lot, buyer, proceeds)
      if was.buyer != buyer or was.proceeds != proceeds {
        @list_change(entry, :corrected(lot, was, @sale_of(lot)))
      }
    }
    :allow(allowances) => {
      if allowances != @board.allowances {
        @list_change(entry, :allowances(@board.allowances, allowances))
      }

      @board.set_allowances(allowances)
    }
    :rename(farm, farmer) => @rename(farm, farmer, edition)
    :merge(farm, into, reason) => @merge(day, farm, into, reason)
    :advance(farmer, pesos) => {
      farm = @enroll(farmer, edition)
      @payouts.push(Payout { day, occasion: :advance, farm, pesos })
    }
    :payday(payday) => @pay(day, payday)
    :void(at, reason) => @void(day, at, reason)
  }
}

fn Season.pay(edit self, day: time.Date, payday: Payday) {
  claim every farm: FarmId {
    paid_to(@payouts, farm) <= paid_to(old @payouts, farm) + paydays.owed_to(old self, farm)
  }

  paydays.check(self, payday)
  for done, amount in payday.amounts {
    // The farms are in order, so none that's still to come has been paid.
    invariant every farm: FarmId {
      is_past = done > 0 and Int(farm) <= Int(payday.amounts[done - 1].farm)
      paid_to(@payouts, farm)
        <= paid_to(old @payouts, farm) + if is_past { paydays.owed_to(old self, farm) } else { 0 }
    }

    occasion = Occasion.payday(payday.number)
    @payouts.push(Payout { day, occasion, farm: amount.farm, pesos: amount.pesos })
  }
}

fn Season.void(edit self, day: time.Date, at: Size, reason: Reason) {
  payout = @payouts.get(at) else fail Refusal.no_such_payout
  if payout.voided is not none { fail Refusal.already_void }
  @changes.push(Change { day, what: :voided(payout), reason })
  @payouts[at].voided = reason
}

fn Season.list_change(edit self, entry: Entry, what: Changed) {
  @changes.push(Change { day: entry.day, what, reason: entry.reason })
}

fn Season.sale_of(self, id: LotId) -> Sale {
  @board.lots.get(id)?.sale() else fail Refusal.not_sold
}

fn Season.enroll(edit self, farmer: Words, edition: Edition) -> FarmId {
  claim recording.did_enroll(old self, self, result, farmer, edition)
  claim identical(@board, old @board) and identical(@journal, old @journal)

  if @farm_named(farmer, edition: edition) is some(farm) { return farm }
  new_farm = FarmId(@farmers.size)
  @farmers.push(farmer)
  @part_of.push(new_farm)
  @name_keys.push(name_key(farmer))
  new_farm
}

// All the lots are checked first, so that a refusal leaves none of them poured.
fn Season.combine(edit self, day: time.Date, ids: [LotId], into: LotId) {
  claim succeeds == recording.can_combine_all(old self, ids, into)
  claim if fails {
    identical(self, old self)
  } else {
    effects.did_combine(old @board.lots, @board.lots, day, ids, into)
  }

  if ids.is_empty() or Set.of(ids).size < ids.size { fail Refusal.cannot_join }
  for id in ids { @board.check_can_join(id, into) }

  var pool = into
  for done, id in ids {
    invariant if done == 0 {
      pool == into and identical(@board, old @board)
    } else {
      pool == @board.lots.size - 1
        and effects.did_combine(old @board.lots, @board.lots, day, ids[..done], into)
    }

    @board.combine(day, id, pool)
    pool = @board.newest().id
  }
}

fn Season.rename(edit self, farm: FarmId, farmer: Words, edition: Edition) {
  claim succeeds == recording.can_rename(old self, farm, farmer, edition)
  claim if succeeds { @farmers == (old @farmers).with_item_at(Int(farm), farmer) }

  if not @has_farm(farm) { fail Refusal.no_such_farm }
  if @farm_named(farmer, other_than: farm, edition: edition) is not none { fail Refusal.name_taken }
  @name_keys[Int(farm)] = name_key(farmer)
  @farmers[Int(farm)] = farmer
}

fn Season.merge(edit self, day: time.Date, farm: FarmId, into: FarmId, reason: Reason) {
  if farm == into or not @has_farm(farm) or not @has_farm(into) { fail Refusal.cannot_merge }
  names = Spellings { dropped: @farmers[Int(farm)], kept: @farmers[Int(into)] }
  moved = @payouts.filter(it => it.farm == farm).map(it => Payout { ..it, farm: into })
  earned = balances.earnings_on(@board)
  @board.merge(farm, into)
  for edit payout in @payouts {
    if payout.farm == farm { payout.farm = into }
  }

  @part_of = @part_of.map(whole => if whole == farm { into } else { whole })

  rounded = merging.rounding(earned, balances.earnings_on(@board), farm, into)
  @changes.push(Change { day, what: :merged(Merge { into, names, moved, rounded }), reason })
}

// What was taken back has no entry, but is listed among the changes in its turn.
internal fn Season.list_taken_back(edit self, is_next: fn(Size) -> Bool) {
  claim identical(self, Season { ..old self, changes: @changes })

  for gone in @journal.pay_taken_back.filter(gone => is_next(gone.place)) {
    what = Changed.taken_back(gone, @farmers.size)
    @changes.push(Change { day: gone.day, what, reason: gone.reason })
  }
}

pub Season is StandIn {
  fn stand_in(self) -> Saved { Saved.of(self) }

  fn from_stand_in(take saved: Saved) -> Season? { replay(saved.journal()) }
}

pub Season is Json
