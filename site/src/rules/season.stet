// A season is the list of all that was recorded in it. Only that list is saved, and the board is
// rebuilt from it by the same rules, so no file can hold a board that breaks them.
import json { Json }
import time
import unicode
import ./amounts { Proceeds, Reading, ScaleWeight, Words }
import ./balances
import ./board { Board, Refusal }
import ./changes { Change, Changed, Merge }
import ./effects
import ./losses { Allowances, Step }
import ./lots { Delivery, LotId, Reason, Sale, Weighing }
import ./merging { Spellings }
import ./paydays { Payday }
import ./payouts { Occasion, PayTakenBack, Payout, keeps_payouts, paid_to }
import ./recording
import ./shares { FarmId }

pub type Action =
  | deliver(farmer: Words, reading: Reading)
  | cancel(lot: LotId)
  | combine(lots: List<LotId>, into: LotId)
  | split(lot: LotId, weight: ScaleWeight)
  | weigh(lot: LotId, weighing: Weighing)
  | accept(lot: LotId, reason: Reason)
  | discard(lot: LotId, reason: Reason)
  | sell(lot: LotId, buyer: Words, proceeds: Proceeds)
  | correct_sale(lot: LotId, buyer: Words, proceeds: Proceeds)
  | allow(Allowances)
  | rename(farm: FarmId, farmer: Words)
  | merge(farm: FarmId, into: FarmId, reason: Reason)
  | advance(farmer: Words, pesos: Proceeds)
  | payday(Payday)
  | void(payout: Size, reason: Reason)

// Whether it changes what was settled before, and so has to say who did that and why.
fn Action.needs_reason(self) -> Bool { self is :cancel(_) | :correct_sale(_, _, _) | :allow(_) }

pub data Entry { day: time.Date, action: Action, reason: Reason? = none }

// A held weighing whose entry was removed. It has its own figures, since its lot may be gone too.
pub data TakenBack { day: time.Date, tag: Int, step: Step, reason: Reason }

// `adds_up_gains` is false in one from the first release, which allowed 1% at every weighing.
// The first `old_entries` entries are from before a hulling could lose too little or a change
// needed a reason, and are read by the rules of their time. A journal that was saved then has no
// such count, since they all are.
pub data Journal {
  title: Words,
  is_example: Bool = false,
  adds_up_gains: Bool = false,
  old_entries: Size? = none,
  entries: List<Entry>,
  taken_back: List<TakenBack> = [],
  pay_taken_back: List<PayTakenBack> = [],
}

pub Journal is Json

pub fn Journal.old_count(self) -> Size { min(@old_entries else @entries.size, @entries.size) }

// A farm's id is its farmer's position in `farmers`. One that's merged keeps its place, so that no
// id changes. `part_of` has the farm that each is part of now, which is itself until then.
pub type Season {
  pub readonly journal: Journal,
  pub readonly farmers: List<Words> = [],
  pub readonly part_of: List<FarmId> = [],
  pub readonly board: Board = Board(),
  pub readonly changes: List<Change> = [],
  pub readonly payouts: List<Payout> = [],
  farms_by_name: Map<Text, FarmId> = Map(),
}
  claim @part_of.size == @farmers.size
    and every farm in @part_of { @part_of.get(Int(farm)) == farm }
  // Each farmer's name leads to her own farm, and no other name leads anywhere.
  claim every index, name in @farmers {
    @part_of.get(index) != FarmId(index) or @farms_by_name.get(name_key(name)) == FarmId(index)
  }
  claim every name, farm in @farms_by_name {
    0 <= Int(farm) < @farmers.size
      and @part_of.get(Int(farm)) == farm
      and name_key(@farmers[Int(farm)]) == name
  }
  // Every new cancellation, corrected sale and change of allowances has a name and a reason.
  claim @journal.old_entries is some(count)
    and count <= @journal.entries.size
    and every at, entry in @journal.entries {
      at < count or recording.is_signed(entry.action, entry.reason)
    }
  // Money that was handed over never changes, and stops counting only with a name and a reason.
  claim every pub method { keeps_payouts(old @payouts, @payouts, @part_of) }

pub fn Season.new(title: Words, is_example: Bool = false) -> Season {
  Season {
    journal: Journal { title, is_example, adds_up_gains: true, old_entries: 0, entries: [] },
  }
}

// Whether there's such a farm, and it hasn't been merged into another.
pub fn Season.has_farm(self, farm: FarmId) -> Bool { @part_of.get(Int(farm)) == farm }

// The farm that an id from before a merge stands for.
pub fn Season.farm_now(self, farm: FarmId) -> FarmId { @part_of[Int(farm)] }

pub fn Season.name_of(self, farm: FarmId) -> Text { @farmers[Int(@farm_now(farm))] }

pub fn Season.farms(self) -> List<FarmId> {
  List.filled_by(@farmers.size, index => FarmId(index)).filter(farm => @has_farm(farm))
}

pub fn Season.farm_named(self, name: Str) -> FarmId? {
  claim every farm: FarmId { (result == farm) == is_called(self, farm, name) }

  @farms_by_name.get(name_key(name))
}

pub spec fn is_called(season: Season, farm: FarmId, name: Str) -> Bool {
  season.has_farm(farm) and name_key(season.farmers[Int(farm)]) == name_key(name)
}

// A name matches however it's capitalized or spaced.
fn name_key(name: Str) -> Text { unicode.name_key(name).words().list().join(" ") }

// The names of the farmers who have a delivery that wasn't canceled.
pub fn Season.suppliers(self) -> List<Text> {
  var farms = Set<FarmId>()
  for lot in @board.lots {
    if lot.origin is :delivered(delivery) and lot.status is not :canceled {
      farms.add(delivery.farm)
    }
  }

  @farms().filter(farm => farms.has(farm)).map(farm => @name_of(farm))
}

pub fn Season.has_payday(self, number: Int) -> Bool {
  @payouts.any(payout => payout.occasion == :payday(number))
}

// Fails with a Refusal if the action isn't allowed now, and then records nothing.
pub fn Season.record(edit self, day: time.Date, action: Action, reason: Reason? = none) {
  claim succeeds == (recording.is_allowed(old self, action) and recording.is_signed(action, reason))
  claim if fails { identical(self, old self) }
  claim if succeeds { recording.did(old self, self, day, action, false) }
  claim if succeeds { recording.did_list(old self, self, day, action, reason) }
  claim if succeeds { recording.did_pay(old self, self, day, action) }
  claim if succeeds {
    identical(@journal, Journal { ..old @journal, entries: @journal.entries })
      and identical(@journal.entries, old @journal.entries + [Entry { day, action, reason }])
  }

  claim action is :deliver(_, _) | :rename(_, _) | :advance(_, _)
    or identical(@farmers, old @farmers)
  claim action is :allow(_) or identical(@board.allowances, old @board.allowances)
  claim action is :merge(_, _, _) or effects.keeps_reasons(old @board, @board)
  claim action is :merge(_, _, _) or recording.merges_nobody(old self, self)

  // Only an advance hands a farmer more than she's owed at that moment. A merge hands over nothing,
  // and `did_pay` says whose the earlier amounts then are.
  claim action is :advance(_, _) | :merge(_, _, _) or every farm: FarmId {
    paid_to(@payouts, farm) <= paid_to(old @payouts, farm) + paydays.owed_to(old self, farm)
  }

  if action.needs_reason() and reason is none { fail Refusal.no_reason }
  entry = Entry { day, action, reason }
  @apply(entry, is_old: false)
  @journal.entries.push(entry)
}

// Makes an entry from an earlier release again, with the outcome that it had then.
fn Season.record_old(edit self, entry: Entry) {
  claim succeeds == recording.is_allowed(old self, entry.action)
  claim if succeeds { recording.did(old self, self, entry.day, entry.action, true) }
  claim if succeeds { recording.did_pay(old self, self, entry.day, entry.action) }
  claim if succeeds {
    recording.did_list(old self, self, entry.day, entry.action, entry.reason)
  }

  claim entry.action is :deliver(_, _) | :rename(_, _) | :advance(_, _)
    or identical(@farmers, old @farmers)
  claim entry.action is :allow(_) or identical(@board.allowances, old @board.allowances)
  claim entry.action is :merge(_, _, _) or effects.keeps_reasons(old @board, @board)
  claim entry.action is :merge(_, _, _) or recording.merges_nobody(old self, self)

  @apply(entry, is_old: true)
  @journal.entries.push(entry)
  @journal.old_entries = @journal.entries.size
}

fn Season.apply(edit self, entry: Entry, is_old: Bool) {
  day = entry.day
  match entry.action {
    :deliver(farmer, reading) => @board.deliver(day, Delivery { farm: @enroll(farmer), reading })
    :cancel(lot) => {
      @board.cancel(lot)
      @list_change(entry, :canceled(lot))
    }
    :combine(ids, into) => @combine(day, ids, into)
    :split(lot, weight) => @board.split(day, lot, weight)
    :weigh(lot, weighing) => @board.weigh(day, lot, weighing, checks_husk: not is_old)
    :accept(lot, reason) => @board.accept(lot, reason)
    :discard(lot, reason) => @board.discard(lot, reason)
    :sell(lot, buyer, proceeds) => @board.sell(day, lot, buyer, proceeds)
    :correct_sale(lot, buyer, proceeds) => {
      was = @sale_of(lot)
      @board.correct_sale(lot, buyer, proceeds)
      if was.buyer != buyer or was.proceeds != proceeds {
        @list_change(entry, :corrected(lot, was, @sale_of(lot)))
      }
    }
    :allow(allowances) => {
      if allowances != @board.allowances {
        @list_change(entry, :allowances(@board.allowances, allowances))
      }

      @board.set_allowances(allowances)
    }
    :rename(farm, farmer) => @rename(farm, farmer)
    :merge(farm, into, reason) => @merge(day, farm, into, reason)
    :advance(farmer, pesos) => {
      farm = @enroll(farmer)
      @payouts.push(Payout { day, occasion: :advance, farm, pesos })
    }
    :payday(payday) => @pay(day, payday)
    :void(at, reason) => @void(day, at, reason)
  }
}

fn Season.pay(edit self, day: time.Date, payday: Payday) {
  claim every farm: FarmId {
    paid_to(@payouts, farm) <= paid_to(old @payouts, farm) + paydays.owed_to(old self, farm)
  }

  paydays.check(self, payday)
  for done, amount in payday.amounts {
    // The farms are in order, so none that's still to come has been paid.
    invariant every farm: FarmId {
      is_past = done > 0 and Int(farm) <= Int(payday.amounts[done - 1].farm)
      paid_to(@payouts, farm)
        <= paid_to(old @payouts, farm) + if is_past { paydays.owed_to(old self, farm) } else { 0 }
    }

    occasion = Occasion.payday(payday.number)
    @payouts.push(Payout { day, occasion, farm: amount.farm, pesos: amount.pesos })
  }
}

fn Season.void(edit self, day: time.Date, at: Size, reason: Reason) {
  payout = @payouts.get(at) else fail Refusal.no_such_payout
  if payout.voided is not none { fail Refusal.already_void }
  @changes.push(Change { day, what: :voided(payout), reason })
  @payouts[at].voided = reason
}

fn Season.list_change(edit self, entry: Entry, what: Changed) {
  @changes.push(Change { day: entry.day, what, reason: entry.reason })
}

fn Season.sale_of(self, id: LotId) -> Sale {
  @board.lots.get(id)?.sale() else fail Refusal.not_sold
}

fn Season.enroll(edit self, farmer: Words) -> FarmId {
  claim recording.did_enroll(old self, self, result, farmer)
  claim identical(@board, old @board) and identical(@journal, old @journal)

  if @farm_named(farmer) is some(farm) { return farm }
  new_farm = FarmId(@farmers.size)
  @farmers.push(farmer)
  @part_of.push(new_farm)
  @farms_by_name[name_key(farmer)] = new_farm
  new_farm
}

// All the lots are checked first, so that a refusal leaves none of them poured.
fn Season.combine(edit self, day: time.Date, ids: [LotId], into: LotId) {
  claim succeeds == recording.can_combine_all(old self, ids, into)
  claim if fails {
    identical(self, old self)
  } else {
    effects.did_combine(old @board.lots, @board.lots, day, ids, into)
  }

  if ids.is_empty() or Set.of(ids).size < ids.size { fail Refusal.cannot_join }
  for id in ids { @board.check_can_join(id, into) }

  var pool = into
  for done, id in ids {
    invariant if done == 0 {
      pool == into and identical(@board, old @board)
    } else {
      pool == @board.lots.size - 1
        and effects.did_combine(old @board.lots, @board.lots, day, ids[..done], into)
    }

    @board.combine(day, id, pool)
    pool = @board.newest().id
  }
}

fn Season.rename(edit self, farm: FarmId, farmer: Words) {
  claim succeeds == recording.can_rename(old self, farm, farmer)
  claim if succeeds { @farmers == (old @farmers).with_item_at(Int(farm), farmer) }

  if not @has_farm(farm) { fail Refusal.no_such_farm }
  if @farm_named(farmer) is some(other) and other != farm { fail Refusal.name_taken }
  @farms_by_name.swap_remove(name_key(@name_of(farm)))
  @farms_by_name[name_key(farmer)] = farm
  @farmers[Int(farm)] = farmer
}

fn Season.merge(edit self, day: time.Date, farm: FarmId, into: FarmId, reason: Reason) {
  if farm == into or not @has_farm(farm) or not @has_farm(into) { fail Refusal.cannot_merge }
  names = Spellings { dropped: @farmers[Int(farm)], kept: @farmers[Int(into)] }
  moved = @payouts.filter(it => it.farm == farm).map(it => Payout { ..it, farm: into })
  earned = balances.earnings_on(@board)
  @board.merge(farm, into)
  for edit payout in @payouts {
    if payout.farm == farm { payout.farm = into }
  }

  @part_of = @part_of.map(whole => if whole == farm { into } else { whole })
  @farms_by_name.swap_remove(name_key(names.dropped))

  rounded = merging.rounding(earned, balances.earnings_on(@board), farm, into)
  @changes.push(Change { day, what: :merged(Merge { into, names, moved, rounded }), reason })
}

// Returns none if any entry isn't allowed where it stands.
pub fn replay(journal: Journal) -> Season? {
  claim if journal.adds_up_gains and result is some(season) {
    season.journal == Journal { ..journal, old_entries: journal.old_count() }
  }

  var season = Season(journal.title, is_example: journal.is_example)
  season.journal.taken_back = journal.taken_back
  season.journal.pay_taken_back = journal.pay_taken_back
  for done, entry in journal.entries {
    invariant if journal.adds_up_gains {
      season.journal == Journal {
        ..journal,
        old_entries: min(done, journal.old_count()),
        entries: journal.entries[..done],
      }
    }

    season.list_taken_back(place => place == done)
    if done < journal.old_count() {
      season.record_old(entry) catch _ { return none }
      if not journal.adds_up_gains {
        season.excuse_old_gain(entry) catch _ { return none }
      }
    } else {
      season.record(entry.day, entry.action, reason: entry.reason) catch _ { return none }
    }
  }

  season.list_taken_back(place => place >= journal.entries.size)
  season
}

// What was taken back has no entry, but is listed among the changes in its turn.
fn Season.list_taken_back(edit self, is_next: fn(Size) -> Bool) {
  claim identical(self, Season { ..old self, changes: @changes })

  for gone in @journal.pay_taken_back.filter(gone => is_next(gone.place)) {
    what = Changed.taken_back(gone, @farmers.size)
    @changes.push(Change { day: gone.day, what, reason: gone.reason })
  }
}

const old_gain = Reason {
  by: "Coffee Lot Shares",
  text: "This was allowed before small gains were added up.",
}

// A weighing that went through at the time still does, since later entries are about the lot that
// it made. The log of losses then says so.
fn Season.excuse_old_gain(edit self, entry: Entry) {
  :weigh(id, _) = entry.action else return
  if @board.lots[id].status is :held(hold) and hold.step.is_over_only_in_all() {
    @record_old(Entry { day: entry.day, action: :accept(id, old_gain) })
  }
}

pub Season is StandIn {
  fn stand_in(self) -> Journal { @journal }

  fn from_stand_in(take journal: Journal) -> Season? { replay(journal) }
}

pub Season is Json
