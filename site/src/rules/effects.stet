// What each action has to do to the board, for the claims on `Board` and `Season`. None of this is
// run, and it shares as little as it can with the code that it describes.
import time
import ./amounts { ScaleWeight }
import ./board { Board, Discard }
import ./coffee { Coffee }
import ./editions { Edition }
import ./gain { Gain }
import ./losses { Allowances, Step, Work }
import ./lots { Delivery, Grade, Hold, Lot, LotId, Reason, Stage, Weighing }
import ./shares { FarmId, has_mix, is_fair }

// No lot is removed, and those that `is_kept` picks are just as they were.
pub spec fn keeps(before: [Lot], after: [Lot], is_kept: fn(Lot) -> Bool) -> Bool {
  before.size <= after.size
    and every id, lot in before { not is_kept(lot) or identical(after[id], lot) }
}

// No weighing that's on record is changed or removed, and nor is its reason.
pub spec fn keeps_reasons(before: Board, after: Board) -> Bool {
  before.lots.size <= after.lots.size
    and before.discards.size <= after.discards.size
    and (every at, discard in before.discards { identical(after.discards[at], discard) })
    and every id, lot in before.lots {
      lot.origin is not :weighed(_, _) or identical(after.lots[id].origin, lot.origin)
    }
}

// A weighing is held, with all that was entered, if it's out of bounds. Otherwise it goes through.
pub spec fn did_weigh(
  before: Board,
  after: Board,
  day: time.Date,
  id: LotId,
  weighing: Weighing,
  edition: Edition,
) -> Bool {
  checks_husk = edition is :signed_changes | :exact_gains
  rounds_gains = edition is :original | :summed_gains | :signed_changes
  lot = before.lots[id]
  step = Step {
    work: weighing.work,
    before: lot.coffee,
    after: weighing.reading,
    allowances: before.allowances,
    checks_husk,
    rounds_gains,
  }

  hold = Hold { day, step, grades: weighing.grades }
  allowed = allowed_tenths(before.allowances, weighing.work)
  lost_too_little = checks_husk
    and weighing.work == :hulling
    and keeps_husk(lot.coffee, weighing.reading.dry(), before.allowances.husk.units)
  if not is_out_of_bounds(lot.coffee, weighing.reading.dry(), allowed, rounds_gains)
      and not lost_too_little {
    return did_finish(before.lots, after.lots, id, hold, none)
  }

  identical(after.lots, before.lots.with_item_at(id, Lot { ..lot, status: :held(hold) }))
}

spec fn allowed_tenths(allowances: Allowances, work: Work) -> Int {
  match work {
    :drying => allowances.drying.units
    :hulling => allowances.hulling.units
    :grading => allowances.grading.units
    :check => allowances.check.units
  }
}

// Whether a dry weight fell by more than so many tenths of a percent, or rose by more than 1%,
// alone or with what it had gained already.
spec fn is_out_of_bounds(coffee: Coffee, after: Int, allowed: Int, rounds_gains: Bool) -> Bool {
  before = coffee.dry.total
  (before - after) * 1000 > before * allowed
    or (after - before) * 100 > before
    or after * coffee.gain.risen * 100 > before * coffee.gain.lowest * 101
    or (rounds_gains and after * (1_000_000 + coffee.rounded_gain) > before * 1_010_000)
}

// Whether a dry weight's fall is more than 3 points short of so many tenths of a percent of husk.
spec fn keeps_husk(coffee: Coffee, after: Int, husk: Int) -> Bool {
  after * 1000 > coffee.dry.total * (1000 - husk + 30)
}

// The step that was held goes through as it was entered, with the reason that was given.
pub spec fn did_accept(before: Board, after: Board, id: LotId, reason: Reason) -> Bool {
  :held(hold) = before.lots[id].status else return false
  did_finish(before.lots, after.lots, id, hold, reason)
}

// The step that was held is filed with the reason that was given, and its lot is free as it was.
pub spec fn did_discard(before: Board, after: Board, id: LotId, reason: Reason) -> Bool {
  :held(hold) = before.lots[id].status else return false
  identical(after.discards, before.discards + [Discard { lot: id, hold, reason }])
    and identical(after.lots, before.lots.with_item_at(id, Lot {
      ..before.lots[id],
      status: :open,
    }))
}

// The weighed lot is used up, and the first new lot records the step and any reason. It leaves one
// card, or one for each grade, and no others.
pub spec fn did_finish(
  before: [Lot],
  after: [Lot],
  id: LotId,
  hold: Hold,
  reason: Reason?,
) -> Bool {
  (source, first, last) = (before[id], before.size, after.size - 1)
  count = max(1, hold.grades.size)
  main = hold.grades.first()
  after.size == first + 2 * count - 1
    and uses_up(before, after, used => used == id)
    and identical(after[first].origin, :weighed(hold.step, reason))
    and after[last].tag == source.tag
    and is_card(
      after[last],
      source,
      hold,
      main?.grade else source.grade,
      main?.weight else hold.step.after.weight,
    )
    and every index in 1..count {
      // Each later grade is split off what's left, which makes two lots.
      portion = hold.grades[index]
      at = first + 2 * index - 1
      after[at - 1].status is :passed_on
        and is_card(after[at], source, hold, portion.grade, portion.weight)
    }
}

// A card that a weighing leaves is in the next stage, with its own weight at the moisture that was
// read, and the mix of farms that went in. Each grade's rounding may cost a milligram.
pub spec fn is_card(
  card: Lot,
  source: Lot,
  hold: Hold,
  grade: Grade?,
  weight: ScaleWeight,
) -> Bool {
  card.status is :open
    and card.stage
      == (if hold.step.work == :check { some(source.stage) } else { source.stage.next })
    and card.grade == grade
    and card.day == hold.day
    and card.coffee.weight == weight.units * 100_000
    and card.coffee.dry.total == weight.units * (1000 - hold.step.after.moisture.units) * 100
    and has_mix(card.coffee.dry, source.coffee.dry, max(1, hold.grades.size))
}

// The step starts from this lot's coffee and is next for it, and any grades add up to its reading.
pub spec fn is_about(hold: Hold, lot: Lot) -> Bool {
  identical(hold.step.before, lot.coffee)
    and is_due(hold.step.work, lot.stage)
    and (hold.grades.is_empty()
      or hold.grades.sum(portion => portion.weight.units) == hold.step.after.weight.units)
}

// Drying follows receiving, hulling drying, and grading hulling. Any unsold lot can be checked.
pub spec fn is_due(work: Work, stage: Stage) -> Bool {
  match work {
    :drying => stage == :receiving
    :hulling => stage == :drying
    :grading => stage == :hulling
    :check => stage != :sold
  }
}

// A delivery is a new card in Receiving. `Board` claims that it counts for its dry weight alone.
pub spec fn did_deliver(before: Board, after: Board, day: time.Date, delivery: Delivery) -> Bool {
  card = after.lots.last() else return false
  after.lots.size == before.lots.size + 1
    and keeps(before.lots, after.lots, _ => true)
    and card.origin == :delivered(delivery)
    and card.status is :open
    and card.stage == :receiving
    and card.grade is none
    and card.day == day
    and card.coffee.weight == delivery.reading.weight.units * 100_000
    and card.coffee.gain == Gain {}
    and card.coffee.rounded_gain == 0
}

pub spec fn did_cancel(before: Board, after: Board, id: LotId) -> Bool {
  identical(after.lots, before.lots.with_item_at(id, Lot { ..before.lots[id], status: :canceled }))
}

// The lots are used up, and leave one card with all that each farm had in them.
pub spec fn did_combine(
  before: [Lot],
  after: [Lot],
  day: time.Date,
  ids: [LotId],
  into: LotId,
) -> Bool {
  card = after.last() else return false
  after.size == before.size + ids.size
    and uses_up(before, after, id => id == into or ids.has(id))
    and (every at in before.size..after.size - 1 { after[at].status is :passed_on })
    and is_like(card, before[into], day)
    and card.tag == before[into].tag
    and card.coffee.weight == before[into].coffee.weight + ids.sum(id => before[id].coffee.weight)
    and every farm: FarmId {
      card.coffee.dry.of(farm)
        == before[into].coffee.dry.of(farm) + ids.sum(id => before[id].coffee.dry.of(farm))
    }
}

// The lot is used up, and leaves the weight that was asked for and the rest, with the same mix.
pub spec fn did_split(
  before: Board,
  after: Board,
  day: time.Date,
  id: LotId,
  weight: ScaleWeight,
) -> Bool {
  did_split_off(before.lots, after.lots, day, id, weight, before.lots[id].grade)
}

// Grading does the same, but gives the part a grade of its own.
pub spec fn did_split_off(
  before: [Lot],
  after: [Lot],
  day: time.Date,
  id: LotId,
  weight: ScaleWeight,
  grade: Grade?,
) -> Bool {
  if after.size != before.size + 2 { return false }
  (source, part, rest) = (before[id], after[before.size], after[before.size + 1])
  uses_up(before, after, used => used == id)
    and is_like(part, Lot { ..source, grade }, day)
    and is_like(rest, source, day)
    and rest.tag == source.tag
    and part.coffee.weight == weight.units * 100_000
    and rest.coffee.weight == source.coffee.weight - part.coffee.weight
    and part.coffee.dry.total == source.coffee.dry.total * part.coffee.weight / source.coffee.weight
    and rest.coffee.dry.total == source.coffee.dry.total - part.coffee.dry.total
    and is_fair(part.coffee.dry, source.coffee.dry)
    and has_mix(part.coffee.dry, source.coffee.dry, 1)
    and has_mix(rest.coffee.dry, source.coffee.dry, 1)
}

// The whole lot is sold as it is. `Board` claims that its payments follow its shares.
pub spec fn did_sell(
  before: Board,
  after: Board,
  day: time.Date,
  id: LotId,
  buyer: Str,
  proceeds: Int,
) -> Bool {
  card = after.lots.last() else return false
  source = before.lots[id]
  after.lots.size == before.lots.size + 1
    and uses_up(before.lots, after.lots, used => used == id)
    and is_like(card, Lot { ..source, stage: :sold }, day)
    and card.tag == source.tag
    and identical(card.coffee, source.coffee)
    and is_sold_for(card, buyer, proceeds)
}

pub spec fn did_correct_sale(
  before: Board,
  after: Board,
  id: LotId,
  buyer: Str,
  proceeds: Int,
) -> Bool {
  card = after.lots.get(id) else return false
  identical(after.lots, before.lots.with_item_at(id, Lot {
    ..before.lots[id],
    origin: card.origin,
  })) and is_sold_for(card, buyer, proceeds)
}

// The farm's deliveries are the other's, and every lot is as it was but for whose coffee is in it.
// `Board` claims that the shares and payments follow from the deliveries.
pub spec fn did_merge(before: Board, after: Board, farm: FarmId, into: FarmId) -> Bool {
  identical(after.discards, before.discards)
    and after.lots.size == before.lots.size
    and every id, lot in before.lots { is_merged(lot, after.lots[id], farm, into) }
}

pub spec fn is_merged(was: Lot, now: Lot, farm: FarmId, into: FarmId) -> Bool {
  is_same_origin = match (was.origin, now.origin) {
    (:delivered(a), :delivered(b)) => b.reading == a.reading
      and b.farm == if a.farm == farm { into } else { a.farm }
    (:weighed(a, given), :weighed(b, kept)) => is_same_weighing(a, b) and kept == given
    (:sold(a), :sold(b)) => b.buyer == a.buyer and b.proceeds == a.proceeds
    else => identical(now.origin, was.origin)
  }

  is_same_status = match (was.status, now.status) {
    (:held(a), :held(b)) =>
      is_same_weighing(a.step, b.step) and identical(b, Hold { ..a, step: b.step })
    else => identical(now.status, was.status)
  }

  is_same_origin
    and is_same_status
    and weighs_the_same(was.coffee, now.coffee)
    and identical(now, Lot { ..was, coffee: now.coffee, origin: now.origin, status: now.status })
}

spec fn is_same_weighing(was: Step, now: Step) -> Bool {
  weighs_the_same(was.before, now.before) and identical(now, Step { ..was, before: now.before })
}

spec fn weighs_the_same(was: Coffee, now: Coffee) -> Bool {
  now.weight == was.weight
    and now.dry.total == was.dry.total
    and now.gain == was.gain
    and now.rounded_gain == was.rounded_gain
}

spec fn is_sold_for(card: Lot, buyer: Str, proceeds: Int) -> Bool {
  card.origin is :sold(sale) and sale.buyer == buyer and sale.proceeds == proceeds
}

// A new card has the stage and the grade of the lot that it came from.
spec fn is_like(card: Lot, source: Lot, day: time.Date) -> Bool {
  card.status is :open
    and card.stage == source.stage
    and card.grade == source.grade
    and card.day == day
}

// The lots that `is_used` picks are passed on, and the others are just as they were.
pub spec fn uses_up(before: [Lot], after: [Lot], is_used: fn(Int) -> Bool) -> Bool {
  before.size <= after.size and every id, lot in before {
    identical(after[id], if is_used(id) { Lot { ..lot, status: :passed_on } } else { lot })
  }
}

// The lot is a card that isn't held or sold.
spec fn is_free(board: Board, id: LotId) -> Bool {
  id < board.lots.size and board.lots[id].status is :open and board.lots[id].stage != :sold
}

pub spec fn is_held(board: Board, id: LotId) -> Bool {
  id < board.lots.size and board.lots[id].status is :held(_)
}

pub spec fn can_combine(board: Board, id: LotId, into: LotId) -> Bool {
  id != into
    and is_free(board, id)
    and is_free(board, into)
    and board.lots[id].stage == board.lots[into].stage
    and board.lots[id].grade == board.lots[into].grade
}

pub spec fn can_cancel(board: Board, id: LotId) -> Bool {
  is_free(board, id) and board.lots[id].origin is :delivered(_)
}

pub spec fn can_split(board: Board, id: LotId, weight: ScaleWeight) -> Bool {
  is_free(board, id) and weight.units * 100_000 < board.lots[id].coffee.weight
}

pub spec fn can_weigh(board: Board, id: LotId, work: Work) -> Bool {
  is_free(board, id) and is_due(work, board.lots[id].stage)
}

pub spec fn can_sell(board: Board, id: LotId) -> Bool {
  is_free(board, id) and board.lots[id].stage == :grading
}

pub spec fn is_sold(board: Board, id: LotId) -> Bool {
  id < board.lots.size and board.lots[id].stage == :sold
}
