// The board, and everything that can be done to its lots.
import time
import ./amounts { Proceeds, Reading, ScaleWeight, Words, milligrams }
import ./coffee { Coffee }
import ./editions { Edition, current }
import ./effects { keeps }
import ./fairness
import ./lineage
import ./losses { Allowances, Step }
import ./lots {
  Delivery, Grade, Hold, Lot, LotId, Origin, Reason, Sale, Stage, Weighing, stage_after,
}
import ./resharing
import ./shares { FarmId, has_mix }

pub table Refusal | message: Str {
  gone            | "That lot is no longer on the board."
  held            | "A held lot stays as it is until someone records a reason."
  not_held        | "That lot isn't held."
  sold            | "That lot has been sold."
  not_sold        | "That lot hasn't been sold."
  out_of_order    | "A lot moves forward one stage at a time."
  cannot_join     | "Only lots in the same stage and of the same grade can be combined."
  too_much        | "That would leave nothing in the lot."
  processed       | "Only a delivery that nothing has been done to can be canceled."
  no_reason       | "That change needs a name and a reason."
  no_such_farm    | "There's no such farm."
  name_taken      | "Another farmer already has that name."
  cannot_merge    | "Those are no longer two farmers, so they can't be merged."
  nobody_to_pay   | "A payday needs at least one farmer who would get something."
  not_owed        | "What's owed has changed since this payday was worked out."
  no_such_payout  | "There's no such advance or payday amount."
  already_void    | "That amount is void already."
}

// A held step that was put down to a wrong reading. It stays on record, but changed nothing.
pub data Discard { lot: LotId, hold: Hold, reason: Reason }

pub type Board {
  pub readonly lots: List<Lot> = [],
  pub readonly discards: List<Discard> = [],
  pub readonly allowances: Allowances = Allowances {},
  next_tag: Int = 1,
}
  claim every id, lot in @lots { lot.id == id and lot.tag < @next_tag }
  claim every lot in @lots { lineage.follows_from_sources(@lots, lot) }
  claim every lot in @lots { lots.is_credited_dry(lot) }
  claim every lot in @lots { lots.is_explained(lot) }
  claim every lot in @lots { lots.is_paid_out(lot) }
  // No coffee has gained more than 1% without a reason.
  claim every lot in @lots { lot.coffee.gain.risen * 100 <= lot.coffee.gain.lowest * 101 }
  claim every lot in @lots { lineage.carries_gains(@lots, lot) }
  claim every lot in @lots {
    if lot.status is :held(hold) { effects.is_about(hold, lot) }
  }
  // Every milligram of dry coffee that a farm delivered is on the board, or was lost in a step.
  claim every farm: FarmId { @lots.sum(lot => lots.unaccounted(lot, farm)) == 0 }
  claim every amounts: List<Int> { @lots.sum(lot => lineage.net_flow(lot, amounts)) == 0 }
  // Nothing but a reason touches a held lot, and nothing but a correction touches a sold one. A
  // merge changes whose coffee is in them, and claims to change nothing else.
  claim every method except [accept, discard, finish, move_on, merge] {
    keeps(old @lots, @lots, lot => lot.is_held())
  }
  claim every method except [correct_sale, merge] {
    keeps(old @lots, @lots, lot => lot.stage == :sold)
  }
  claim every pub method except [merge] { effects.keeps_reasons(old self, self) }
  claim every pub method except [set_allowances] { identical(@allowances, old @allowances) }
  claim every pub method { succeeds or identical(self, old self) }

pub fn Board.new() -> Board { Board {} }

// The cards in one column, in the order of their tags. Sold has the latest sale first.
pub fn Board.cards_in(self, stage: Stage) -> List<Lot> {
  cards = @lots.filter(lot => lot.stage == stage and lot.is_on_board())
  if stage == :sold { cards.reversed() } else { cards.sorted_by(lot => lot.tag) }
}

// The lots that could be combined with this one.
pub fn Board.partners_of(self, lot: Lot) -> List<Lot> {
  @cards_in(lot.stage).filter(other => other.can_join(lot))
}

// A lot and all those that its coffee came through, from the newest.
pub fn Board.history_of(self, lot: Lot) -> List<Lot> {
  var wanted = Set.of([lot.id]), history = List<Lot>()
  for earlier in reverse @lots {
    if not wanted.has(earlier.id) { continue }
    history.push(earlier)
    for source in earlier.sources { wanted.add(source) }
  }

  history
}

// The lot that was made last, which is what the latest change left on the board.
pub fn Board.newest(self) -> read Lot { @lots[@lots.size - 1] }

fn Board.free_lot(self, id: LotId) -> Lot {
  lot = @lots.get(id) else fail Refusal.gone
  if lot.is_held() { fail Refusal.held }
  if lot.status is not :open { fail Refusal.gone }
  if lot.stage == :sold { fail Refusal.sold }
  lot
}

fn Board.hold_on(self, id: LotId) -> Hold {
  lot = @lots.get(id) else fail Refusal.gone
  :held(hold) = lot.status else fail Refusal.not_held
  hold
}

pub fn Board.set_allowances(edit self, allowances: Allowances) {
  claim identical(self, Board { ..old self, allowances })

  @allowances = allowances
}

pub fn Board.deliver(edit self, day: time.Date, delivery: Delivery) {
  claim effects.did_deliver(old self, self, day, delivery)

  coffee = Coffee.delivered(delivery.farm, delivery.reading)
  origin = Origin.delivered(delivery)
  @lots.push(Lot { id: @lots.size, tag: @next_tag, day, stage: :receiving, coffee, origin })
  @next_tag += 1
}

// Takes back a delivery that was entered by mistake.
pub fn Board.cancel(edit self, id: LotId) {
  claim succeeds == effects.can_cancel(old self, id)
  claim if succeeds { effects.did_cancel(old self, self, id) }

  if @free_lot(id).origin is not :delivered(_) { fail Refusal.processed }
  @lots[id].status = :canceled
}

pub fn Board.check_can_join(self, id: LotId, into: LotId) {
  claim succeeds == effects.can_combine(self, id, into)

  if not @free_lot(id).can_join(@free_lot(into)) { fail Refusal.cannot_join }
}

// Pours one lot into another, which keeps its tag.
pub fn Board.combine(edit self, day: time.Date, id: LotId, into: LotId) {
  claim succeeds == effects.can_combine(old self, id, into)
  claim if succeeds { effects.did_combine(old @lots, @lots, day, [id], into) }

  @check_can_join(id, into)
  kept = copy @lots[into]
  coffee = kept.coffee.plus(@lots[id].coffee)
  @lots[id].status = :passed_on
  @lots[into].status = :passed_on
  @lots.push(Lot { ..kept, id: @lots.size, day, coffee, origin: :combined, sources: [into, id] })
}

// Takes some of a lot to make another. The rest keeps its tag.
pub fn Board.split(edit self, day: time.Date, id: LotId, weight: ScaleWeight) {
  claim succeeds == effects.can_split(old self, id, weight)
  claim if succeeds { effects.did_split(old self, self, day, id, weight) }

  lot = @free_lot(id)
  if milligrams(weight) >= lot.coffee.weight { fail Refusal.too_much }
  @split_off(day, id, weight, lot.grade)
}

fn Board.split_off(edit self, day: time.Date, id: LotId, weight: ScaleWeight, grade: Grade?) {
  proved require id < @lots.size and @lots[id].is_free()
  claim effects.did_split_off(old @lots, @lots, day, id, weight, grade)

  piece = Lot { ..@lots[id], day, origin: :split(false), sources: [id] }
  (rest, part) = piece.coffee.split_off(milligrams(weight))
  @lots[id].status = :passed_on
  @lots.push(Lot { ..piece, id: @lots.size, tag: @next_tag, grade, coffee: part })
  @lots.push(Lot { ..piece, id: @lots.size, coffee: rest, origin: :split(true) })
  @next_tag += 1
}

// The step that this weighing of a lot would be, under today's allowances.
pub fn Board.step_for(self, lot: Lot, weighing: Weighing, edition: Edition = current) -> Step {
  Step {
    work: weighing.work,
    before: lot.coffee,
    after: weighing.reading,
    allowances: @allowances,
    checks_husk: edition.checks_husk,
    rounds_gains: edition.rounds_gains,
  }
}

// Moves a lot on with its new weight, or holds it where it is if that needs a reason.
pub fn Board.weigh(
  edit self,
  day: time.Date,
  id: LotId,
  weighing: Weighing,
  edition: Edition = current,
) {
  claim succeeds == effects.can_weigh(old self, id, weighing.work)
  claim if succeeds {
    effects.did_weigh(old self, self, day, id, weighing, edition)
  }

  lot = @free_lot(id)
  if stage_after(lot.stage, weighing.work) is none { fail Refusal.out_of_order }

  hold = Hold { day, step: @step_for(lot, weighing, edition: edition), grades: weighing.grades }

  if hold.step.needs_reason() { @lots[id].status = :held(hold) } else { @finish(id, hold, none) }
}

// Lets a held step go through, with the loss that it had.
pub fn Board.accept(edit self, id: LotId, reason: Reason) {
  claim succeeds == effects.is_held(old self, id)
  claim if succeeds { effects.did_accept(old self, self, id, reason) }

  @finish(id, @hold_on(id), reason)
}

// Throws out a held step's weighing, so that the lot can be weighed again.
pub fn Board.discard(edit self, id: LotId, reason: Reason) {
  claim succeeds == effects.is_held(old self, id)
  claim if succeeds { effects.did_discard(old self, self, id, reason) }

  @discards.push(Discard { lot: id, hold: @hold_on(id), reason })
  @lots[id].status = :open
}

fn Board.finish(edit self, id: LotId, hold: Hold, reason: Reason?) {
  proved require id < @lots.size and @lots[id].is_on_board() and effects.is_about(hold, @lots[id])
  proved require reason is not none or not (hold.step.needs_reason() or hold.step.gains_too_much())
  claim effects.did_finish(old @lots, @lots, id, hold, reason)

  spec lot = @lots[id]
  @move_on(id, hold, reason)

  spec first = @lots.size - 1

  // The first grade is what's left once the others have been taken out.
  for done, portion in hold.grades[min(1, hold.grades.size)..] {
    invariant @lots.size == first + 2 * done + 1 and @newest().is_free()
    invariant effects.uses_up(old @lots, @lots, used => used == id)
    invariant identical(@lots[first].origin, :weighed(hold.step, reason))
    invariant @newest().tag == lot.tag
      and @newest().day == hold.day
      and @newest().grade == (hold.grades.first()?.grade else lot.grade)
    invariant @newest().stage == stage_after(lot.stage, hold.step.work)
    invariant @newest().coffee.weight
      == 100_000 * (
        hold.step.after.weight.units
          - hold.grades[min(1, hold.grades.size)..][..done].sum(it => it.weight.units)
      )
    invariant @newest().coffee.dry.total * 1000
      == @newest().coffee.weight * (1000 - hold.step.after.moisture.units)

    // What's left drifts from the lot's mix by less than a milligram at each split.
    invariant has_mix(@newest().coffee.dry, lot.coffee.dry, done + 1)
    invariant every index in 1..done + 1 {
      at = first + 2 * index - 1
      @lots[at - 1].status is :passed_on
        and effects.is_card(
          @lots[at],
          lot,
          hold,
          hold.grades[index].grade,
          hold.grades[index].weight,
        )
    }

    spec left = @newest().coffee.dry
    proof fairness.moisture_carries_over(@newest().coffee, Reading {
      ..hold.step.after,
      weight: portion.weight,
    })

    @split_off(hold.day, @lots.size - 1, portion.weight, portion.grade)
    prove @lots[@lots.size - 2].coffee.dry.total
      == portion.weight.units * (1000 - hold.step.after.moisture.units) * 100
    proof fairness.mix_carries_over(lot.coffee.dry, left, @newest().coffee.dry, done + 1)
    proof fairness.mix_carries_over(
      lot.coffee.dry,
      left,
      @lots[@lots.size - 2].coffee.dry,
      done + 1,
    )
  }
}

// Makes one lot of all that was weighed, with the first grade if there are any.
fn Board.move_on(edit self, id: LotId, hold: Hold, reason: Reason?) {
  proved require id < @lots.size and @lots[id].is_on_board() and effects.is_about(hold, @lots[id])
  proved require reason is not none or not (hold.step.needs_reason() or hold.step.gains_too_much())
  claim @lots.size == old @lots.size + 1 and effects.uses_up(old @lots, @lots, used => used == id)
  claim identical(@newest().origin, :weighed(hold.step, reason))
    and @newest().is_free()
    and @newest().tag == old @lots[id].tag
    and @newest().day == hold.day
    and @newest().stage == stage_after(old @lots[id].stage, hold.step.work)
    and @newest().grade == (hold.grades.first()?.grade else old @lots[id].grade)
    and @newest().coffee.weight == milligrams(hold.step.after.weight)

  lot = copy @lots[id]
  prove reason is not none
    or hold.step.after.dry() * lot.coffee.gain.risen * 100
      <= lot.coffee.dry.total * lot.coffee.gain.lowest * 101
  @lots[id].status = :passed_on
  @lots.push(Lot {
    id: @lots.size,
    tag: lot.tag,
    day: hold.day,
    stage: stage_after(lot.stage, hold.step.work) else panic("`weigh` checked the stage"),
    grade: hold.grades.first()?.grade else lot.grade,
    coffee: lot.coffee.weighed(hold.step.after, reason is not none),
    origin: :weighed(hold.step, reason),
    sources: [id],
  })
}

pub fn Board.sell(edit self, day: time.Date, id: LotId, buyer: Words, proceeds: Proceeds) {
  claim succeeds == effects.can_sell(old self, id)
  claim if succeeds { effects.did_sell(old self, self, day, id, buyer, proceeds) }

  lot = @free_lot(id)
  if lot.stage != :grading { fail Refusal.out_of_order }

  payments = lot.coffee.dry.divide(proceeds)
  origin = Origin.sold(Sale { buyer, proceeds, payments })
  @lots[id].status = :passed_on
  @lots.push(Lot { ..lot, id: @lots.size, day, stage: :sold, origin, sources: [id] })
}

// Changes the buyer or the proceeds of a sale that was entered wrongly, and pays it out afresh.
pub fn Board.correct_sale(edit self, id: LotId, buyer: Words, proceeds: Proceeds) {
  claim succeeds == effects.is_sold(old self, id)
  claim if succeeds {
    effects.did_correct_sale(old self, self, id, buyer, proceeds)
  }

  if id >= @lots.size or @lots[id].stage != :sold { fail Refusal.not_sold }
  payments = @lots[id].coffee.dry.divide(proceeds)
  @lots[id].origin = :sold(Sale { buyer, proceeds, payments })
}

// Gives one farm's deliveries to another, and shares out every lot as if they'd always been hers.
pub fn Board.merge(edit self, farm: FarmId, into: FarmId) {
  claim effects.did_merge(old self, self, farm, into)

  spec was = @lots
  @lots = resharing.merged(self, farm, into)
  prove every amounts: List<Int> { @lots.sum(lot => lineage.net_flow(lot, amounts)) == 0 } by {
    resharing.same_flows(was, @lots, farm, into, amounts, was.size)
  }

  prove every other: FarmId { @lots.sum(lot => lots.unaccounted(lot, other)) == 0 } by {
    resharing.all_accounted_for(@lots, other)
  }
}
