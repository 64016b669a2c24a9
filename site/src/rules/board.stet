// The board, and everything that can be done to its lots.
import time
import ./amounts { ScaleWeight, milligrams }
import ./coffee { Coffee }
import ./lots { Delivery, Lot, LotId, is_credited_dry }
import ./shares { FarmId }

pub table Refusal | message: Str {
  gone            | "That lot is no longer on the board."
  cannot_join     | "Only lots in the same stage and of the same grade can be combined."
  too_much        | "That would leave nothing in the lot."
  processed       | "Only a delivery that nothing has been done to can be canceled."
}

pub type Board { pub readonly lots: List<Lot> = [], pub readonly next_tag: Int = 1 }
  claim every id, lot in @lots { lot.id == id and is_credited_dry(lot) }
  // Every milligram of dry coffee that a farm delivered is in a lot on the board.
  claim every farm: FarmId { @lots.sum(lot => unaccounted(lot, farm)) == 0 }

spec fn unaccounted(lot: Lot, farm: FarmId) -> Int { lot.delivered_by(farm) - lot.holds_for(farm) }

pub fn Board.new() -> Board { Board {} }

fn Board.open_lot(self, id: LotId) -> Lot {
  lot = @lots.get(id) else fail Refusal.gone
  if lot.status is not :open { fail Refusal.gone }
  lot
}

pub fn Board.deliver(edit self, day: time.Date, delivery: Delivery) {
  claim @lots.size == old @lots.size + 1
  claim @lots[old @lots.size].coffee.dry.total == delivery.reading.dry()

  coffee = Coffee.delivered(delivery.farm, delivery.reading)
  @lots.push(Lot {
    id: @lots.size,
    tag: @next_tag,
    day,
    stage: :receiving,
    coffee,
    origin: :delivered(delivery),
  })

  @next_tag += 1
}

// Takes back a delivery that was entered by mistake.
pub fn Board.cancel(edit self, id: LotId) {
  if @open_lot(id).origin is not :delivered(_) { fail Refusal.processed }
  @lots[id].status = :canceled
}

// Pours one lot into another, which keeps its tag.
pub fn Board.combine(edit self, day: time.Date, id: LotId, into: LotId) {
  (poured, kept) = (@open_lot(id), @open_lot(into))
  if not poured.can_join(kept) { fail Refusal.cannot_join }

  @lots[id].status = :passed_on
  @lots[into].status = :passed_on
  coffee = kept.coffee.plus(poured.coffee)
  @lots.push(Lot { ..kept, id: @lots.size, day, coffee, origin: :combined, sources: [into, id] })
}

// Takes some of a lot to make another. The rest keeps its tag.
pub fn Board.split(edit self, day: time.Date, id: LotId, weight: ScaleWeight) {
  lot = @open_lot(id)
  if milligrams(weight) >= lot.coffee.weight { fail Refusal.too_much }

  (rest, part) = lot.coffee.split_off(milligrams(weight))
  piece = Lot { ..lot, day, origin: :split, sources: [id] }
  @lots[id].status = :passed_on
  @lots.push(Lot { ..piece, id: @lots.size, coffee: rest })
  @lots.push(Lot { ..piece, id: @lots.size, tag: @next_tag, coffee: part })
  @next_tag += 1
}
