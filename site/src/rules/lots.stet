// A lot is one card on the board. Whatever is done to it makes a new lot that names it as a source,
// so the old ones remain as the trail that a farmer's statement follows.
import time
import ./amounts { Milligrams, Reading }
import ./coffee { Coffee }
import ./shares { FarmId }

// A lot's position in the board's list of all the lots that there have been.
pub type LotId = Size

pub table Stage | label: Str  | next: Stage? {
  receiving     | "Receiving" | :drying
  drying        | "Drying"    | :hulling
  hulling       | "Hulling"   | :grading
  grading       | "Grading"   | :sold
  sold          | "Sold"      | none
}

pub table Grade | label: Str | hint: Str {
  supremo       | "Supremo"  | "Screen 17 and up"
  excelso       | "Excelso"  | "Screens 14 to 16"
  consumo       | "Consumo"  | "Small, sound beans"
  pasilla       | "Pasilla"  | "Broken and defective"
}

pub data Delivery { farm: FarmId, reading: Reading }

pub type Origin = delivered(Delivery) | combined | split

// A lot is `passed_on` once its coffee is in later lots.
pub type Status = open | passed_on | canceled

// `tag` is the number that people know it by, which stays the same from one stage to the next.
pub data Lot {
  key id: LotId,
  tag: Int,
  day: time.Date,
  stage: Stage,
  grade: Grade? = none,
  coffee: Coffee,
  origin: Origin,
  sources: List<LotId> = [],
  status: Status = :open,
}

// A delivery counts for its dry weight and nothing else.
pub spec fn is_credited_dry(lot: Lot) -> Bool {
  :delivered(delivery) = lot.origin else return true
  every farm: FarmId {
    lot.coffee.dry.of(farm) == if farm == delivery.farm { delivery.reading.dry() } else { 0 }
  }
}

pub fn Lot.is_on_board(self) -> Bool { @status is :open }

pub fn Lot.can_join(self, other: Lot) -> Bool {
  @id != other.id
    and @status is :open
    and other.status is :open
    and @stage != :sold
    and @stage == other.stage
    and @grade == other.grade
}

// The dry weight that a farm brought to the cooperative in this lot.
pub fn Lot.delivered_by(self, farm: FarmId) -> Milligrams {
  match @origin {
    :delivered(delivery) if delivery.farm == farm and @status is not :canceled =>
      delivery.reading.dry()
    else => 0
  }
}

// The dry weight of a farm's that's still in this lot.
pub fn Lot.holds_for(self, farm: FarmId) -> Milligrams {
  if @is_on_board() { @coffee.dry.of(farm) } else { 0 }
}
