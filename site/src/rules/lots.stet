// A lot is one card on the board. Whatever is done to it makes a new lot that names it as a source,
// so the old ones remain as the trail that a farmer's statement follows.
import time
import ./amounts { Milligrams, Proceeds, Reading, ScaleWeight, Words }
import ./coffee { Coffee }
import ./losses { Step, Work }
import ./shares { FarmId, Shares, is_fair }

// A lot's position in the board's list of all the lots that there have been.
pub type LotId = Size

pub table Stage | label: Str  | next: Stage? {
  receiving     | "Receiving" | :drying
  drying        | "Drying"    | :hulling
  hulling       | "Hulling"   | :grading
  grading       | "Grading"   | :sold
  sold          | "Sold"      | none
}

// The stage that a lot is in after some work, or none if that work isn't next for it.
pub table stage_after(stage: Stage, work: Work) -> Stage? {
  :receiving | :drying  => :drying
  :drying    | :hulling => :hulling
  :hulling   | :grading => :grading
  :sold      | _        => none
  _          | :check   => stage
  _          | _        => none
}

pub table Grade | label: Str {
  supremo       | "Supremo"
  excelso       | "Excelso"
  consumo       | "Consumo"
  pasilla       | "Pasilla"
}

pub data Delivery { farm: FarmId, reading: Reading }

pub data Portion { grade: Grade, weight: ScaleWeight }

// What was read after some work. Grading also says how much there was of each grade.
pub data Weighing { work: Work, reading: Reading, grades: List<Portion> = [] }
  where if work == :grading {
    grades.sum(portion => portion.weight.units) == reading.weight.units
  } else {
    grades.is_empty()
  }

pub data Reason { by: Words, text: Words }

// A step that's waiting for a reason. Its lot stays as it was until then.
pub data Hold { day: time.Date, step: Step, grades: List<Portion> }

pub data Sale { buyer: Words, proceeds: Proceeds, payments: Shares }

// A split makes two lots: the part that's taken, and then the rest.
pub type Origin =
  | delivered(Delivery)
  | combined
  | split(is_rest: Bool)
  | weighed(step: Step, reason: Reason?)
  | sold(Sale)

// A lot is `passed_on` once its coffee is in later lots.
pub type Status = open | held(Hold) | passed_on | canceled

// `tag` is the number that people know it by, which stays the same from one stage to the next.
pub data Lot {
  key id: LotId,
  tag: Int,
  day: time.Date,
  stage: Stage,
  grade: Grade? = none,
  coffee: Coffee,
  origin: Origin,
  sources: List<LotId> = [],
  status: Status = :open,
}

// A delivery counts for its dry weight and nothing else.
pub spec fn is_credited_dry(lot: Lot) -> Bool {
  :delivered(delivery) = lot.origin else return true
  every farm: FarmId {
    lot.coffee.dry.of(farm) == if farm == delivery.farm { delivery.reading.dry() } else { 0 }
  }
}

// The step that made a lot was within its allowance or has a reason, and its loss was shared
// fairly.
pub spec fn is_explained(lot: Lot) -> Bool {
  :weighed(step, reason) = lot.origin else return true
  (reason is not none or not step.needs_reason())
    and lot.coffee.dry.total == step.after.dry()
    and is_fair(lot.coffee.dry, step.before.dry)
}

// A sold lot's payments add up to its proceeds, and follow the farms' dry weight in it.
pub spec fn is_paid_out(lot: Lot) -> Bool {
  :sold(sale) = lot.origin else return lot.stage != :sold
  lot.stage == :sold
    and sale.payments.amounts.values().sum() == sale.proceeds
    and is_fair(sale.payments, lot.coffee.dry)
}

pub fn Lot.is_on_board(self) -> Bool { @status is :open | :held(_) }

pub fn Lot.is_held(self) -> Bool { @status is :held(_) }

// Whether anything can be done to the lot now.
pub fn Lot.is_free(self) -> Bool { @status is :open and @stage != :sold }

pub fn Lot.can_join(self, other: Lot) -> Bool {
  is_alike = @stage == other.stage and @grade == other.grade
  is_alike and @id != other.id and @is_free() and other.is_free()
}

// The dry weight that a farm brought to the cooperative in this lot.
pub fn Lot.delivered_by(self, farm: FarmId) -> Milligrams {
  match @origin {
    :delivered(delivery) if delivery.farm == farm and @status is not :canceled =>
      delivery.reading.dry()
    else => 0
  }
}

// The dry weight of a farm's that's still in this lot.
pub fn Lot.holds_for(self, farm: FarmId) -> Milligrams {
  if @is_on_board() { @coffee.dry.of(farm) } else { 0 }
}

// The dry weight that a farm lost in the step that made this lot.
pub fn Lot.lost_by(self, farm: FarmId) -> Milligrams {
  if @origin is :weighed(step, _) { step.before.dry.of(farm) - @coffee.dry.of(farm) } else { 0 }
}

// Over all the lots that there have been, this adds up to nothing for every farm.
pub spec fn unaccounted(lot: Lot, farm: FarmId) -> Int {
  lot.delivered_by(farm) - lot.holds_for(farm) - lot.lost_by(farm)
}

pub fn Lot.sale(self) -> Sale? {
  if @origin is :sold(sale) { sale } else { none }
}

pub fn Lot.payment_to(self, farm: FarmId) -> Int { @sale()?.payments.of(farm) else 0 }

// Its tag and any grade, as in "Lot 7, Excelso".
pub fn Lot.title(self) -> Text {
  if @grade is some(grade) { "Lot {@tag}, {grade.label}" } else { "Lot {@tag}" }
}
