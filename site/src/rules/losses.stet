// Why a lot weighs less than it did, and whether the cooperative allows that.
import ./amounts {
  Milligrams, Moisture, Percent, Reading, milligrams, milligrams_per_tenth, million, per_mille,
}
import ./coffee { Coffee }

// The kinds of step after which a lot is weighed. A `check` leaves it in the same stage.
pub table Work | label: Str {
  drying       | "Drying"
  hulling      | "Hulling"
  grading      | "Grading"
  check        | "Check weighing"
}

pub type Allowance = Percent where 0 <= it <= 50, "Give a percentage from 0 to 50."

// How much of its dry weight a lot may lose in each kind of step. Hulling's has to cover the husk.
// `husk` says how much of that loss to call husk, and sets the least that a hulling has to lose.
pub data Allowances {
  drying: Allowance = 2.0,
  hulling: Allowance = 20.0,
  grading: Allowance = 1.0,
  check: Allowance = 0.5,
  husk: Allowance = 18.0,
}

pub fn Allowances.of(self, work: Work) -> Allowance {
  match work {
    :drying => @drying
    :hulling => @hulling
    :grading => @grading
    :check => @check
  }
}

// Coffee can't gain dry weight, so a gain of more than a meter's error means that a reading is
// wrong, or that water is being counted as coffee. It's for all of a lot's weighings together, or
// it could be had again at each one.
pub const allowed_gain: Percent = 1.0

// A hulling that loses this many points less than the expected husk still passes. Past that, husk
// or a wrong reading is being counted as coffee.
const husk_margin: Percent = 3.0

// A lot's weighing after some work, with the limits that were in force at the time. The defaults
// are for one that was saved before there were such limits.
pub data Step {
  work: Work,
  before: Coffee,
  after: Reading,
  allowances: Allowances,
  checks_husk: Bool = false,
  rounds_gains: Bool = true,
}

pub fn Step.allowance(self) -> Allowance { @allowances.of(@work) }

// The least that the step has to lose, if that asks more than the limit on gains does.
pub fn Step.least_loss(self) -> Percent? {
  least: Percent = @allowances.husk - husk_margin
  if @work == :hulling and @checks_husk and least.units > -allowed_gain.units {
    least
  } else {
    none
  }
}

pub fn Step.dry_lost(self) -> Milligrams { @before.dry.total - @after.dry() }

pub fn Step.lost_too_little(self) -> Bool {
  @least_loss() is some(least) and @dry_lost() * per_mille < least.units * @before.dry.total
}

pub fn Step.needs_reason(self) -> Bool {
  spec is_short = @after.dry() * 1000 < @before.dry.total * (1000 - @allowance().units)
  spec has_husk = @work == :hulling
    and @checks_husk
    and @after.dry() * 1000 > @before.dry.total * (1030 - @allowances.husk.units)
  claim result == (is_short or @gains_too_much() or has_husk)

  @dry_lost() * per_mille > @allowance().units * @before.dry.total
    or @gained_in_all() > allowed_gain
    or @lost_too_little()
}

pub spec fn Step.gains_too_much(self) -> Bool {
  @after.dry() * @before.gain.risen * 100 > @before.dry.total * @before.gain.lowest * 101
    or (@rounds_gains
      and @after.dry() * (1_000_000 + @before.rounded_gain) > @before.dry.total * 1_010_000)
}

// How far this step would leave the dry weight above its lowest, rounded up.
pub fn Step.gained_in_all(self) -> Percent {
  claim (result > allowed_gain) == @gains_too_much()

  exact = @before.gain.percent_then(@before.dry.total, @after.dry())
  if not @rounds_gains { return exact }

  // The rounded one is never the smaller, but this way the limit of 1% doesn't rest on that.
  max(exact, Percent.units(@before.rounded_gain_at(@after).ceil_div(million / per_mille)))
}

// Whether the step would pass, but for what the coffee had gained before it.
pub fn Step.is_over_only_in_all(self) -> Bool {
  alone = Step { ..self, before: Coffee { weight: @before.weight, dry: @before.dry } }
  @needs_reason() and not alone.needs_reason()
}

// The share of its dry weight that the lot lost, which is negative for a gain. It's rounded away
// from zero, or down if it's too little, so that a step that's past a limit never seems to be at
// it.
pub fn Step.dry_lost_percent(self) -> Percent {
  spec looks_wrong = result > @allowance() or (@least_loss() is some(least) and result < least)
  claim @needs_reason() == (looks_wrong or @gained_in_all() > allowed_gain)
  claim if @before.gain.risen == @before.gain.lowest and @before.rounded_gain == 0 {
    @needs_reason() == (looks_wrong or -result.units > allowed_gain.units)
  }

  claim @lost_too_little() == (@least_loss() is some(least) and result < least)

  if @lost_too_little() {
    return Percent.units((@dry_lost() * per_mille).floor_div(@before.dry.total))
  }

  tenths = (@dry_lost().abs() * per_mille).ceil_div(@before.dry.total)
  Percent.units(if @dry_lost() < 0 { -tenths } else { tenths })
}

// The part of the dry weight lost that's put down to husk.
pub fn Step.dry_husk(self) -> Milligrams {
  claim 0 <= result <= max(0, @dry_lost())
  claim result * per_mille <= @before.dry.total * @allowances.husk.units

  if @work != :hulling { return 0 }
  min(max(0, @dry_lost()), @before.dry.total * @allowances.husk.units / per_mille)
}

// A drop in weight on the scale, by its cause. `water` is negative if the coffee took some up, and
// `unexplained` is if it gained dry weight.
pub data Loss { water: Milligrams = 0, husk: Milligrams = 0, unexplained: Milligrams = 0 }

// The losses of several steps. What some gained is kept apart, so that it can't hide what others
// lost.
pub data LossTotal {
  water: Milligrams = 0,
  husk: Milligrams = 0,
  unexplained: Milligrams = 0,
  gained: Milligrams = 0,
}

pub fn total_of(losses: [Loss]) -> LossTotal {
  LossTotal {
    water: losses.sum(loss => loss.water),
    husk: losses.sum(loss => loss.husk),
    unexplained: losses.sum(loss => max(0, loss.unexplained)),
    gained: losses.sum(loss => max(0, -loss.unexplained)),
  }
}

pub fn Step.loss(self) -> Loss {
  claim result.water + result.husk + result.unexplained
    == @before.weight - milligrams(@after.weight)

  // Coffee that goes missing is never passed off as water, and water is never called a loss.
  spec missing = @dry_lost() - @dry_husk()
  claim if missing > 0 {
    result.unexplained >= max(0, missing - milligrams_per_tenth / 2)
  }

  claim if missing == 0 { result.unexplained == 0 }
  claim result.husk >= 0 and (@work == :hulling or result.husk == 0)

  // Without its water, the lot is all of its dry coffee at the new moisture, to within 50 g.
  spec solid = 1000 - @after.moisture.units
  claim ((@before.weight - result.water) * solid - @before.dry.total * 1000).abs() <= 50_000 * solid

  // This says how much husk is expected by itself, so that `dry_husk` can't be wrong unnoticed.
  spec gone = @before.dry.total - @after.dry()
  spec husk_tenths = if @work == :hulling { @allowances.husk.units } else { 0 }
  claim if 0 <= gone * 1000 <= @before.dry.total * husk_tenths { result.unexplained == 0 }

  expected = weight_at(@after.moisture, @before.dry.total)
  without_husk = weight_at(@after.moisture, @before.dry.total - @dry_husk())
  Loss {
    water: @before.weight - expected,
    husk: expected - without_husk,
    unexplained: without_husk - milligrams(@after.weight),
  }
}

// What coffee of this dry weight shows on the scale at this moisture. It's rounded as a scale
// rounds, so that the losses that the page shows add up.
fn weight_at(moisture: Moisture, dry: Milligrams) -> Milligrams {
  per_tenth = Reading { weight: 0.1, moisture }.dry()
  (dry + per_tenth / 2) / per_tenth * milligrams_per_tenth
}
