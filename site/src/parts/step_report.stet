// What a step did to a lot's weight, and whether that's allowed.
import ../rules/amounts { milligrams }
import ../rules/losses { Step, allowed_gain }
import ./figures { percent }
import ./weight_bar { Slice, WeightBar }

pub view StepReport(step: Step) {
  <div class="preview">
    <WeightBar slices={slices_of(step)}/>
    <p
      class="status"
      class.warning={step.needs_reason()}
      class.success={not step.needs_reason()}
      role="status"
    >
      {verdict(step)}
    </p>
  </div>
}

fn slices_of(step: Step) -> List<Slice> {
  loss = step.loss()
  var slices: List<Slice> = [
    Slice { fate: :in_process, label: "Coffee", weight: milligrams(step.after.weight) },
    Slice { fate: :water, label: "Water, expected", weight: loss.water },
    Slice { fate: :husk, label: "Husk, expected", weight: loss.husk },
    Slice { fate: :unexplained, label: "Unexplained", weight: loss.unexplained },
  ]

  if step.work != :hulling { slices.retain(slice => slice.fate != :husk) }
  slices
}

pub fn verdict(step: Step) -> Text {
  lost = step.dry_lost_percent()
  side = if step.needs_reason() { "over" } else { "within" }
  if step.lost_too_little() and step.least_loss() is some(least) {
    way = if lost < 0 { "up" } else { "down" }
    "Dry weight is {way} {percent(lost.abs())}, so too little was lost. A hulling has to lose at least {percent(least)}."
  } else if lost < 0 {
    in_all = step.gained_in_all()
    earlier = if in_all > lost.abs() { " and {percent(in_all)} with its earlier gains" } else { "" }
    "Dry weight is up {percent(lost.abs())}{earlier}, {side} the {percent(allowed_gain)} allowed for a meter's error."
  } else {
    "Dry weight is down {percent(lost)}, {side} the {percent(step.allowance())} allowed."
  }
}
