// What letting go of a card would do, given what's under it.
import ../desk { Task }
import ../rules/board { Refusal }
import ../rules/lots { Lot, Stage }

pub type Drop = nothing | begin(Task) | combine(into: Lot) | refuse(Refusal)

pub fn drop_for(carried: Lot, stage: Stage, under: Lot?) -> Drop {
  if stage == carried.stage.next and desk.next_task(carried) is some(task) { return :begin(task) }
  if stage != carried.stage { return :refuse(:out_of_order) }

  other = under else return :nothing
  if other.id == carried.id { return :nothing }
  if carried.can_join(other) { return :combine(other) }
  :refuse(if carried.is_held() or other.is_held() { :held } else { :cannot_join })
}

pub fn Drop.caption(self) -> Str {
  match self {
    :nothing => "Drop on the next stage, or on a card"
    :begin(task) => desk.verb(task)
    :combine(_) => "Combine them"
    :refuse(refusal) => refusal.message
  }
}
