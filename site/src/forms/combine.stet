// The form for pouring several lots into one, which also does a drag's job from the keyboard.
import ../books
import ../desk
import ../parts/figures { kg, moisture, percent }
import ../parts/share_table { ShareTable }
import ../rules/lots { Lot }
import ../rules/shares { Shares }
import ./frame { FormDialog }

pub view CombineForm(lot: Lot) {
  var ticked = List<Lot>()
  var problem: Text? = none

  live others = books.board.partners_of(lot)

  // Another tab may have moved a lot since it was ticked.
  live chosen = @others.filter(other => @ticked.has(other))
  live pooled = pool(lot, @chosen)

  fn tick(other: Lot, is_ticked: Bool) {
    @problem = none
    @ticked.retain(it => it != other)
    if is_ticked { @ticked.push(other) }
  }

  fn submit() {
    if @chosen.is_empty() {
      @problem = "Tick at least one lot."
    } else {
      desk.combine(copy @chosen, lot)
    }
  }

  <FormDialog
    title="Combine into lot {lot.tag}"
    intro="The farms share the combined lot by the dry weight that each brings to it."
    accept="Combine"
    problem={@problem}
    on.submit={submit()}
  >
    <fieldset aria-label="Lots to add">
      for other in @others {
        <label>
          <input
            type="checkbox"
            aria-label="Add lot {other.tag}"
            checked={@ticked.has(other)}
            on.change={tick(other, checked)}
          />
          <span>
            <strong>"Lot {other.tag}"</strong>
            ", {kg(other.coffee.weight)} at {percent(moisture(other.coffee))} moisture"
          </span>
        </label>
      }
    </fieldset>
    <ShareTable dry={@pooled}/>
  </FormDialog>
}

fn pool(lot: Lot, others: [Lot]) -> Shares {
  var dry = copy lot.coffee.dry
  for other in others { dry = dry.plus(other.coffee.dry) }
  dry
}
