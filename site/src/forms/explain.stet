// The form that ends a hold. Either way of ending it needs a reason and a name.
import locale
import ../books
import ../desk
import ../parts/figures { kg, kilos, percent }
import ../parts/step_report { StepReport }
import ../rules/lots { Hold, Lot, Reason }
import ./signing { SignedForm }

type Outcome = accept | discard

pub view ExplainForm(lot: Lot, hold: Hold) {
  var outcome = Outcome.accept

  fn submit(reason: Reason) {
    match @outcome {
      :accept => {
        if not books.record(:accept(lot.id, reason)) { return }
        desk.finish("The reason is recorded, and lot {lot.tag} can go on.")
      }
      :discard => {
        if not books.record(:discard(lot.id, reason)) { return }
        desk.finish("The reason is recorded, and lot {lot.tag} can be weighed again.")
      }
    }
  }

  <SignedForm
    title="Lot {lot.tag} is held"
    intro="{hold.step.work.label} on {locale.date(hold.day)} took it from {kg(lot.coffee.weight)} to {kilos(hold.step.after.weight)}, at {percent(hold.step.after.moisture)} moisture."
    accept="Record the reason"
    on.sign={submit(value)}
  >
    <StepReport step={hold.step}/>
    <fieldset aria-label="What to do">
      <label>
        <input
          type="radio"
          name="outcome"
          checked={@outcome == :accept}
          on.change={@outcome = :accept}
        />
        "The weighing is right, so let the lot go on"
      </label>
      <label>
        <input
          type="radio"
          name="outcome"
          checked={@outcome == :discard}
          on.change={@outcome = :discard}
        />
        "The weighing is wrong, so discard it"
      </label>
    </fieldset>
  </SignedForm>
}
