// The form that ends a hold. Either way of ending it needs a reason and a name.
import locale
import unicode
import ../books
import ../desk
import ../parts/figures { kg, kilos, percent }
import ../parts/step_report { StepReport }
import ../rules/amounts { Words }
import ../rules/lots { Hold, Lot, Reason }
import ./frame { FormDialog }

type Outcome = accept | discard

pub view ExplainForm(lot: Lot, hold: Hold) {
  var outcome = Outcome.accept
  var text = ""
  var by = ""
  var problem: Text? = none

  fn submit() {
    reason = reason_of(@by, @text) else {
      @problem = no_reason
      return
    }

    match @outcome {
      :accept => {
        if not books.record(:accept(lot.id, reason)) { return }
        desk.finish("The reason is recorded, and lot {lot.tag} can go on.")
      }
      :discard => {
        if not books.record(:discard(lot.id, reason)) { return }
        desk.finish("The reason is recorded, and lot {lot.tag} can be weighed again.")
      }
    }
  }

  <FormDialog
    title="Lot {lot.tag} is held"
    intro="{hold.step.work.label} on {locale.date(hold.day)} took it from {kg(lot.coffee.weight)} to {kilos(hold.step.after.weight)}, at {percent(hold.step.after.moisture)} moisture."
    accept="Record the reason"
    problem={@problem}
    on.submit={submit()}
  >
    <StepReport step={hold.step}/>
    <fieldset aria-label="What to do">
      <label>
        <input
          type="radio"
          name="outcome"
          checked={@outcome == :accept}
          on.change={@outcome = :accept}
        />
        "The weighing is right, so let the lot go on"
      </label>
      <label>
        <input
          type="radio"
          name="outcome"
          checked={@outcome == :discard}
          on.change={@outcome = :discard}
        />
        "The weighing is wrong, so discard it"
      </label>
    </fieldset>
    <ReasonFields text={edit @text} by={edit @by}/>
  </FormDialog>
}

pub view ReasonFields(edit text: Text, edit by: Text, autofocus: Bool = true) {
  <label>
    "What happened" <textarea autofocus={autofocus} rows="2" value={edit @text}></textarea>
  </label>
  <label>"Your name" <input autocomplete="name" value={edit @by}/></label>
}

pub const no_reason = "Say what happened, and give your name."

pub fn reason_of(by: Str, text: Str) -> Reason? {
  Reason { by: try Words.of(unicode.trim(by)), text: try Words.of(unicode.trim(text)) }
}
