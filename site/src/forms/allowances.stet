// The form for choosing how much dry weight each kind of step may lose.
import ../books
import ../desk
import ../rules/losses { Allowance, Allowances }
import ./frame { FormDialog }
import ./signing { Signature, SignatureFields }

pub view AllowancesForm() {
  var drying = some(books.board.allowances.drying)
  var hulling = some(books.board.allowances.hulling)
  var grading = some(books.board.allowances.grading)
  var check = some(books.board.allowances.check)
  var husk = some(books.board.allowances.husk)
  var signature = Signature {}
  var problem: Text? = none

  fn chosen() -> Allowances? {
    Allowances {
      drying: try @drying,
      hulling: try @hulling,
      grading: try @grading,
      check: try @check,
      husk: try @husk,
    }
  }

  fn submit() {
    allowances = chosen() else return
    if allowances == books.board.allowances { return desk.finish_unchanged() }
    reason = @signature.reason(edit @problem) else return
    if not books.record(:allow(allowances), reason: reason) { return }
    desk.finish("The allowances are saved.")
  }

  <FormDialog
    title="Allowances"
    intro="A step that loses more of its dry weight than this is held for a reason, and so is a hulling that's more than 3 points under the expected husk. A change applies to later weighings, and releases nothing that's held."
    accept="Save"
    problem={@problem}
    on.submit={submit()}
  >
    <div class="fields">
      <PercentField label="Drying" amount={edit @drying}/>
      <PercentField label="Grading" amount={edit @grading}/>
      <PercentField label="Check weighing" amount={edit @check}/>
    </div>
    <div class="fields">
      <PercentField label="Hulling, with the husk" amount={edit @hulling}/>
      <PercentField label="Expected husk" amount={edit @husk}/>
    </div>
    if @hulling is some(allowed) and @husk is some(expected) and allowed < expected {
      <p class="alert warning">
        "Hulling's allowance doesn't cover the husk, so an ordinary hulling will be held."
      </p>
    }
    <SignatureFields signature={edit @signature} autofocus={false}/>
  </FormDialog>
}

view PercentField(label: Str, edit amount: Allowance?) {
  <label>
    {label}
    <span class="input">
      <input aria-label={label} inputmode="decimal" required value={edit @amount}/><span>"%"</span>
    </span>
  </label>
}
