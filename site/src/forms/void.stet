// The form for voiding an advance, or one farmer's amount on a payday.
import locale
import ../books
import ../desk
import ../parts/figures { pesos }
import ../rules/payouts { Payout }
import ./explain { ReasonFields, no_reason, reason_of }
import ./frame { FormDialog }

pub view VoidForm(at: Size, payout: Payout) {
  var text = ""
  var by = ""
  var problem: Text? = none

  live name = books.season.name_of(payout.farm)

  fn submit() {
    reason = reason_of(@by, @text) else {
      @problem = no_reason
      return
    }

    if not books.record(:void(at, reason)) { return }
    desk.finish("The {pesos(payout.pesos)} to {@name} is void.")
  }

  <FormDialog
    title="Void {pesos(payout.pesos)} to {@name}"
    intro="{payout.occasion.title()}, {locale.date(payout.day)}. It will stay in sight, but count in no total. Her statement will show your reason."
    accept="Void it"
    decline="Keep it"
    problem={@problem}
    on.submit={submit()}
  >
    <ReasonFields text={edit @text} by={edit @by}/>
  </FormDialog>
}
