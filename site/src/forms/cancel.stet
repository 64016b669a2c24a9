// The form for canceling a delivery that was entered by mistake.
import ../books
import ../desk
import ../parts/figures { kg }
import ../rules/lots { Delivery, Lot }
import ./explain { ReasonFields, no_reason, reason_of }
import ./frame { FormDialog }

pub view CancelForm(lot: Lot, delivery: Delivery) {
  var text = ""
  var by = ""
  var problem: Text? = none

  fn submit() {
    reason = reason_of(@by, @text) else {
      @problem = no_reason
      return
    }

    if not books.record(:cancel(lot.id), reason: reason) { return }
    desk.finish("The delivery in lot {lot.tag} is canceled.")
  }

  <FormDialog
    title="Cancel the delivery in lot {lot.tag}"
    intro="{kg(lot.coffee.weight)} from {books.season.name_of(delivery.farm)} will count in no total. Her statement will show it with your reason."
    accept="Cancel the delivery"
    decline="Keep it"
    problem={@problem}
    on.submit={submit()}
  >
    <ReasonFields text={edit @text} by={edit @by}/>
  </FormDialog>
}
