// The form for canceling a delivery that was entered by mistake.
import ../books
import ../desk
import ../parts/figures { kg }
import ../rules/lots { Delivery, Lot, Reason }
import ./signing { SignedForm }

pub view CancelForm(lot: Lot, delivery: Delivery) {
  fn submit(reason: Reason) {
    if not books.record(:cancel(lot.id), reason: reason) { return }
    desk.finish("The delivery in lot {lot.tag} is canceled.")
  }

  <SignedForm
    title="Cancel the delivery in lot {lot.tag}"
    intro="{kg(lot.coffee.weight)} from {books.season.name_of(delivery.farm)} will count in no total. Her statement will show it with your reason."
    accept="Cancel the delivery"
    decline="Keep it"
    on.sign={submit(value)}
  />
}
