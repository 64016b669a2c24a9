// The form for voiding an advance, or one farmer's amount on a payday.
import locale
import ../books
import ../desk
import ../parts/figures { pesos }
import ../rules/lots { Reason }
import ../rules/payouts { Payout }
import ./signing { SignedForm }

pub view VoidForm(at: Size, payout: Payout) {
  live name = books.season.name_of(payout.farm)

  fn submit(reason: Reason) {
    if not books.record(:void(at, reason)) { return }
    desk.finish("The {pesos(payout.pesos)} to {@name} is void.")
  }

  <SignedForm
    title="Void {pesos(payout.pesos)} to {@name}"
    intro="{payout.occasion.title()}, {locale.date(payout.day)}. It will stay in sight, but count in no total. Her statement will show your reason."
    accept="Void it"
    decline="Keep it"
    on.sign={submit(value)}
  />
}
