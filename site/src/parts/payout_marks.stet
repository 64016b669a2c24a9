// An amount that was handed over, and the button that voids it.
import ../books
import ../desk
import ../rules/payouts { Payout }
import ./figures { pesos }

pub view PayoutAmount(payout: Payout) {
  if payout.voided is none {
    <strong>{pesos(payout.pesos)}</strong>
  } else {
    <span><span class="badge">"Void"</span>" "<s class="muted">{pesos(payout.pesos)}</s></span>
  }
}

// `at` is the payout's position in the season's.
pub view VoidButton(at: Size, payout: Payout, names_amount: Bool = false) {
  if payout.voided is none {
    <button
      class="ghost small"
      aria-label="Void {pesos(payout.pesos)} to {books.season.name_of(payout.farm)}"
      on.click={desk.open(:void(at, payout))}
    >
      if names_amount { "Void {pesos(payout.pesos)}…" } else { "Void…" }
    </button>
  }
}
