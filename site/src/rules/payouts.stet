// The money that has been handed to farmers.
import time
import ./lots { Reason }
import ./shares { FarmId }

pub type Occasion = advance | payday(number: Int)

// What one farmer was handed at one time. Its day is only a label.
pub data Payout {
  day: time.Date,
  occasion: Occasion,
  farm: FarmId,
  pesos: Int,
  voided: Reason? = none,
}

// What it adds to a total.
pub fn Payout.counted(self) -> Int { if @voided is none { @pesos } else { 0 } }

pub spec fn paid_to(payouts: [Payout], farm: FarmId) -> Int {
  payouts.sum(payout => if payout.farm == farm and payout.voided is none { payout.pesos } else { 0 })
}

pub fn Occasion.title(self) -> Text {
  if self is :payday(number) { "Payday {number}" } else { "Advance" }
}

// Every payout is still there as it was, except that one may have been voided, with a `Reason`.
pub spec fn keeps_payouts(before: [Payout], after: [Payout]) -> Bool {
  before.size <= after.size and every at, payout in before {
    after[at] == Payout { ..payout, voided: after[at].voided }
      and (payout.voided is none or after[at].voided == payout.voided)
  }
}
