// The money that has been handed to farmers.
import time
import ./shares { FarmId }

pub type Occasion = advance | payday(number: Int)

// What one farmer was handed at one time. Its day is only a label.
pub data Payout { day: time.Date, occasion: Occasion, farm: FarmId, pesos: Int }

pub spec fn paid_to(payouts: [Payout], farm: FarmId) -> Int {
  payouts.sum(payout => if payout.farm == farm { payout.pesos } else { 0 })
}

pub fn Occasion.title(self) -> Text {
  if self is :payday(number) { "Payday {number}" } else { "Advance" }
}
