// All that has been recorded in a season, and every kind of entry that can be.
import time
import ./amounts { Proceeds, Reading, ScaleWeight, Words }
import ./editions { Edition, current }
import ./losses { Allowances, Step }
import ./lots { LotId, Reason, Weighing }
import ./paydays { Payday }
import ./payouts { PayTakenBack }
import ./shares { FarmId }

pub type Action =
  | deliver(farmer: Words, reading: Reading)
  | cancel(lot: LotId)
  | combine(lots: List<LotId>, into: LotId)
  | split(lot: LotId, weight: ScaleWeight)
  | weigh(lot: LotId, weighing: Weighing)
  | accept(lot: LotId, reason: Reason)
  | discard(lot: LotId, reason: Reason)
  | sell(lot: LotId, buyer: Words, proceeds: Proceeds)
  | correct_sale(lot: LotId, buyer: Words, proceeds: Proceeds)
  | allow(Allowances)
  | rename(farm: FarmId, farmer: Words)
  | merge(farm: FarmId, into: FarmId, reason: Reason)
  | advance(farmer: Words, pesos: Proceeds)
  | payday(Payday)
  | void(payout: Size, reason: Reason)

// Whether it changes what was settled before, and so has to say who did that and why.
pub fn Action.needs_reason(self) -> Bool { self is :cancel(_) | :correct_sale(_, _, _) | :allow(_) }

pub data Entry { day: time.Date, action: Action, reason: Reason?, edition: Edition }

// A held weighing whose entry was removed. It has its own figures, since its lot may be gone too.
pub data TakenBack { day: time.Date, tag: Int, step: Step, reason: Reason }

pub data Journal {
  title: Words,
  is_example: Bool = false,
  entries: List<Entry> = [],
  taken_back: List<TakenBack> = [],
  pay_taken_back: List<PayTakenBack> = [],
}

// Whether the same things were recorded in both, under whichever editions.
pub fn Journal.is_like(self, other: Journal) -> Bool { @as_if_new() == other.as_if_new() }

fn Journal.as_if_new(self) -> Journal {
  Journal { ..self, entries: @entries.map(entry => Entry { ..entry, edition: current }) }
}

// It leaves no trace of the last entry. taking_back.stet says when there has to be one.
pub fn Journal.shortened(take self) -> Journal {
  @entries.pop()
  for edit gone in @pay_taken_back { gone.place = min(gone.place, @entries.size) }
  self
}
