// The money that has been handed to farmers.
import time
import ./amounts { Words }
import ./lots { Reason }
import ./merging { Spellings }
import ./shares { FarmId }

pub type Occasion = advance | payday(number: Int)

// What one farmer was handed at one time. Its day is only a label.
pub data Payout {
  day: time.Date,
  occasion: Occasion,
  farm: FarmId,
  pesos: Int,
  voided: Reason? = none,
} where pesos > 0

// What it adds to a total.
pub fn Payout.counted(self) -> Int {
  if @voided is none { @pesos } else { 0 }
}

pub spec fn paid_to(payouts: [Payout], farm: FarmId) -> Int {
  payouts.sum(payout => if payout.farm == farm and payout.voided is none {
    payout.pesos
  } else {
    0
  })
}

pub fn Occasion.title(self) -> Text {
  if self is :payday(number) { "Payday {number}" } else { "Advance" }
}

// What an entry did to some payouts.
pub type PayAct = paid(Occasion) | voided(Reason) | merged(Spellings)

// What the entry that made or voided this payout did, whichever came last.
pub fn Payout.last_act(self) -> PayAct {
  if @voided is some(reason) { :voided(reason) } else { :paid(@occasion) }
}

// It has the name that its farmer had, since she may be taken back too.
pub data NamedPayout { name: Words, payout: Payout }

// An advance, a payday or a void whose entry was removed, with its payouts as they stood until
// then. `place` is how many of the entries before it are still there. With `merge`, it was a merge
// that had made these payouts another farmer's.
pub data PayTakenBack {
  day: time.Date,
  place: Size,
  lines: List<NamedPayout>,
  reason: Reason,
  merge: Spellings? = none,
} where not lines.is_empty()

// What the entry had done. It isn't saved, since the rest tells it.
pub fn PayTakenBack.act(self) -> PayAct {
  if @merge is some(names) { :merged(names) } else { @lines[0].payout.last_act() }
}

pub fn PayTakenBack.was_payday(self, number: Int) -> Bool { @act() == :paid(:payday(number)) }

// Every payout is still there as it was, except that one may have been voided, or its farm merged
// into another. Either takes a `Reason`.
pub spec fn keeps_payouts(before: [Payout], after: [Payout], part_of: [FarmId]) -> Bool {
  before.size <= after.size and every at, payout in before {
    after[at] == Payout { ..payout, farm: after[at].farm, voided: after[at].voided }
      and (after[at].farm == payout.farm or part_of.get(Int(payout.farm)) == after[at].farm)
      and (payout.voided is none or after[at].voided == payout.voided)
  }
}
