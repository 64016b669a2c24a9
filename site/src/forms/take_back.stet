// The form for removing an entry that has to leave a trace, as when an earlier one was mistyped.
import ../books
import ../desk
import ../parts/figures { pesos }
import ../rules/changes { Merge }
import ../rules/lots { Lot, Reason }
import ../rules/payouts { Payout }
import ./signing { SignedForm }

pub view TakeBackWeighing(lot: Lot) {
  <TakeBackForm
    what="the weighing of lot {lot.tag}"
    intro="It's held, so it stays in the log of losses with your reason."
  />
}

pub view TakeBackPay(payouts: [Payout]) {
  live total = pesos(payouts.sum(payout => payout.pesos))
  live farmers = if payouts is [only] {
    books.season.name_of(only.farm)
  } else {
    "{payouts.size} farmers"
  }

  live effect = if payouts[0].voided is none {
    "no longer count as paid"
  } else {
    "count as paid again"
  }

  <TakeBackForm
    what={payouts[0].last_act()}
    intro="The {@total} to {@farmers} will {@effect}. The changes on Losses will keep this with your reason."
  />
}

pub view TakeBackMerge(merge: Merge) {
  live total = pesos(merge.moved.sum(payout => payout.counted()))

  <TakeBackForm
    what="the merge of {merge.names.dropped} into {merge.names.kept}"
    intro="They'll be two farmers again, and {@total} will count as paid to {merge.names.dropped} and not to {merge.names.kept}. The changes on Losses will keep this with your reason."
  />
}

view TakeBackForm(what: Str, intro: Str) {
  fn submit(reason: Reason) {
    if not books.remove_last_entry(reason: reason) { return }
    desk.finish("The reason is recorded, and {what} is taken back.")
  }

  <SignedForm
    title="Take back {what}"
    intro="{intro} Earlier entries can then be taken back too."
    accept="Take it back"
    on.sign={submit(value)}
  />
}
