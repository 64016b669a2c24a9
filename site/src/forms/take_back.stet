// The form for removing an entry that has to leave a trace, as when an earlier one was mistyped.
import ../books
import ../desk
import ../parts/figures { pesos }
import ../rules/lots { Reason }
import ../rules/payouts { Payout }
import ../rules/taking_back { Stake }
import ./signing { SignedForm }

pub view TakeBackForm(stake: Stake) {
  live words = words_for(stake)

  fn submit(reason: Reason) {
    news = "The reason is recorded, and {@words.what} is taken back."
    if books.remove_last_entry(reason: reason) { desk.finish(news) }
  }

  <SignedForm
    title="Take back {@words.what}"
    intro="{@words.effect} Earlier entries can then be taken back too."
    accept="Take it back"
    on.sign={submit(value)}
  />
}

// What the entry was, and what taking it back will do.
data Wording { what: Text, effect: Text }

const is_kept = "The changes on Losses will keep this with your reason."

fn words_for(stake: Stake) -> Wording {
  match stake {
    :hold(lot) => Wording {
      what: "the weighing of lot {lot.tag}",
      effect: "It's held, so it stays in the log of losses with your reason.",
    }
    :pay(_, payouts) => words_for_pay(payouts)
    :merge(_, merge) => {
      (dropped, kept) = (merge.names.dropped, merge.names.kept)
      total = pesos(merge.moved.sum(payout => payout.counted()))
      Wording {
        what: "the merge of {dropped} into {kept}",
        effect: "They'll be two farmers again, and {total} will count as paid to {dropped} and not to {kept}. {is_kept}",
      }
    }
  }
}

fn words_for_pay(payouts: [Payout]) -> Wording {
  total = pesos(payouts.sum(payout => payout.pesos))
  farmers = if payouts is [only] {
    books.season.name_of(only.farm)
  } else {
    "{payouts.size} farmers"
  }

  (what, change) = match payouts[0].last_act() {
    :paid(:advance) => (Text("an advance"), "no longer count as paid")
    :paid(:payday(number)) => ("payday {number}", "no longer count as paid")
    else => (Text("a void"), "count as paid again")
  }

  Wording { what, effect: "The {total} to {farmers} will {change}. {is_kept}" }
}
