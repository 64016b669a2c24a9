// Removing a season's last entry. That needs a reason if it ends a hold or changes what's been
// paid.
import time
import ./board { Refusal }
import ./changes { Merge }
import ./journal { Journal, TakenBack }
import ./lots { Hold, Lot, Reason }
import ./payouts { NamedPayout, PayTakenBack, Payout }
import ./season { Season }

// What a last entry did that can't be removed without a reason. `place` is its position, which
// tells it from another that's just like it.
pub type Stake =
  | hold(Lot)
  // It made or voided these payouts.
  | pay(place: Size, payouts: List<Payout>)
  // It gave some payouts to another farmer.
  | merge(place: Size, merge: Merge)

// Returns none if the last entry can simply go.
pub fn stake_in(season: Season) -> Stake? {
  action = (try season.journal.entries.last()).action
  (place, payouts) = (season.journal.entries.size - 1, season.payouts)
  match action {
    :weigh(id, _) if season.board.lots[id].is_held() => :hold(season.board.lots[id])
    :advance(_, _) => :pay(place, [payouts[payouts.size - 1]])
    :payday(payday) => :pay(place, payouts[payouts.size - payday.amounts.size..].list())
    :void(at, _) => :pay(place, [payouts[at]])
    :merge(_, _, _) if not last_merge(season).moved.is_empty() => :merge(place, last_merge(season))
    else => none
  }
}

fn last_merge(season: Season) -> Merge {
  some(:merged(merge)) =
    season.changes.last_where(it => it.what is :merged(_))?.what else panic("every merge is listed")
  merge
}

pub fn without_last_entry(season: Season, today: time.Date, reason: Reason?) -> Journal {
  spec entries = season.journal.entries
  spec log = season.journal.taken_back
  spec is_merge = entries.last()?.action is some(:merge(_, _, _))
  spec is_money = entries.last()?.action is some(:advance(_, _) | :payday(_) | :void(_, _))
    or (is_merge and last_merge(season).moved.size > 0)
  claim if succeeds { result.entries == entries[..max(0, entries.size - 1)] }
  claim if entries.last()?.action is some(:weigh(id, _))
      and season.board.lots[id].status is :held(Hold { day, step, .. }) {
    tag = season.board.lots[id].tag
    if reason is some(given) {
      succeeds and result.taken_back == log + [TakenBack { day, tag, step, reason: given }]
    } else {
      fails
    }
  } else {
    succeeds == (reason is not none or not is_money) and (fails or result.taken_back == log)
  }

  // What was taken back before is kept, and an entry about money is added to it.
  spec kept = season.journal.pay_taken_back
  claim if succeeds {
    result.pay_taken_back.size == kept.size + (if is_money { 1 } else { 0 })
      and every at, gone in kept {
        result.pay_taken_back[at] == PayTakenBack { ..gone, place: result.pay_taken_back[at].place }
      }
  }

  claim if succeeds and is_money {
    gone = result.pay_taken_back[kept.size]
    gone.day == today
      and reason == gone.reason
      and if is_merge {
        gone.merge == last_merge(season).names
          and gone.lines.map(line => line.payout) == last_merge(season).moved
      } else {
        gone.merge is none
          and stake_in(season) is some(:pay(_, payouts))
          and gone.lines.map(line => line.payout) == payouts
      }
  }

  var journal = season.journal.shortened()
  stake = stake_in(season) else return journal
  given = reason else fail if stake is :hold(_) { Refusal.held } else { Refusal.no_reason }
  match stake {
    :hold(lot) => {
      :held(Hold { day, step, .. }) = lot.status else panic("only a held lot is at stake")
      journal.taken_back.push(TakenBack { day, tag: lot.tag, step, reason: given })
    }
    :pay(place, payouts) => {
      lines = named(season, payouts)
      journal.pay_taken_back.push(PayTakenBack { day: today, place, lines, reason: given })
    }
    :merge(place, Merge { moved, names, .. }) => {
      lines = named(season, moved)
      journal.pay_taken_back.push(PayTakenBack {
        day: today,
        place,
        lines,
        reason: given,
        merge: names,
      })
    }
  }

  journal
}

fn named(season: Season, payouts: [Payout]) -> List<NamedPayout> {
  payouts.map(payout => NamedPayout { name: season.farmers[Int(payout.farm)], payout })
}
