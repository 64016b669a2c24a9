// Removing a season's last entry. That needs a reason if it ends a hold or changes what's been
// paid.
import time
import ./board { Refusal }
import ./changes { Merge }
import ./journal { Entry, Journal, TakenBack }
import ./lots { Hold, Lot, Reason }
import ./payouts { NamedPayout, PayTakenBack, Payout }
import ./season { Season }

// The lot that the last entry put on hold, if it did.
pub fn just_held(season: Season) -> Lot? {
  :weigh(id, _) = (try season.journal.entries.last()).action else return none
  if season.board.lots[id].is_held() { season.board.lots[id] } else { none }
}

// The merge that the last entry made, if it did.
pub fn just_merged(season: Season) -> Merge? {
  if (try season.journal.entries.last()).action is not :merge(_, _, _) { return none }
  some(:merged(merge)) =
    season.changes.last_where(it => it.what is :merged(_))?.what else panic("every merge is listed")
  merge
}

// The payouts that the last entry made, voided or gave to another farmer, if it did.
pub fn just_paid(season: Season) -> List<Payout> {
  match season.journal.entries.last()?.action {
    some(:advance(_, _)) => [season.payouts[season.payouts.size - 1]]
    some(:payday(payday)) => season.payouts[season.payouts.size - payday.amounts.size..].list()
    some(:void(at, _)) => [season.payouts[at]]
    else => just_merged(season)?.moved else []
  }
}

// Whether going back to this journal would only remove a held weighing.
pub fn would_end_hold(season: Season, earlier: Journal) -> Bool {
  just_held(season) is not none and earlier == shortened(season.journal)
}

// Whether going back to this journal would only remove a merge that moved some payouts.
pub fn would_unmerge_pay(season: Season, earlier: Journal) -> Bool {
  moves_pay(just_merged(season)) and earlier == shortened(season.journal)
}

fn moves_pay(merge: Merge?) -> Bool { merge is some(made) and not made.moved.is_empty() }

// Whether going back to an earlier journal of the same season would change the record of pay.
pub fn would_change_pay(journal: Journal, earlier: Journal) -> Bool {
  journal.entries.filter(is_pay) != earlier.entries.filter(is_pay)
    or journal.pay_taken_back.size != earlier.pay_taken_back.size
}

fn is_pay(entry: Entry) -> Bool { entry.action is :advance(_, _) | :payday(_) | :void(_, _) }

pub fn without_last_entry(season: Season, today: time.Date, reason: Reason?) -> Journal {
  spec entries = season.journal.entries
  spec log = season.journal.taken_back
  spec is_money = entries.last()?.action is some(:advance(_, _) | :payday(_) | :void(_, _))
    or (just_merged(season) is some(merge) and merge.moved.size > 0)
  claim if succeeds { result.entries == entries[..max(0, entries.size - 1)] }
  claim if entries.last()?.action is some(:weigh(id, _))
      and season.board.lots[id].status is :held(Hold { day, step, .. }) {
    tag = season.board.lots[id].tag
    if reason is some(given) {
      succeeds and result.taken_back == log + [TakenBack { day, tag, step, reason: given }]
    } else {
      fails
    }
  } else {
    succeeds == (reason is not none or not is_money) and (fails or result.taken_back == log)
  }

  // What was taken back before is kept, and an entry about money is added to it.
  spec kept = season.journal.pay_taken_back
  claim if succeeds {
    result.pay_taken_back.size == kept.size + (if is_money { 1 } else { 0 })
      and every at, gone in kept {
        result.pay_taken_back[at] == PayTakenBack { ..gone, place: result.pay_taken_back[at].place }
      }
  }

  claim if succeeds and is_money {
    gone = result.pay_taken_back[kept.size]
    gone.day == today
      and reason == gone.reason
      and gone.merge == just_merged(season)?.names
      and gone.lines.map(line => line.payout) == just_paid(season)
  }

  var journal = shortened(season.journal)
  if just_held(season) is some(lot) and lot.status is :held(Hold { day, step, .. }) {
    given = reason else fail Refusal.held
    journal.taken_back.push(TakenBack { day, tag: lot.tag, step, reason: given })
  }

  merge = just_merged(season)
  if (season.journal.entries.last() is some(last) and is_pay(last)) or moves_pay(merge) {
    given = reason else fail Refusal.no_reason
    lines = just_paid(season).map(payout => named(season, payout))
    place = journal.entries.size
    journal.pay_taken_back.push(PayTakenBack {
      day: today,
      place,
      lines,
      reason: given,
      merge: merge?.names,
    })
  }

  journal
}

fn named(season: Season, payout: Payout) -> NamedPayout {
  NamedPayout { name: season.farmers[Int(payout.farm)], payout }
}

fn shortened(take journal: Journal) -> Journal {
  journal.entries.pop()
  for edit gone in journal.pay_taken_back { gone.place = min(gone.place, journal.entries.size) }
  journal
}
