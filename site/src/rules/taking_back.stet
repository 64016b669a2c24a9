// Removing a season's last entry. Removing a held weighing ends its hold, so that needs a reason.
import ./board { Refusal }
import ./lots { Hold, Lot, Reason }
import ./season { Journal, Season, TakenBack }

// The lot that the last entry put on hold, if it did.
pub fn just_held(season: Season) -> Lot? {
  :weigh(id, _) = (try season.journal.entries.last()).action else return none
  if season.board.lots[id].is_held() { season.board.lots[id] } else { none }
}

// Whether going back to this journal would only remove a held weighing.
pub fn would_end_hold(season: Season, earlier: Journal) -> Bool {
  just_held(season) is not none and earlier == shortened(season.journal)
}

pub fn without_last_entry(season: Season, reason: Reason?) -> Journal {
  spec entries = season.journal.entries
  spec log = season.journal.taken_back
  claim if succeeds { result.entries == entries[..max(0, entries.size - 1)] }
  claim if entries.last()?.action is some(:weigh(id, _))
      and season.board.lots[id].status is :held(Hold { day, step, .. }) {
    tag = season.board.lots[id].tag
    if reason is some(given) {
      succeeds and result.taken_back == log + [TakenBack { day, tag, step, reason: given }]
    } else {
      fails
    }
  } else {
    succeeds and result.taken_back == log
  }

  var journal = shortened(season.journal)
  if just_held(season) is some(lot) and lot.status is :held(Hold { day, step, .. }) {
    given = reason else fail Refusal.held
    journal.taken_back.push(TakenBack { day, tag: lot.tag, step, reason: given })
  }

  journal
}

fn shortened(take journal: Journal) -> Journal {
  journal.entries.pop()
  journal.old_entries = journal.old_count()
  journal
}
