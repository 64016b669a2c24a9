// A journal as it's written to the browser's storage and to a backup. Every release has to be able
// to read what the earlier ones wrote.
import json { Json }
import time
import ./amounts { Words }
import ./editions { Edition }
import ./journal { Action, Entry, Journal, TakenBack }
import ./lots { Reason }
import ./payouts { PayTakenBack }
import ./season { Season }

pub data SavedEntry { day: time.Date, action: Action, reason: Reason? = none }

// An entry's edition isn't written beside it. `adds_up_gains` tells the first two editions apart,
// and each later one has the position where its entries begin. That's none in a file from before
// the edition, since it has no such entries.
pub data Saved {
  title: Words,
  is_example: Bool = false,
  adds_up_gains: Bool = false,
  signed_changes_from: Size? = none,
  exact_gains_from: Size? = none,
  entries: List<SavedEntry>,
  taken_back: List<TakenBack> = [],
  pay_taken_back: List<PayTakenBack> = [],
}

pub Saved is Json {
  signed_changes_from as "old_entries"
  exact_gains_from as "third_edition_from"
}

pub fn Saved.of(season: Season) -> Saved {
  claim holds(result, season.journal)

  journal = season.journal
  Saved {
    title: journal.title,
    is_example: journal.is_example,
    adds_up_gains: true,
    signed_changes_from: start_of(:signed_changes, journal.entries),
    exact_gains_from: start_of(:exact_gains, journal.entries),
    entries: journal.entries.map(it => SavedEntry {
      day: it.day,
      action: it.action,
      reason: it.reason,
    }),
    taken_back: journal.taken_back,
    pay_taken_back: journal.pay_taken_back,
  }
}

fn start_of(edition: Edition, entries: [Entry]) -> Size {
  entries.find_where(entry => not entry.edition.is_before(edition)) else entries.size
}

pub fn Saved.journal(self) -> Journal {
  claim holds(self, result)

  entries = List.filled_by(@entries.size, at => {
    entry = @entries[at]
    Entry { day: entry.day, action: entry.action, reason: entry.reason, edition: @edition_at(at) }
  })

  Journal {
    title: @title,
    is_example: @is_example,
    entries,
    taken_back: @taken_back,
    pay_taken_back: @pay_taken_back,
  }
}

fn Saved.edition_at(self, at: Int) -> Edition {
  if at < (@signed_changes_from else @entries.size) {
    return if @adds_up_gains { :summed_gains } else { :original }
  }

  if at < (@exact_gains_from else @entries.size) { :signed_changes } else { :exact_gains }
}

// The file has all that the journal does, and gives each entry the edition that it has there.
spec fn holds(saved: Saved, journal: Journal) -> Bool {
  saved.title == journal.title
    and saved.is_example == journal.is_example
    and saved.taken_back == journal.taken_back
    and saved.pay_taken_back == journal.pay_taken_back
    and saved.entries.size == journal.entries.size
    and every at, entry in journal.entries {
      is_signed = saved.signed_changes_from is some(first) and first <= at
      is_exact = saved.exact_gains_from is some(first) and first <= at
      saved.entries[at] == SavedEntry { day: entry.day, action: entry.action, reason: entry.reason }
        and match entry.edition {
          :original => not is_signed and not saved.adds_up_gains
          :summed_gains => not is_signed and saved.adds_up_gains
          :signed_changes => is_signed and not is_exact
          :exact_gains => is_signed and is_exact
        }
    }
}
