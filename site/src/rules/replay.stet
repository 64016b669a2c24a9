// Rebuilding a season from its journal. Each entry goes through the rules again, so no file can
// hold a board that breaks them.
import ./journal { Entry, Journal }
import ./lots { Reason }
import ./season { Season }

// Returns none if any entry isn't allowed where it stands.
pub fn replay(journal: Journal) -> Season? {
  spec is_as_saved = journal.entries.all(entry => entry.edition != :original)
  claim if is_as_saved and result is some(season) { season.journal == journal }

  var season = Season.before_entries(journal)
  for done, entry in journal.entries {
    invariant if is_as_saved {
      season.journal == Journal { ..journal, entries: journal.entries[..done] }
    }

    season.list_taken_back(place => place == done)
    record_again(edit season, entry) catch _ { return none }
  }

  season.list_taken_back(place => place >= journal.entries.size)
  season
}

const old_gain = Reason {
  by: "Coffee Lot Shares",
  text: "This was allowed before small gains were added up.",
}

// An entry of the original edition becomes one of the next. If that holds a weighing that went
// through at the time, it's given a reason, since later entries are about the lot that it made.
fn record_again(edit season: Season, entry: Entry) {
  edition = if entry.edition.adds_up_gains { entry.edition } else { :summed_gains }
  season.record(entry.day, entry.action, reason: entry.reason, edition: edition)
  if entry.edition.adds_up_gains { return }

  :weigh(id, _) = entry.action else return
  if season.board.lots[id].status is :held(hold) and hold.step.is_over_only_in_all() {
    season.record(entry.day, :accept(id, old_gain), edition: edition)
  }
}
