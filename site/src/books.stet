// The season that's open, which is saved in the browser. Other files change it only through here.
import locale
import storage
import time
import extra/undo
import widgets/toasts
import ./desk
import ./rules/balances { balances_of }
import ./rules/example { example_season }
import ./rules/lots { Reason }
import ./rules/paydays { payday_for }
import ./rules/season { Action, Journal, Season, replay }
import ./rules/taking_back
import ./unread

pub const slot_key = "coffee-season"

live store =
  storage.slot(slot_key, example_season(), area: :unsent, on.outside_change: follow_other_tab())

var history = undo.History<Journal>.new(max_steps: 50)

pub live season = @store.value
pub live board = @season.board
pub live balances = balances_of(@season)
pub live owed = payday_for(@season, :one, []).amounts
pub live farmer_names = in_order(@season.suppliers())
pub live known_names = in_order(Set.of(@farmer_names + paid_names(@season)).keys())
pub live has_own_work = Journal { ..@season.journal, old_entries: 0 } != example_season().journal
pub live is_unreadable = @store.is_unreadable
pub live just_held = taking_back.just_held(@season)
pub live just_paid = taking_back.just_paid(@season)
pub live can_undo = @history.can_undo()
pub live can_redo = @history.can_redo()

fn paid_names(season: Season) -> List<Text> {
  season.payouts.map(payout => season.name_of(payout.farm))
}

fn in_order(take farmers: List<Text>) -> List<Text> {
  var names = farmers
  locale.sort_by(edit names, name => name)
  names
}

pub fn today() -> time.Date { locale.local_date(Clock.now()) else time.date(Clock.now()) }

// If the action is refused, this says why and returns false.
pub fn record(action: Action, day: time.Date? = none, reason: Reason? = none) -> Bool {
  recorded_on = day else today()
  before = @store.change(season => {
    journal = copy season.journal
    season.record(recorded_on, action, reason: reason)
    journal
  }) catch refusal {
    toasts.show(refusal.message, kind: :error)
    return false
  }

  @history.record(before)
  unread.look_again()
  true
}

// A save may set aside an unreadable text that this tab hadn't heard of.
pub fn save(season: Season) {
  @store.set(season)
  unread.look_again()
}

// Puts another season in place of this one, which Undo brings back.
pub fn open(season: Season) {
  @history.record(copy @season.journal)
  save(season)
}

// Takes back the latest entry, even one from before the page was opened. A held weighing, an
// advance, a payday or a void needs a reason.
pub fn remove_last_entry(reason: Reason? = none) {
  journal = taking_back.without_last_entry(@season, today(), reason)
  open(replay(journal) else panic("this was a season before"))
}

pub fn undo_last() {
  var journal = copy @season.journal
  if not @history.undo(edit journal) { return }
  if taking_back.would_end_hold(@season, journal) {
    @history.redo(edit journal)
    toasts.show(
      "A held weighing can't be undone. Record a reason, or take it back under Season.",
      kind: :warning,
    )
  } else {
    restore(journal, "The last change is undone.")
  }
}

pub fn redo_last() {
  var journal = copy @season.journal
  if @history.redo(edit journal) { restore(journal, "The change is back.") }
}

fn restore(journal: Journal, news: Str) {
  save(replay(journal) else panic("this was a season before"))
  toasts.show(news, duration: 2s)
}

// Undo would now erase the other tab's work, and an open form may be about something that has
// changed.
fn follow_other_tab() {
  @history.clear()
  desk.close_if_stale()
}
