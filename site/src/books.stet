// The season that's open, which is saved in the browser. Other files change it only through here.
import locale
import storage
import time
import extra/undo
import widgets/toasts
import ./desk
import ./rules/balances { balances_of }
import ./rules/example { example_season }
import ./rules/journal { Action, Journal }
import ./rules/lots { Reason }
import ./rules/names { as_seen }
import ./rules/paydays { payday_for }
import ./rules/replay { replay }
import ./rules/season { Season }
import ./rules/taking_back { Stake, stake_in, without_last_entry }
import ./unread

pub const slot_key = "coffee-season"

live store =
  storage.slot(slot_key, example_season(), area: :unsent, on.outside_change: follow_other_tab())

// The season as it was before a change, and why Undo can't go back to it, if it can't.
data Version { journal: Journal, obstacle: Text? = none }

var history = undo.History<Version>.new(max_steps: 50)

pub live season = @store.value
pub live board = @season.board
pub live balances = balances_of(@season)
pub live owed = payday_for(@season, :one, []).amounts
pub live farmer_names = in_order(@season.suppliers())
pub live known_names = in_order(once_each(@farmer_names + paid_names(@season)))

pub live has_own_work = not @season.journal.is_like(example_season().journal)
pub live is_unreadable = @store.is_unreadable
pub live stake = stake_in(@season)
pub live can_undo = @history.can_undo()
pub live can_redo = @history.can_redo()

fn paid_names(season: Season) -> List<Text> {
  season.payouts.map(payout => season.name_of(payout.farm))
}

// Two names that look the same lead to one farmer, so they're offered once.
fn once_each(names: [Text]) -> List<Text> {
  Set.of(Set.of(names).keys().map(name => as_seen(name))).keys()
}

fn in_order(take farmers: List<Text>) -> List<Text> {
  var names = farmers
  locale.sort_by(edit names, name => name)
  names
}

pub fn today() -> time.Date { locale.local_date(Clock.now()) else time.date(Clock.now()) }

// If the action is refused, this says why and returns false.
pub fn record(action: Action, day: time.Date? = none, reason: Reason? = none) -> Bool {
  recorded_on = day else today()
  before = @store.change(season => {
    journal = copy season.journal
    season.record(recorded_on, action, reason: reason)
    journal
  }) catch refusal {
    toasts.show(refusal.message, kind: :error)
    return false
  }

  @history.record(Version { journal: before, obstacle: @stake.map(obstacle_to_removing) })
  unread.look_again()
  true
}

// A save may set aside an unreadable text that this tab hadn't heard of.
pub fn save(season: Season) {
  @store.set(season)
  unread.look_again()
}

// Puts another season in place of this one, which Undo brings back.
pub fn open(season: Season) {
  // If all that it adds is a held weighing, going back would end that hold.
  obstacle = if stake_in(season) is some(:hold(lot))
      and season.journal.shortened() == @season.journal {
    some(obstacle_to_removing(:hold(lot)))
  } else {
    none
  }

  @history.record(Version { journal: @season.journal, obstacle })
  save(season)
}

// Takes back the latest entry, even one from before the page was opened. A held weighing
// needs a reason, and so does an entry that changed what anyone has been paid.
pub fn remove_last_entry(reason: Reason? = none) -> Bool {
  before = Version { journal: @season.journal, obstacle: obstacle_to_bringing_back(@stake) }
  if not go_to(without_last_entry(@season, today(), reason)) { return false }
  @history.record(before)
  true
}

table obstacle_to_removing(stake: Stake) -> Text {
  :hold(_)     => "A held weighing can't be undone. Record a reason, or take it back under Season."
  :pay(_, _)   => "An advance, a payday or a void can't be undone. Take it back under Season, with a reason."
  :merge(_, _) => "A merge that moved money can't be undone. Take it back under Season, with a reason."
}

table obstacle_to_bringing_back(stake: Stake?) -> Text? {
  some(:pay(_, _))   => "Taking back an advance, a payday or a void can't be undone. Record it again if it was right."
  some(:merge(_, _)) => "Taking back a merge that moved money can't be undone. Merge them again if it was right."
  else               => none
}

type OutOfDate {}

// If another tab has saved something that this one hasn't heard of, that would be erased. Then this
// says so, and returns false.
fn go_to(journal: Journal) -> Bool {
  (seen, next) = (copy @season.journal, replay(journal) else panic("this was a season before"))
  @store.change(season => {
    if season.journal != seen { fail OutOfDate {} }
    season = copy next
  }) catch _ {
    @history.clear()
    toasts.show("The season was changed in another tab, so this wasn't done.", kind: :error)
    return false
  }

  unread.look_again()
  true
}

pub fn undo_last() {
  var version = Version { journal: @season.journal }
  if not @history.undo(edit version) { return }
  if version.obstacle is some(why) {
    toasts.show(why, kind: :warning)
    @history.redo(edit version)
  } else {
    restore(version, "The last change is undone.")
  }
}

pub fn redo_last() {
  var version = Version { journal: @season.journal }
  if @history.redo(edit version) { restore(version, "The change is back.") }
}

fn restore(version: Version, news: Str) {
  if go_to(version.journal) { toasts.show(news, duration: 2s) }
}

// Undo would now erase the other tab's work, and an open form may be about something that has
// changed.
fn follow_other_tab() {
  @history.clear()
  desk.close_if_stale()
}
