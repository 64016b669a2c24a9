// Which form is open over the page. There's never more than one.
import locale
import widgets/toasts
import ./books
import ./rules/losses { Allowances, Work }
import ./rules/lots { Lot }
import ./rules/merging { Spellings }
import ./rules/paydays { Amount }
import ./rules/payouts { Payout }
import ./rules/shares { FarmId }
import ./rules/taking_back { Stake }

// Something that a person can do with one lot.
pub type Task = weigh(Work) | explain | sell | split | combine | inspect | cancel

// A form keeps what it's about, as that was when the form opened.
pub type Form =
  | deliver
  | advance
  | payday(owed: List<Amount>)
  | new_season
  | season_files
  | allowances(Allowances)
  | rename(FarmId, Text)
  | merge(farm: FarmId, into: FarmId, names: Spellings)
  | void(Size, Payout)
  | take_back(Stake)
  | about(Lot, Task)

pub var form: Form? = none

pub fn open(next: Form) { @form = next }

pub fn close() { @form = none }

pub fn finish(news: Str, kind: toasts.Kind = :success) {
  close()
  toasts.show(news, kind: kind)
}

// Ends a form that was saved as it opened, which records nothing.
pub fn finish_unchanged() { finish("Nothing was changed.", kind: :info) }

pub fn close_if_stale() {
  if @form is some(shown) and changed_under(shown) is some(what) {
    finish("{what} changed in another tab, so the form has closed.", kind: :warning)
  }
}

// Names what a form is about, if that's no longer as it was when the form opened.
fn changed_under(shown: Form) -> Text? {
  (what, is_same) = match shown {
    :deliver | :advance | :new_season | :season_files => return none
    :payday(was) => ("What's owed was", books.owed == was)
    :allowances(was) => ("The allowances were", books.board.allowances == was)
    :rename(farm, was) => ("The name was", is_still_called(farm, was))
    :merge(farm, into, was) => (
      "One of the two farmers was",
      is_still_called(farm, was.dropped) and is_still_called(into, was.kept),
    )
    :void(at, was) => ("That amount was", books.season.payouts.get(at) == was)
    :take_back(was) => ("The last entry was", books.stake == was)
    :about(lot, _) => ("Lot {lot.tag} was", books.board.lots.get(lot.id) == lot)
  }

  if is_same { none } else { what }
}

fn is_still_called(farm: FarmId, name: Str) -> Bool {
  books.season.has_farm(farm) and books.season.name_of(farm) == name
}

pub fn combine(lots: [Lot], into: Lot) {
  news = "Lot {into.tag} now includes {locale.list(lots.map(lot => "lot {lot.tag}"))}."
  if books.record(:combine(lots.map(lot => lot.id), into.id)) { finish(news) }
}

// What takes a lot to its next stage.
pub fn next_task(lot: Lot) -> Task? {
  if lot.is_held() { return :explain }
  match lot.stage {
    :receiving => :weigh(:drying)
    :drying => :weigh(:hulling)
    :hulling => :weigh(:grading)
    :grading => :sell
    :sold => none
  }
}

pub table verb(task: Task) -> Str {
  :weigh(:drying)  => "Dry"
  :weigh(:hulling) => "Hull"
  :weigh(:grading) => "Grade"
  :weigh(:check)   => "Weigh again"
  :explain         => "Record a reason"
  :sell            => "Sell"
  :split           => "Split"
  :combine         => "Combine"
  :inspect         => "Shares and history"
  :cancel          => "Cancel this delivery"
}
