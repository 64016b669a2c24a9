// Which form is open over the page. There's never more than one.
import locale
import widgets/toasts
import ./books
import ./rules/board { Board }
import ./rules/losses { Work }
import ./rules/lots { Lot }
import ./rules/shares { FarmId }

// Something that a person can do with one lot.
pub type Task = weigh(Work) | explain | sell | split | combine | inspect

// A lot's form keeps the lot as it was when the form opened.
pub type Form =
  | deliver
  | new_season
  | season_files
  | allowances
  | rename(FarmId)
  | take_back(Lot)
  | about(Lot, Task)

pub var form: Form? = none

pub fn open(next: Form) { @form = next }

pub fn close() { @form = none }

pub fn finish(news: Str, kind: toasts.Kind = :success) {
  close()
  toasts.show(news, kind: kind)
}

pub fn close_if_stale(board: Board) {
  if @form is some(:rename(_)) { close() }
  if @form is some(:take_back(lot)) and books.just_held != lot {
    finish("The last entry was changed in another tab, so the form has closed.", kind: :warning)
  }

  if @form is some(:about(lot, _)) and board.lots.get(lot.id) != lot {
    finish("Lot {lot.tag} was changed in another tab, so its form has closed.", kind: :warning)
  }
}

pub fn combine(lots: [Lot], into: Lot) {
  news = "Lot {into.tag} now includes {locale.list(lots.map(lot => "lot {lot.tag}"))}."
  if books.record(:combine(lots.map(lot => lot.id), into.id)) { finish(news) }
}

pub fn cancel_delivery(lot: Lot) {
  news = "The delivery in lot {lot.tag} is canceled."
  if books.record(:cancel(lot.id)) { finish(news) }
}

// What takes a lot to its next stage.
pub fn next_task(lot: Lot) -> Task? {
  if lot.is_held() { return :explain }
  match lot.stage {
    :receiving => :weigh(:drying)
    :drying => :weigh(:hulling)
    :hulling => :weigh(:grading)
    :grading => :sell
    :sold => none
  }
}

pub table verb(task: Task) -> Str {
  :weigh(:drying)  => "Dry"
  :weigh(:hulling) => "Hull"
  :weigh(:grading) => "Grade"
  :weigh(:check)   => "Weigh again"
  :explain         => "Record a reason"
  :sell            => "Sell"
  :split           => "Split"
  :combine         => "Combine"
  :inspect         => "Shares and history"
}
