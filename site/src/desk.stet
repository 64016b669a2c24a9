// Which form is open over the page. There's never more than one.
import widgets/toasts
import ./rules/board { Board }
import ./rules/lots { Lot }

pub type Form = deliver | new_season

pub var form: Form? = none

pub fn open(next: Form) { @form = next }

pub fn close() { @form = none }

pub fn finish(news: Str) {
  close()
  toasts.show(news, kind: :success)
}

pub fn close_if_stale(_board: Board) {}
