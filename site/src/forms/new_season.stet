// The form that clears the board for another harvest.
import unicode
import ../books
import ../desk
import ../rules/amounts { Words }
import ../rules/season { Season }
import ./frame { FormDialog }

pub view NewSeasonForm() {
  var title = ""
  var problem: Text? = none

  fn submit() {
    if Words.of(unicode.trim(@title)) is some(name) {
      books.open(Season(name))
      desk.finish("The board is clear.")
    } else {
      @problem = "Give the season a name."
    }
  }

  <FormDialog
    title="Start a new season"
    intro="It begins with an empty board and the usual allowances."
    accept="Start the season"
    problem={@problem}
    on.submit={submit()}
  >
    <label>
      "Name"
      <input
        aria-label="Name"
        autofocus
        placeholder="Your cooperative, main harvest"
        value={edit @title}
      />
      <small>"It heads every farmer's statement."</small>
    </label>
    if books.has_own_work {
      <p class="alert warning">
        "This replaces “{books.season.journal.title}”. Download a backup first if you want to keep it."
      </p>
    }
  </FormDialog>
}
