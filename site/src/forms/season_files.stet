// The dialog for taking the season out of the browser, or putting another in its place.
import browser
import icons { Icon }
import json
import locale
import uploads
import widgets/dialog
import ../books
import ../desk
import ../parts/download { download }
import ../parts/unread_notice { UnreadNotice }
import ../rules/example { example_season }
import ../rules/journal { Action }
import ../rules/payroll { payments_csv }
import ../rules/season { Season }

pub view SeasonFiles() {
  var problem: Text? = none

  action restore(file: File) {
    restart if running

    text = await Files.read_text(file) else ""
    if json.try_decode<Season>(text) is some(season) {
      await replace_season(season)
    } else {
      @problem = "That file isn't a backup of a season, or it breaks the board's rules."
    }
  }

  <dialog.Dialog class="form-dialog" aria-label="Season" on.close={desk.close()}>
    <div class="stack">
      <hgroup>
        <h2>{books.season.journal.title}</h2>
        <p>"This season is kept only in this browser, so download a backup now and then."</p>
      </hgroup>
      <UnreadNotice/>
      <div class="fields choices">
        <button on.click={download("season", "json", json.encode(books.season))}>
          <Icon name={icons.download}/>"Download a backup"
        </button>
        <button on.click={download("payments", "csv", payments_csv(books.season))}>
          <Icon name={icons.sheet}/>"Download the payments"
        </button>
        <uploads.FileButton
          accept=".json"
          multiple={false}
          on.files={for file in value { restore(file) }}
        >
          <Icon name={icons.upload}/>"Restore a backup"
        </uploads.FileButton>
        <button on.click={desk.open(:new_season)}>
          <Icon name={icons.sprout}/>"Start a new season"
        </button>
      </div>
      if books.season.journal.entries.last() is some(entry) {
        <p class="row last-entry">
          <span>"The last entry is {describe(entry.action)}, on {locale.date(entry.day)}."</span>
          <button class="small end" on.click={take_back()}>"Take it back"</button>
        </p>
      }
      if @problem is some(message) { <p class="alert danger" role="alert">{message}</p> }
      <footer class="row">
        <button class="ghost" on.click={await replace_season(example_season())}>
          "Open the example"
        </button>
        <button class="end" on.click={desk.close()}>"Close"</button>
      </footer>
    </div>
  </dialog.Dialog>
}

fn take_back() {
  if books.stake is some(stake) { return desk.open(:take_back(stake)) }
  if books.remove_last_entry() { desk.finish("The last entry is taken back.") }
}

fn describe(action: Action) -> Text {
  match action {
    :deliver(farmer, _) => "a delivery from {farmer}"
    :cancel(_) => "a canceled delivery"
    :combine(_, _) => "lots being combined"
    :split(_, _) => "a split"
    :weigh(_, _) => "a weighing"
    :accept(_, reason) | :discard(_, reason) => "a reason from {reason.by}"
    :sell(_, buyer, _) => "a sale to {buyer}"
    :correct_sale(_, _, _) => "a corrected sale"
    :allow(_) => "a change of allowances"
    :rename(_, _) => "a corrected name"
    :merge(_, _, reason) => "a merge of two farmers by {reason.by}"
    :advance(farmer, _) => "an advance to {farmer}"
    :payday(payday) => "payday {payday.number}"
    :void(_, reason) => "a void by {reason.by}"
  }
}

// Asks first, unless what would be replaced is the example as it came.
fn replace_season(season: Season) {
  if books.has_own_work {
    is_sure = await dialog.confirm(
      "Replace “{books.season.journal.title}”?",
      detail: "Undo can bring it back only until this page is closed or reloaded.",
      accept: "Replace it",
      is_destructive: true,
    )

    if not is_sure { return }
  }

  books.open(season)
  desk.finish("Opened “{season.journal.title}”.")
}
