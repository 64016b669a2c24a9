// The warning on every screen that a saved season couldn't be read.
import icons { Icon }
import widgets/dialog
import ../books
import ../unread
import ./download { download }

fn ask_to_discard(take text: Text) {
  is_sure = await dialog.confirm(
    "Discard the season that couldn't be read?",
    detail: "Its text may be the only copy of a harvest, and Undo can't bring it back. The season that's open stays as it is.",
    accept: "Discard it for good",
    is_destructive: true,
  )

  if is_sure { unread.discard(text) }
}

pub view UnreadNotice() {
  if not unread.texts.is_empty() {
    <div class="unread">
      for at, text in unread.texts key text {
        <div class="alert danger" role="alert">
          <p>
            <strong>
              "A saved season couldn't be read"
              if unread.texts.size > 1 { " ({at + 1} of {unread.texts.size})" }
              ". "
            </strong>
            if books.season.journal.is_example {
              "What's shown here, or in a backup, is the made-up example. "
            } else {
              "What's shown here, or in a backup, doesn't come from it. "
            }
            "The saved text is kept until you discard it."
          </p>
          <div class="row">
            <button class="small" on.click={download("unreadable", "json", text)}>
              <Icon name={icons.download}/>"Download its text"
            </button>
            <button class="small" on.click={await ask_to_discard(text)}>"Discard it…"</button>
          </div>
        </div>
      }
    </div>
  }
}
