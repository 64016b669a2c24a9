// A board on which a cooperative follows each farm's coffee, from its delivery to its sale.
import icons { Icon }
import site
import widgets/shortcuts { Command }
import widgets/toasts
import widgets/tooltips
import ./board/screen { BoardScreen }
import ./books
import ./desk
import ./forms/open_form { OpenForm }

const config = site.Config { base: "./" }

type Shortcut = deliver | undo | redo

const commands: List<Command<Shortcut>> = [
  Command { id: :deliver, label: "New delivery", keys: "n" },
  Command { id: :undo, label: "Undo", keys: "mod+z" },
  Command { id: :redo, label: "Redo", keys: "mod+shift+z" },
]

fn run(shortcut: Shortcut) {
  match shortcut {
    :deliver => desk.open(:deliver)
    :undo => books.undo_last()
    :redo => books.redo_last()
  }
}

view Page() {
  var listener = shortcuts.Listener()

  <div
    class="shell"
    on.keydown={if @listener.press(event, commands) is some(shortcut) { run(shortcut) }}
  >
    <header>
      <a class="brand" href="?">
        <Icon name={icons.bean}/><span class="wide-only">"Coffee Lot Shares"</span>
      </a>
      <div class="row tools">
        <button
          class="ghost icon"
          aria-label="Undo"
          data-tip="Undo"
          disabled={not books.can_undo}
          on.click={run(:undo)}
        >
          <Icon name={icons.undo_2}/>
        </button>
        <button
          class="ghost icon"
          aria-label="Redo"
          data-tip="Redo"
          disabled={not books.can_redo}
          on.click={run(:redo)}
        >
          <Icon name={icons.redo_2}/>
        </button>
      </div>
    </header>
    <BoardScreen/>
    <OpenForm/>
    <toasts.ToastList/>
    <tooltips.Tooltips/>
  </div>
}
