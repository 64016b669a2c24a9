// A board on which a cooperative follows each farm's coffee, from its delivery to its sale.
import icons { Icon }
import router
import site
import widgets/dialog
import widgets/shortcuts { Command }
import widgets/toasts
import widgets/tooltips
import ./board/overview { BoardScreen }
import ./books
import ./desk
import ./farmers/roster { FarmersScreen }
import ./farmers/statement { Statement }
import ./forms/open_form { OpenForm }
import ./losses/log { LossesScreen }
import ./parts/unread_notice { UnreadNotice }
import ./paying/history { PaydaysScreen }
import ./paying/sheet { PaydayScreen }
import ./rules/handouts { payday_in }
import ./unread

// The text of a season that couldn't be read is discarded only after a yes.
claim before unread.discard(_) { dialog.confirm returned true }

const config = site.Config { base: "./" }

// The screen is named in the query and not the path, so that any host can serve the page as it is.
table Section | label: Str | icon: icons.Drawing {
  board       | "Board"    | icons.kanban
  farmers     | "Farmers"  | icons.users
  paydays     | "Paydays"  | icons.banknote
  losses      | "Losses"   | icons.droplets
}

live section = Section.from_name(router.query("view") else "") else :board

// The address of a farm that has been merged leads to the one that it's part of.
live farm = if router.query("farm")?.to_int() is some(id) {
  books.season.part_of.get(id)
} else {
  none
}

live payday = router.query("payday")?.to_int()

type Shortcut = deliver | undo | redo

const commands: List<Command<Shortcut>> = [
  Command { id: :deliver, label: "New delivery", keys: "n" },
  Command { id: :undo, label: "Undo", keys: "mod+z" },
  Command { id: :redo, label: "Redo", keys: "mod+shift+z" },
]

fn run(shortcut: Shortcut) {
  if desk.form is not none { return }
  match shortcut {
    :deliver => desk.open(:deliver)
    :undo => books.undo_last()
    :redo => books.redo_last()
  }
}

view Page() {
  var listener = shortcuts.Listener()

  <div
    class="shell"
    on.keydown={if @listener.press(event, commands) is some(shortcut) { run(shortcut) }}
  >
    <header>
      <a class="brand" href="?view=board">
        <Icon name={icons.bean}/>"Coffee Lot Shares"
      </a>
      <nav>
        for section in Section.all key section {
          <a href="?view={section.name}" aria-current={if section == @section { "page" }}>
            <Icon name={section.icon}/>{section.label}
          </a>
        }
      </nav>
      <div class="row tools">
        <button
          class="ghost icon"
          aria-label="Undo"
          data-tip="Undo"
          disabled={not books.can_undo}
          on.click={run(:undo)}
        >
          <Icon name={icons.undo_2}/>
        </button>
        <button
          class="ghost icon"
          aria-label="Redo"
          data-tip="Redo"
          disabled={not books.can_redo}
          on.click={run(:redo)}
        >
          <Icon name={icons.redo_2}/>
        </button>
        <button class="ghost" aria-label="Season" on.click={desk.open(:season_files)}>
          <Icon name={icons.archive}/><span class="wide-only">"Season"</span>
        </button>
      </div>
    </header>
    <UnreadNotice/>
    match @section {
      :board => <BoardScreen/>
      :paydays => if @payday is some(number)
          and payday_in(books.season.payouts, number) is some(found) {
        <PaydayScreen key={number} number={number} payday={found}/>
      } else {
        <PaydaysScreen/>
      }
      :losses => <LossesScreen/>
      :farmers => if @farm is some(farm) {
        <Statement key={farm} farm={farm}/>
      } else {
        <FarmersScreen/>
      }
    }
    <OpenForm/>
    <dialog.ConfirmDialog/>
    <toasts.ToastList/>
    <tooltips.Tooltips/>
  </div>
}
