// The form for removing a held weighing, as when it shows that an earlier entry was mistyped.
import ../books
import ../desk
import ../rules/lots { Lot }
import ./explain { ReasonFields, no_reason, reason_of }
import ./frame { FormDialog }

pub view TakeBackForm(lot: Lot) {
  var text = ""
  var by = ""
  var problem: Text? = none

  fn submit() {
    reason = reason_of(@by, @text) else {
      @problem = no_reason
      return
    }

    books.remove_last_entry(reason: reason)
    desk.finish("The reason is recorded, and the weighing of lot {lot.tag} is taken back.")
  }

  <FormDialog
    title="Take back the weighing of lot {lot.tag}"
    intro="It's held, so it stays in the log of losses with your reason. Earlier entries can then be taken back too."
    accept="Take it back"
    problem={@problem}
    on.submit={submit()}
  >
    <ReasonFields text={edit @text} by={edit @by}/>
  </FormDialog>
}
