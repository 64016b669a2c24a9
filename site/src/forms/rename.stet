// The form for correcting a farmer's name.
import unicode
import ../books
import ../desk
import ../rules/amounts { Words }
import ../rules/shares { FarmId }
import ./frame { FormDialog }

pub view RenameForm(farm: FarmId) {
  var name = books.season.name_of(farm)

  fn submit() {
    farmer = Words.of(unicode.trim(@name)) else return
    if farmer == books.season.name_of(farm) { return desk.finish_unchanged() }
    if books.record(:rename(farm, farmer)) { desk.finish("The name is saved.") }
  }

  <FormDialog
    title="Correct a name"
    intro="The farmer's deliveries and payments stay hers."
    accept="Save"
    problem={if unicode.trim(@name).is_empty() { "Give a name." } else { none }}
    on.submit={submit()}
  >
    <label>"Name" <input autofocus value={edit @name}/></label>
  </FormDialog>
}
