// The form for correcting a farmer's name. If it's another's, that leads on to merging them.
import unicode
import ../books
import ../desk
import ../rules/amounts { Words }
import ../rules/merging { Spellings }
import ../rules/shares { FarmId }
import ./frame { FormDialog }

pub view RenameForm(farm: FarmId) {
  var name = books.season.name_of(farm)

  live named = books.season.farm_named(@name)

  fn submit() {
    farmer = Words.of(unicode.trim(@name)) else return
    if farmer == books.season.name_of(farm) { return desk.finish_unchanged() }
    if @named is some(into) and into != farm {
      farmers = books.season.farmers
      names = Spellings { dropped: farmers[Int(farm)], kept: farmers[Int(into)] }
      return desk.open(:merge(farm, into, names))
    }

    if books.record(:rename(farm, farmer)) { desk.finish("The name is saved.") }
  }

  <FormDialog
    title="Correct a name"
    intro="The farmer's deliveries and payments stay hers."
    accept="Save"
    problem={if unicode.trim(@name).is_empty() { "Give a name." } else { none }}
    on.submit={submit()}
  >
    <label>"Name" <input autofocus value={edit @name}/></label>
    if @named is some(into) and into != farm {
      <p class="preview" role="status">
        "{books.season.name_of(into)} is another farmer. Save to compare the two, and merge them if they're the same person."
      </p>
    }
  </FormDialog>
}
