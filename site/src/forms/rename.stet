// The form for correcting a farmer's name. If it's another's, that leads on to merging them.
import ../books
import ../desk
import ../rules/merging { Spellings }
import ../rules/names { read_name }
import ../rules/shares { FarmId }
import ./frame { FormDialog }

pub view RenameForm(farm: FarmId) {
  var name = books.season.name_of(farm)

  live typed = read_name(@name)
  live namesake = if @typed is some(farmer) {
    books.season.farm_named(farmer, other_than: farm)
  } else {
    none
  }

  fn submit() {
    farmer = copy @typed else return
    if @namesake is some(into) {
      farmers = books.season.farmers
      names = Spellings { dropped: farmers[Int(farm)], kept: farmers[Int(into)] }
      return desk.open(:merge(farm, into, names))
    }

    was = books.season.name_of(farm)
    if @name == was or farmer == was { return desk.finish_unchanged() }
    if books.record(:rename(farm, farmer)) { desk.finish("The name is saved.") }
  }

  <FormDialog
    title="Correct a name"
    intro="The farmer's deliveries and payments stay hers."
    accept="Save"
    problem={if @typed is none { "Give a name." } else { none }}
    on.submit={submit()}
  >
    <label>"Name" <input autofocus value={edit @name}/></label>
    if @namesake is some(into) {
      <p class="preview" role="status">
        "{books.season.name_of(into)} is another farmer. Save to compare the two, and merge them if they're the same person."
      </p>
    }
  </FormDialog>
}
