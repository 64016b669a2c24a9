// The form for taking part of a lot to make another.
import ../books
import ../desk
import ../parts/figures { kg, kilos }
import ../rules/amounts { ScaleWeight, milligrams }
import ../rules/lots { Lot }
import ./frame { FormDialog, WeightField }

pub view SplitForm(lot: Lot) {
  var weight: ScaleWeight? = none

  live left = @weight.map(taken => lot.coffee.weight - milligrams(taken))
  live is_too_much = @left is some(rest) and rest <= 0

  fn submit() {
    taken = copy @weight else return
    if @is_too_much or not books.record(:split(lot.id, taken)) { return }
    desk.finish("Split {kilos(taken)} off lot {lot.tag}.")
  }

  <FormDialog
    title="Split lot {lot.tag}"
    intro="It weighs {kg(lot.coffee.weight)}. Every farm has the same share of both parts."
    accept="Split"
    problem={if @is_too_much { "Take less than {kg(lot.coffee.weight)}." } else { none }}
    on.submit={submit()}
  >
    <WeightField label="Weight of the new lot" autofocus required weight={edit @weight}/>
    if @left is some(rest) and not @is_too_much {
      <p class="preview" role="status">"Lot {lot.tag} keeps "<strong>{kg(rest)}</strong>"."</p>
    }
  </FormDialog>
}
