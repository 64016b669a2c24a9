// The form for handing a farmer money outside a payday.
import ../books
import ../desk
import ../parts/figures { pesos }
import ../rules/amounts { read_pesos }
import ../rules/names { read_name }
import ./frame { DateField, FarmerField, FormDialog, PesosField, has_come, not_pesos }

pub view AdvanceForm() {
  var name = ""
  var typed = ""
  var day = some(books.today())
  var problem: Text? = none

  fn submit() {
    farmer = read_name(@name) else {
      @problem = "Say who it's for."
      return
    }

    amount = read_pesos(@typed) else {
      @problem = not_pesos
      return
    }

    if not has_come(@day, edit @problem) { return }
    if not books.record(:advance(farmer, amount), day: @day) { return }
    desk.finish("An advance of {pesos(amount)} to {farmer} is recorded.")
  }

  <FormDialog
    title="New advance"
    intro="It comes out of her own earnings, and may be more than she has earned so far."
    accept="Record the advance"
    problem={@problem}
    on.submit={submit()}
  >
    <FarmerField name={edit @name}/>
    <div class="fields">
      <PesosField label="Amount" typed={edit @typed}/>
      <DateField day={edit @day}/>
    </div>
  </FormDialog>
}
