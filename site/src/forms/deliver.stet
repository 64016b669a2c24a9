// The form for weighing in a farmer's coffee.
import ../books
import ../desk
import ../parts/figures { kg, kilos }
import ../rules/amounts { Moisture, Reading, ScaleWeight, milligrams }
import ../rules/names { read_name }
import ./frame { DateField, FarmerField, FormDialog, MoistureField, WeightField, has_come }

pub view DeliverForm() {
  var name = ""
  var weight: ScaleWeight? = none
  var moisture: Moisture? = none
  var day = some(books.today())
  var problem: Text? = none

  live reading = reading_of(@weight, @moisture)

  fn submit() {
    farmer = read_name(@name) else {
      @problem = "Say whose coffee this is."
      return
    }

    read = copy (@reading else return)
    if not has_come(@day, edit @problem) { return }
    if not books.record(:deliver(farmer, read), day: @day) { return }
    desk.finish("Lot {books.board.newest().tag}: {kilos(read.weight)} from {farmer}.")
  }

  <FormDialog
    title="New delivery"
    intro="A farmer's share is set by her coffee's dry weight, so water earns nothing."
    accept="Add to the board"
    problem={@problem}
    on.submit={submit()}
  >
    <FarmerField name={edit @name}/>
    <div class="fields">
      <WeightField label="Weight" required weight={edit @weight}/>
      <MoistureField moisture={edit @moisture}/>
      <DateField day={edit @day}/>
    </div>
    if @reading is some(reading) {
      <p class="preview" role="status">
        "That's "
        <strong>"{kg(reading.dry())} of dry coffee"</strong>
        " and {kg(milligrams(reading.weight) - reading.dry())} of water."
      </p>
    }
  </FormDialog>
}

fn reading_of(weight: ScaleWeight?, moisture: Moisture?) -> Reading? {
  Reading { weight: try weight, moisture: try moisture }
}
