// The dialog that every form is drawn in, and the fields that several share.
import browser
import text_search
import time
import widgets/combobox { Combobox }
import widgets/dialog
import ../books
import ../desk
import ../rules/amounts { Kilos, Moisture, ScaleWeight }
import ../rules/names { as_seen }

// A click outside doesn't close it, since that would lose what has been typed.
pub view FormDialog(
  title: Str,
  intro: Str,
  accept: Str,
  decline: Str = "Cancel",
  problem: Str? = none,
  on.submit,
  children: view(),
) {
  <dialog.AlertDialog class="form-dialog" aria-label={title} on.close={desk.close()}>
    <form on.submit={on.submit()}>
      <hgroup><h2>{title}</h2><p>{intro}</p></hgroup>
      children()
      if problem is some(message) { <p class="alert danger" role="alert">{message}</p> }
      <footer>
        <button type="button" on.click={desk.close()}>{decline}</button>
        <button class="primary">{accept}</button>
      </footer>
    </form>
  </dialog.AlertDialog>
}

pub view FarmerField(edit name: Text) {
  live seen = as_seen(@name)
  live suggestions = books.known_names.filter(farmer => text_search.contains(farmer, @seen))

  <label>
    "Farmer"
    <Combobox
      aria-label="Farmer"
      autofocus
      text={@name}
      options={@suggestions}
      on.input={@name = value}
      on.pick={@name = value}
    >
      view row(farmer) { {farmer} }
    </Combobox>
    if not @seen.is_blank() and books.season.farm_named(@name) is none {
      <small>"This will add a new farmer."</small>
    }
  </label>
}

pub view DateField(edit day: time.Date?) {
  <label>"Date" <input type="date" required value={edit @day}/></label>
}

// If the day is after today, this says so in `problem` and returns false.
pub fn has_come(day: time.Date?, edit problem: Text?) -> Bool {
  if day is some(chosen) and chosen > books.today() {
    problem = "That day hasn't come yet."
    return false
  }

  true
}

pub view WeightField(label: Str, edit weight: ScaleWeight?, ...input) {
  <ReadingField
    label={label}
    unit="kg"
    wanted="a weight from 0.1 to 1,000,000 kg"
    value={edit @weight}
    ...
  />
}

pub view MoistureField(edit moisture: Moisture?) {
  <ReadingField
    label="Moisture"
    unit="%"
    wanted="a moisture from 0 to 80%"
    required
    value={edit @moisture}
  />
}

view ReadingField(label: Str, unit: Str, wanted: Str, ...input) {
  var advice: Text? = none

  <label>
    {label}
    <span class="input">
      <input
        aria-label={label}
        inputmode="decimal"
        autocomplete="off"
        on.input={@advice = none}
        on.invalid={advise(browser.event_of(event.handle), wanted, edit @advice)}
        ...
      />
      <span>{unit}</span>
    </span>
    if @advice is some(words) { <small class="field-error">{words}</small> }
  </label>
}

// Stet's words for a number that it can't read. Its other messages already say what to write.
const unexplained = "This isn't valid."

// When a field stops its form, this says how to write it, in the browser's bubble too.
fn advise(event: browser.Event?, wanted: Str, edit advice: Text?) {
  field = event?.target?.as<HTMLInputElement>() else return
  if field.validation_message != unexplained { return }
  typed = field.value
  words = if typed.has(',') and Kilos.read(typed.trim().replace(",", ".")) is some(meant) {
    "Write it as {meant}, with a point."
  } else {
    "Write {wanted}, with at most one decimal, as in 12.5."
  }

  field.set_custom_validity(words)
  advice = words
}

// It's tied to text, since a field for a number would read its marks by the browser's language.
pub view PesosField(label: Str, edit typed: Text) {
  <label>
    {label}
    <span class="input">
      <input aria-label={label} inputmode="numeric" autocomplete="off" value={edit @typed}/>
      <span>"pesos"</span>
    </span>
  </label>
}

pub const not_pesos = "Write whole pesos, from 1 to a trillion, as 1500000, 1.500.000 or 1,500,000."
