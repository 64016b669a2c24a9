// The dialog that every form is drawn in, and the fields that several share.
import browser
import text_search
import widgets/combobox { Combobox }
import widgets/dialog
import ../books
import ../desk
import ../rules/amounts { Kilos, Moisture, ScaleWeight }
import ../rules/names { as_seen }

// A click outside doesn't close it, since that would lose what has been typed.
pub view FormDialog(
  title: Str,
  intro: Str,
  accept: Str,
  decline: Str = "Cancel",
  problem: Str? = none,
  on.submit,
  children: view(),
) {
  <dialog.AlertDialog class="form-dialog" aria-label={title} on.close={desk.close()}>
    <form on.submit={on.submit()}>
      <hgroup><h2>{title}</h2><p>{intro}</p></hgroup>
      children()
      if problem is some(message) { <p class="alert danger" role="alert">{message}</p> }
      <footer>
        <button type="button" on.click={desk.close()}>{decline}</button>
        <button class="primary">{accept}</button>
      </footer>
    </form>
  </dialog.AlertDialog>
}

pub view FarmerField(edit name: Text) {
  live seen = as_seen(@name)
  live suggestions = books.known_names.filter(farmer => text_search.contains(farmer, @seen))

  <label>
    "Farmer"
    <Combobox
      aria-label="Farmer"
      autofocus
      text={@name}
      options={@suggestions}
      on.input={@name = value}
      on.pick={@name = value}
    >
      view row(farmer) { {farmer} }
    </Combobox>
    if not @seen.is_blank() and books.season.farm_named(@name) is none {
      <small>"This will add a new farmer."</small>
    }
  </label>
}

pub const not_yet = "That day hasn't come yet."

pub view WeightField(label: Str, edit weight: ScaleWeight?, ...input) {
  var advice: Text? = none

  <label>
    {label}
    <span class="input">
      <input
        aria-label={label}
        inputmode="decimal"
        autocomplete="off"
        value={edit @weight}
        on.input={@advice = none}
        on.invalid={advise(browser.event_of(event.handle), weights, edit @advice)}
        ...
      />
      <span>"kg"</span>
    </span>
    if @advice is some(words) { <small class="field-error">{words}</small> }
  </label>
}

pub view MoistureField(edit moisture: Moisture?) {
  var advice: Text? = none

  <label>
    "Moisture"
    <span class="input">
      <input
        aria-label="Moisture"
        inputmode="decimal"
        autocomplete="off"
        required
        value={edit @moisture}
        on.input={@advice = none}
        on.invalid={advise(browser.event_of(event.handle), moistures, edit @advice)}
      />
      <span>"%"</span>
    </span>
    if @advice is some(words) { <small class="field-error">{words}</small> }
  </label>
}

const weights = "a weight from 0.1 to 1,000,000 kg"
const moistures = "a moisture from 0 to 80%"

// Stet's words for a number that it can't read. Its other messages already say what to write.
const unexplained = "This isn't valid."

// When a field stops its form, this says how to write it, in the browser's bubble too.
fn advise(event: browser.Event?, wanted: Str, edit advice: Text?) {
  field = event?.target?.as<HTMLInputElement>() else return
  if field.validation_message != unexplained { return }
  typed = field.value
  words = if typed.has(',') and Kilos.read(typed.trim().replace(",", ".")) is some(meant) {
    "Write it as {meant}, with a point."
  } else {
    "Write {wanted}, with at most one decimal, as in 12.5."
  }

  field.set_custom_validity(words)
  advice = words
}

// It's tied to text, since a field for a number would read its marks by the browser's language.
pub view PesosField(label: Str, edit typed: Text) {
  <label>
    {label}
    <span class="input">
      <input aria-label={label} inputmode="numeric" autocomplete="off" value={edit @typed}/>
      <span>"pesos"</span>
    </span>
  </label>
}

pub const not_pesos = "Write whole pesos, from 1 to a trillion, as 1500000, 1.500.000 or 1,500,000."
