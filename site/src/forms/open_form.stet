// Draws whichever form is open.
import ../desk
import ./deliver { DeliverForm }
import ./new_season { NewSeasonForm }

pub view OpenForm() {
  if desk.form is some(open) {
    match open {
      :deliver => <DeliverForm/>
      :new_season => <NewSeasonForm/>
    }
  }
}
