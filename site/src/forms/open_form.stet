// Draws whichever form is open.
import ../desk { Task }
import ../rules/lots { Lot }
import ./allowances { AllowancesForm }
import ./deliver { DeliverForm }
import ./explain { ExplainForm }
import ./new_season { NewSeasonForm }
import ./weigh { WeighForm }

pub view OpenForm() {
  if desk.form is some(open) {
    match open {
      :deliver => <DeliverForm/>
      :new_season => <NewSeasonForm/>
      :allowances => <AllowancesForm/>
      :about(lot, task) => <LotForm key={(lot.id, task)} lot={lot} task={task}/>
    }
  }
}

view LotForm(lot: Lot, task: Task) {
  match task {
    :weigh(work) => <WeighForm lot={lot} work={work}/>
    :explain => if lot.status is :held(hold) { <ExplainForm lot={lot} hold={hold}/> }
  }
}
