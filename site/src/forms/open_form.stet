// Draws whichever form is open.
import ../board/details { Details }
import ../desk { Task }
import ../rules/lots { Lot }
import ./advance { AdvanceForm }
import ./allowances { AllowancesForm }
import ./cancel { CancelForm }
import ./combine { CombineForm }
import ./deliver { DeliverForm }
import ./explain { ExplainForm }
import ./merge { MergeForm }
import ./new_season { NewSeasonForm }
import ./payday { PaydayForm }
import ./rename { RenameForm }
import ./season_files { SeasonFiles }
import ./sell { SellForm }
import ./split { SplitForm }
import ./take_back { TakeBackForm }
import ./void { VoidForm }
import ./weigh { WeighForm }

pub view OpenForm() {
  if desk.form is some(open) {
    match open {
      :deliver => <DeliverForm/>
      :advance => <AdvanceForm/>
      :payday(_) => <PaydayForm/>
      :new_season => <NewSeasonForm/>
      :season_files => <SeasonFiles/>
      :allowances(_) => <AllowancesForm/>
      :rename(farm, _) => <RenameForm key={farm} farm={farm}/>
      :merge(farm, into, names) => <MergeForm farm={farm} into={into} names={names}/>
      :void(at, payout) => <VoidForm key={at} at={at} payout={payout}/>
      :take_back(stake) => <TakeBackForm stake={stake}/>
      :about(lot, task) => <LotForm key={(lot.id, task)} lot={lot} task={task}/>
    }
  }
}

view LotForm(lot: Lot, task: Task) {
  match task {
    :weigh(work) => <WeighForm lot={lot} work={work}/>
    :inspect => <Details lot={lot}/>
    :sell => <SellForm lot={lot}/>
    :split => <SplitForm lot={lot}/>
    :combine => <CombineForm lot={lot}/>
    :cancel => if lot.origin is :delivered(delivery) { <CancelForm lot={lot} delivery={delivery}/> }
    :explain => if lot.status is :held(hold) { <ExplainForm lot={lot} hold={hold}/> }
  }
}
