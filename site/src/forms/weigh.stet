// The form for weighing a lot after some work, which shows its losses as the figures are typed.
import ../books
import ../desk
import ../parts/figures { kg, kilos, percent }
import ../parts/step_report { StepReport }
import ../rules/amounts { Moisture, Reading, ScaleWeight }
import ../rules/losses { Work }
import ../rules/lots { Grade, Lot, Portion, Weighing }
import ./frame { FormDialog, MoistureField, WeightField }

pub view WeighForm(lot: Lot, work: Work) {
  var weight: ScaleWeight? = none
  var grade_weights: List<ScaleWeight?> = List.filled(Grade.all.size, none)
  var problem: Text? = none

  // This begins blank. With the lot's last moisture, water that it has taken up would count as
  // coffee, and could stand in for some that's missing.
  var moisture: Moisture? = none

  live weighing = weighing_of(work, @weight, @grade_weights, @moisture)
  live step = @weighing.map(weighing => books.board.step_for(lot, weighing))
  live will_hold = @step?.needs_reason() else false

  fn submit() {
    read = copy @weighing else {
      @problem = "Give the weight of at least one grade, and no more than 1,000,000 kg in all."
      return
    }

    if not books.record(:weigh(lot.id, read)) { return }
    if books.board.lots[lot.id].is_held() {
      desk.finish("Lot {lot.tag} is held until someone records a reason.", kind: :warning)
    } else {
      desk.finish("Lot {lot.tag} weighed {kilos(read.reading.weight)}.")
    }
  }

  <FormDialog
    title="{work.label}: lot {lot.tag}"
    intro="It was {kg(lot.coffee.weight)} at {percent(figures.moisture(lot.coffee))} moisture. {request_for(work)}"
    accept={if @will_hold { "Hold for a reason" } else { "Record" }}
    problem={if @weighing is none { @problem } else { none }}
    on.submit={submit()}
  >
    <div class="fields">
      if work == :grading {
        for index, grade in Grade.all key grade {
          // allow(old-index): The grades never move.
          <WeightField
            label={grade.label}
            autofocus={index == 0}
            weight={edit @grade_weights[index]}
          />
        }
      } else {
        <WeightField label="Weight" autofocus required weight={edit @weight}/>
      }
      <MoistureField moisture={edit @moisture}/>
    </div>
    if @step is some(step) { <StepReport step={step}/> }
  </FormDialog>
}

table request_for(work: Work) -> Str {
  :drying  => "Enter its readings as it comes off the beds."
  :hulling => "Enter the green coffee's readings, without the husk."
  :grading => "Each grade becomes a lot. Leave a grade blank if there was none."
  :check   => "Enter its readings now. It stays in the same stage."
}

// Returns none until there's enough to record.
fn weighing_of(
  work: Work,
  weight: ScaleWeight?,
  grade_weights: [ScaleWeight?],
  moisture: Moisture?,
) -> Weighing? {
  if work != :grading {
    return Weighing { work, reading: Reading { weight: try weight, moisture: try moisture } }
  }

  grades = Grade.all.filter_map(grade => Portion { grade, weight: try grade_weights[Int(grade)] })
  total = try ScaleWeight.of(grades.sum(portion => portion.weight))
  Weighing { work, reading: Reading { weight: total, moisture: try moisture }, grades }
}
