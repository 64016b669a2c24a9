// The made-up season that a first visit shows. It has something in every stage.
import time
import ./amounts { Moisture, Proceeds, Reading, ScaleWeight, Words }
import ./journal { Action }
import ./losses { Work }
import ./lots { Grade, LotId, Portion, Reason, Weighing }
import ./season { Season }

pub fn example_season() -> Season {
  var script = Script {
    season: Season("Cooperativa El Mirador, main harvest", is_example: true),
    day: time.Date.of(2026, 11, 2) else panic("that's a date"),
  }

  script.first_weeks()
  script.later_weeks()
  script.season
}

// Lots 1 and 4 go all the way, and their Supremo is sold together.
fn Script.first_weeks(edit self) {
  @deliver("Luz Marina Ortiz", 412.0, 46.0)
  @deliver("Hernán Muñoz", 380.5, 53.0)
  @deliver("Amparo Quintero", 265.0, 44.5)
  @combine([2, 3], into: 1)
  @wait(4)
  @deliver("Nubia Cuéllar", 340.0, 48.0)
  @deliver("Jairo Perdomo", 298.5, 51.5)
  @deliver("Luz Marina Ortiz", 186.0, 45.0)
  @combine([5, 6], into: 4)
  @wait(8)
  @weigh(1, :drying, 611.0, 11.0)
  @wait(4)
  @weigh(4, :drying, 459.5, 11.5)
  @record(:accept(@lot(4), Reason { by: "Marta", text: "Wind tipped over bed 3 in the night." }))
  @wait(6)
  @weigh(1, :hulling, 498.0, 11.0)
  @weigh(4, :hulling, 375.5, 11.5)
  @wait(2)
  @grade(1, 11.0, [(:supremo, 262.0), (:excelso, 198.5), (:pasilla, 35.5)])
  @grade(4, 11.5, [(:supremo, 171.0), (:excelso, 176.0), (:pasilla, 27.0)])
  @combine([4], into: 1)
  @combine([10], into: 8)
  @wait(5)
  @sell(1, "Tostadores del Sur", 13_639_500)
  @wait(3)
  @sell(7, "Exportadora Andina", 5_260_250)
}

// Lot 11 has been hulled, lot 14 is held, and the latest deliveries are waiting to be combined.
fn Script.later_weeks(edit self) {
  @deliver("Amparo Quintero", 310.0, 47.0)
  @deliver("Edilma Rojas", 224.5, 49.5)
  @deliver("Hernán Muñoz", 275.0, 52.0)
  @combine([12, 13], into: 11)
  @wait(3)
  @deliver("Óscar Tovar", 356.0, 50.0)
  @deliver("Nubia Cuéllar", 242.0, 46.5)
  @combine([15], into: 14)
  @wait(4)
  @deliver("Luz Marina Ortiz", 228.0, 45.5)
  @deliver("Edilma Rojas", 195.0, 48.0)
  @combine([17], into: 16)
  @wait(5)
  @weigh(11, :drying, 456.0, 10.8)
  @weigh(14, :drying, 346.0, 11.6)
  @wait(4)
  @weigh(16, :drying, 252.5, 11.2)
  @weigh(11, :hulling, 372.0, 10.8)
  @weigh(14, :hulling, 266.0, 11.6)
  @wait(2)
  @deliver("Jairo Perdomo", 240.0, 50.0)
  @deliver("Amparo Quintero", 200.0, 40.0)
  @deliver("Óscar Tovar", 132.5, 47.5)
}

// Records actions by the lots' tags, as a person would.
type Script { season: Season, day: time.Date }

fn Script.record(edit self, action: Action) {
  @season.record(@day, action) catch refusal { panic("the example was refused: {refusal.message}") }
}

fn Script.lot(self, tag: Int) -> LotId {
  @season.board.lots.find_last_where(lot => lot.tag == tag) else panic("no lot has this tag")
}

fn Script.wait(edit self, days: Int) { @day = @day.plus_days(days) else panic("that's a date") }

fn Script.deliver(edit self, farmer: Words, weight: ScaleWeight, moisture: Moisture) {
  @record(:deliver(farmer, Reading { weight, moisture }))
}

fn Script.combine(edit self, tags: [Int], into: Int) {
  @record(:combine(tags.map(tag => @lot(tag)), @lot(into)))
}

fn Script.weigh(edit self, tag: Int, work: Work, weight: ScaleWeight, moisture: Moisture) {
  @record(:weigh(@lot(tag), Weighing { work, reading: Reading { weight, moisture } }))
}

fn Script.grade(edit self, tag: Int, moisture: Moisture, weights: [(Grade, ScaleWeight)]) {
  grades = weights.map(((grade, weight)) => Portion { grade, weight })
  reading = Reading { weight: grades.sum(portion => portion.weight), moisture }
  @record(:weigh(@lot(tag), Weighing { work: :grading, reading, grades }))
}

fn Script.sell(edit self, tag: Int, buyer: Words, proceeds: Proceeds) {
  @record(:sell(@lot(tag), buyer, proceeds))
}
