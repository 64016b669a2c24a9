// The entries that tests build a season from. Their moisture is 12% unless they say otherwise.
import time
import ./amounts { Moisture, Proceeds, Reading, ScaleWeight, Words }
import ./journal { Action }
import ./losses { Work }
import ./lots { Portion, Weighing }
import ./season { Season }

pub const day = time.Date.of(2026, 11, 2) else panic("that's a date")

pub fn delivery(farmer: Words, weight: ScaleWeight, moisture: Moisture = 12.0) -> Action {
  :deliver(farmer, Reading { weight, moisture })
}

// A grading finds only Excelso.
pub fn weighing(work: Work, weight: ScaleWeight, moisture: Moisture = 12.0) -> Weighing {
  grades: List<Portion> = if work == :grading { [Portion { grade: :excelso, weight }] } else { [] }
  Weighing { work, reading: Reading { weight, moisture }, grades }
}

// Dries, hulls, grades and sells the newest lot. It's `green` once it has been hulled.
pub fn take_to_sale(
  edit season: Season,
  dried: ScaleWeight,
  green: ScaleWeight,
  proceeds: Proceeds,
  moisture: Moisture = 12.0,
) {
  for (work, weight) in [(Work.drying, dried), (Work.hulling, green), (Work.grading, green)] {
    season.record(day, :weigh(season.board.newest().id, weighing(work, weight, moisture: moisture)))
  }

  season.record(day, :sell(season.board.newest().id, "Roaster", proceeds))
}
