// Every weighing that has been recorded, including those that changed nothing.
import time
import ./losses { Step }
import ./lots { Reason }
import ./season { Season }

pub type Outcome = allowed | held | accepted(Reason) | discarded(Reason) | taken_back(Reason)

pub data Record { day: time.Date, tag: Int, step: Step, outcome: Outcome }

// Whether the step's losses are in the season's totals.
pub fn Record.counts(self) -> Bool { @outcome is :allowed | :accepted(_) }

// Those that are held come first, and then the rest from the newest.
pub fn weighings_in(season: Season) -> List<Record> {
  board = season.board
  var records = board.discards.map(discard => Record {
    day: discard.hold.day,
    tag: board.lots[discard.lot].tag,
    step: discard.hold.step,
    outcome: :discarded(discard.reason),
  })

  for gone in season.journal.taken_back {
    outcome = Outcome.taken_back(gone.reason)
    records.push(Record { day: gone.day, tag: gone.tag, step: gone.step, outcome })
  }

  for lot in board.lots {
    if lot.origin is :weighed(step, reason) {
      outcome: Outcome = if reason is some(given) { :accepted(given) } else { :allowed }
      records.push(Record { day: lot.day, tag: lot.tag, step, outcome })
    }

    if lot.status is :held(hold) {
      records.push(Record { day: hold.day, tag: lot.tag, step: hold.step, outcome: :held })
    }
  }

  records.sorted_by(record => (record.outcome is :held, record.day)).reversed()
}
