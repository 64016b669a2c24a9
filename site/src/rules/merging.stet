// What merging two spellings of one farmer does to their names and to everyone's earnings.
import ./amounts { Words }
import ./balances { earnings_on }
import ./board { Board }
import ./shares { FarmId, Shares }

// The two names, as they were when they were merged.
pub data Spellings { dropped: Words, kept: Words }

// Earnings that change because the merged farm's share of each lot is now rounded once. For that
// farm, `was` is what its two spellings had together.
pub data Rounded { farm: FarmId, was: Int, now: Int }

pub fn rounding(before: Shares, after: Shares, farm: FarmId, into: FarmId) -> List<Rounded> {
  after.amounts
    .map((other, now) => {
      was = before.of(other) + if other == into { before.of(farm) } else { 0 }
      Rounded { farm: other, was, now }
    })
    .filter(line => line.was != line.now)
}

// What a merge would round another way, for the form to show first.
pub fn rounding_if_merged(board: Board, farm: FarmId, into: FarmId) -> List<Rounded> {
  var merged = copy board
  merged.merge(farm, into)
  rounding(earnings_on(board), earnings_on(merged), farm, into)
}
