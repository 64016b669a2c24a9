// The changes to what was settled before. The board shows only how things stand now, so each
// keeps its own figures from before and after.
import time
import ./losses { Allowances }
import ./lots { LotId, Reason, Sale }
import ./merging { Rounded, Spellings }
import ./payouts { PayTakenBack, Payout }
import ./season { Season }
import ./shares { FarmId }

// `moved` has the dropped spelling's payouts, as they became the other's.
pub data Merge { into: FarmId, names: Spellings, moved: List<Payout>, rounded: List<Rounded> }

pub type Changed =
  | canceled(lot: LotId)
  | corrected(lot: LotId, was: Sale, now: Sale)
  | allowances(was: Allowances, now: Allowances)
  | voided(Payout)
  | merged(Merge)
  // Only the first `farms` ids still mean the farmers that they did then.
  | taken_back(PayTakenBack, farms: Size)

// Only one from before reasons were asked for has none.
pub data Change { day: time.Date, what: Changed, reason: Reason? }

// Whether it's about this farm's name or money, or a lot that had some of its coffee. The ids in a
// change are as they were then, so they may have been merged since.
pub fn Change.concerns(self, season: Season, farm: FarmId) -> Bool {
  match @what {
    :voided(payout) => season.farm_now(payout.farm) == farm
    :merged(merge) => season.farm_now(merge.into) == farm
      or merge.rounded.any(line => season.farm_now(line.farm) == farm)
    :canceled(id) | :corrected(id, _, _) => season.board.lots[id].coffee.dry.of(farm) > 0
    :allowances(_, _) | :taken_back(_, _) => false
  }
}
