// The changes to what was settled before. The board shows only how things stand now, so each
// keeps its own figures from before and after.
import time
import ./board { Board }
import ./losses { Allowances }
import ./lots { LotId, Reason, Sale }
import ./payouts { PayTakenBack, Payout }
import ./shares { FarmId }

pub type Changed =
  | canceled(lot: LotId)
  | corrected(lot: LotId, was: Sale, now: Sale)
  | allowances(was: Allowances, now: Allowances)
  | voided(Payout)
  // Only the first `farms` ids still mean the farmers that they did then.
  | taken_back(PayTakenBack, farms: Size)

// Only one from before reasons were asked for has none.
pub data Change { day: time.Date, what: Changed, reason: Reason? }

// Whether it's about this farm's money, or a lot that had some of its coffee.
pub fn Change.concerns(self, board: Board, farm: FarmId) -> Bool {
  if @what is :voided(payout) { return payout.farm == farm }
  @what is :canceled(id) | :corrected(id, _, _) and board.lots[id].coffee.dry.of(farm) > 0
}
