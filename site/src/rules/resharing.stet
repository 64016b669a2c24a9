// Working out every lot's shares again, once one farm's deliveries have become another's. Adding
// the two farms' parts wouldn't do: each was rounded, so their sum can be more than a peso out.
import ./board { Board }
import ./coffee { Coffee }
import ./effects { is_about, is_merged }
import ./fairness
import ./lineage { follows_from_sources, net_flow }
import ./losses { Step }
import ./lots {
  Delivery, Hold, Lot, Origin, Sale, Status, is_credited_dry, is_explained, is_paid_out,
  unaccounted,
}
import ./shares { FarmId, Shares }

pub fn merged(board: Board, farm: FarmId, into: FarmId) -> List<Lot> {
  claim result.size == board.lots.size and are_reshared(board.lots, result, farm, into)

  var done = List<Lot>()
  for id in 0..board.lots.size {
    invariant done.size == id and are_reshared(board.lots, done, farm, into)

    done.push(reshared(board, done, farm, into))
  }

  done
}

spec fn are_reshared(lots: [Lot], done: [Lot], farm: FarmId, into: FarmId) -> Bool {
  done.size <= lots.size
    and every id, lot in done { is_merged(lots[id], lot, farm, into) and is_sound(done, lot) }
}

// What `Board` claims of each lot's shares.
spec fn is_sound(lots: [Lot], lot: Lot) -> Bool {
  follows_from_sources(lots, lot)
    and is_credited_dry(lot)
    and is_explained(lot)
    and is_paid_out(lot)
    and if lot.status is :held(hold) { is_about(hold, lot) }
}

// The next lot after those that are `done`, which have their new shares.
fn reshared(board: Board, done: [Lot], farm: FarmId, into: FarmId) -> Lot {
  proved require done.size < board.lots.size and are_reshared(board.lots, done, farm, into)
  claim is_merged(board.lots[done.size], result, farm, into) and is_sound(done, result)

  lot = board.lots[done.size]
  total = lot.coffee.dry.total
  if lot.origin is :delivered(delivery) {
    owner = if delivery.farm == farm { into } else { delivery.farm }
    origin = Origin.delivered(Delivery { ..delivery, farm: owner })
    return with_shares(lot, Shares.all_to(owner, total), origin)
  }

  source = done[lot.sources[0]].coffee
  match lot.origin {
    :delivered(_) => panic("a delivery was dealt with above")
    :combined => with_shares(lot, source.dry.plus(done[lot.sources[1]].coffee.dry), lot.origin)
    :split(false) => with_shares(lot, source.dry.divide(total), lot.origin)
    :split(true) => {
      part = done[lot.id - 1].coffee.dry
      proof fairness.part_fits(source.dry, part)
      with_shares(lot, source.dry.minus(part), lot.origin)
    }
    :weighed(step, reason) =>
      with_shares(lot, source.dry.divide(total), :weighed(Step { ..step, before: source }, reason))
    :sold(sale) => {
      payments = source.dry.divide(sale.proceeds)
      with_shares(lot, source.dry, :sold(Sale { ..sale, payments }))
    }
  }
}

// A hold has a copy of its lot's coffee, which has to stay the same as the lot's.
fn with_shares(lot: Lot, dry: Shares, origin: Origin) -> Lot {
  coffee = Coffee { ..lot.coffee, dry }
  status: Status = match lot.status {
    :held(hold) => :held(Hold { ..hold, step: Step { ..hold.step, before: coffee } })
    else => lot.status
  }

  Lot { ..lot, coffee, origin, status }
}

// A merge leaves the way that coffee passes from lot to lot as it was.
pub proof fn same_flows(
  was: [Lot],
  now: [Lot],
  farm: FarmId,
  into: FarmId,
  amounts: [Int],
  count: Int,
) {
  require 0 <= count <= was.size, now.size == was.size
  require every id, lot in was { is_merged(lot, now[id], farm, into) }
  claim now[..count].sum(lot => net_flow(lot, amounts))
    == was[..count].sum(lot => net_flow(lot, amounts))
  decreases count

  if count > 0 { same_flows(was, now, farm, into, amounts, count - 1) }
}

// So whatever the shares are, if they follow from the deliveries, no farm's coffee goes missing.
pub proof fn all_accounted_for(lots: [Lot], farm: FarmId) {
  require every id, lot in lots { lot.id == id and is_sound(lots, lot) }
  require every amounts: List<Int> { lots.sum(lot => net_flow(lot, amounts)) == 0 }
  claim lots.sum(lot => unaccounted(lot, farm)) == 0

  // With her own dry weights as the amounts, a lot's net flow is what it leaves unaccounted for.
  spec hers = lots.map(lot => lot.coffee.dry.of(farm))
  prove every id, lot in lots { hers.get(id) == lot.coffee.dry.of(farm) }
  prove every lot in lots { unaccounted(lot, farm) == net_flow(lot, hers) }
  prove lots.sum(lot => net_flow(lot, hers)) == 0
  sum_same(lots, lot => unaccounted(lot, farm), lot => net_flow(lot, hers))
}
