// Working out every lot's shares again, once one farm's deliveries have become another's. Adding
// the two farms' parts wouldn't do: each was rounded, so their sum can be more than a peso out.
import ./coffee { Coffee }
import ./losses { Step }
import ./lots { Delivery, Hold, Lot, Origin, Sale, Status }
import ./shares { FarmId, Shares }

pub fn merged(lots: [Lot], farm: FarmId, into: FarmId) -> List<Lot> {
  var done = List<Lot>()
  for lot in lots { done.push(reshared(done, lot, farm, into)) }
  done
}

// `done` has the lots before this one, with their new shares.
fn reshared(done: [Lot], lot: Lot, farm: FarmId, into: FarmId) -> Lot {
  total = lot.coffee.dry.total
  if lot.origin is :delivered(delivery) {
    owner = if delivery.farm == farm { into } else { delivery.farm }
    origin = Origin.delivered(Delivery { ..delivery, farm: owner })
    return with_shares(lot, Shares.all_to(owner, total), origin)
  }

  source = done[lot.sources[0]].coffee
  match lot.origin {
    :delivered(_) => panic("a delivery was dealt with above")
    :combined => with_shares(lot, source.dry.plus(done[lot.sources[1]].coffee.dry), lot.origin)
    :split(false) => with_shares(lot, source.dry.divide(total), lot.origin)
    :split(true) => with_shares(lot, source.dry.minus(done[lot.id - 1].coffee.dry), lot.origin)
    :weighed(step, reason) =>
      with_shares(lot, source.dry.divide(total), :weighed(Step { ..step, before: source }, reason))
    :sold(sale) => {
      payments = source.dry.divide(sale.proceeds)
      with_shares(lot, source.dry, :sold(Sale { ..sale, payments }))
    }
  }
}

// A hold has a copy of its lot's coffee, which has to stay the same as the lot's.
fn with_shares(lot: Lot, dry: Shares, origin: Origin) -> Lot {
  coffee = Coffee { ..lot.coffee, dry }
  status: Status = match lot.status {
    :held(hold) => :held(Hold { ..hold, step: Step { ..hold.step, before: coffee } })
    else => lot.status
  }

  Lot { ..lot, coffee, origin, status }
}
