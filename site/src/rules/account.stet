// What became of one farm's coffee.
import ./amounts { Milligrams }
import ./board { Board }
import ./lots { Lot, unaccounted }
import ./shares { FarmId }

// `weight` is what the scale showed at delivery. The other weights are all dry.
pub data Account {
  weight: Milligrams = 0,
  dry: Milligrams = 0,
  sold: Milligrams = 0,
  in_process: Milligrams = 0,
  husk: Milligrams = 0,
  unexplained: Milligrams = 0,
}

pub fn account_of(board: Board, farm: FarmId) -> Account {
  claim result.dry == board.lots.sum(lot => lot.delivered_by(farm))
  claim result.dry == result.sold + result.in_process + result.husk + result.unexplained
  claim result.sold
    == board.lots.sum(lot => if lot.origin is :sold(_) { lot.holds_for(farm) } else { 0 })
  claim result.sold + result.in_process == board.lots.sum(lot => lot.holds_for(farm))

  var account = Account {}
  for at, lot in board.lots {
    invariant account.dry - account.sold - account.in_process - account.husk - account.unexplained
      == board.lots[..at].sum(done => unaccounted(done, farm))
    invariant account.dry == board.lots[..at].sum(done => done.delivered_by(farm))

    account.add(lot, farm)
  }

  account
}

fn Account.add(edit self, lot: Lot, farm: FarmId) {
  if lot.delivered_by(farm) > 0 { @weight += lot.coffee.weight }
  @dry += lot.delivered_by(farm)
  if lot.stage == :sold { @sold += lot.holds_for(farm) } else { @in_process += lot.holds_for(farm) }

  husk = husk_of(lot, farm)
  @husk += husk
  @unexplained += lot.lost_by(farm) - husk
}

// The husk is the same part of each farm's loss in a step as it is of the whole lot's.
fn husk_of(lot: Lot, farm: FarmId) -> Milligrams {
  :weighed(step, _) = lot.origin else return 0
  if step.dry_husk() == 0 { return 0 }
  Int(i128(lot.lost_by(farm)) * step.dry_husk() / step.dry_lost())
}
