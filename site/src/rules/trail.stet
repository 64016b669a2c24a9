// The way that one farm's coffee took through the stages, for drawing. Combining and splitting
// within a stage are folded away, so each flow goes from one stage to the next.
import ./amounts { Milligrams }
import ./board { Board }
import ./lots { Lot, LotId, Stage }
import ./shares { FarmId }

// A lot as it stands now or as it left its stage, where `dry` is the farm's part of it. What left
// Receiving is shown by delivery, and `dry` is then as much of that as has left.
pub data Stop { lot: Lot, dry: Milligrams }

pub fn Stop.is_waiting(self) -> Bool { @lot.is_on_board() and @lot.stage != :sold }

// So much of the dry weight in one stop came from another.
pub data Flow { from: LotId, to: LotId, dry: F64 }

pub data Trail { stops: List<Stop> = [], flows: List<Flow> = [] }

// The fraction of a farm's coffee in a lot that came from each stop of the stage before.
type Upstream = Map<LotId, F64>

pub fn trail_of(board: Board, farm: FarmId) -> Trail {
  claim every stage: Stage {
    result.stops.sum(stop => if stop.is_waiting() and stop.lot.stage == stage {
      stop.dry
    } else {
      0
    })
      == board.lots.sum(lot => if lot.stage == stage and stage != :sold {
        lot.holds_for(farm)
      } else {
        0
      })
  }

  moved_on = Set.of(board.lots.filter(lot => begins_stage(board, lot)).flat_map(lot => lot.sources))
  dried = fractions_dried(board, farm, moved_on)
  var trail = Trail {}, upstreams = Map<LotId, Upstream>()
  for lot in board.lots {
    dry = lot.coffee.dry.of(farm)
    if dry == 0 or lot.status is :canceled { continue }

    upstreams[lot.id] = upstream_of(board, lot, farm, upstreams)
    if lot.stage == :receiving {
      if lot.is_on_board() {
        trail.stops.push(Stop { lot, dry })
      } else if lot.origin is :delivered(_) and dried.get(lot.id) is some(fraction) {
        part = (F64(dry) * fraction).ceil().to_int() else panic("it's part of a delivery")
        trail.stops.push(Stop { lot, dry: part })
      }
    } else if lot.is_on_board() or moved_on.has(lot.id) {
      trail.stops.push(Stop { lot, dry })
      for from, fraction in upstreams[lot.id] {
        trail.flows.push(Flow { from, to: lot.id, dry: F64(dry) * fraction })
      }
    }
  }

  trail
}

fn begins_stage(board: Board, lot: Lot) -> Bool {
  lot.sources.any(source => board.lots[source].stage != lot.stage)
}

// How much of a farm's coffee in each lot of Receiving has gone on to Drying, if any has.
fn fractions_dried(board: Board, farm: FarmId, moved_on: Set<LotId>) -> Map<LotId, F64> {
  var fractions = Map<LotId, F64>()
  for lot in reverse board.lots {
    if lot.stage != :receiving or lot.coffee.dry.of(farm) == 0 { continue }
    if moved_on.has(lot.id) { fractions[lot.id] = 1.0 }
    fraction = fractions.get(lot.id) else continue
    for source in lot.sources {
      // Only a split takes less than all of its source.
      taken = if lot.origin is :split(_) {
        F64(lot.coffee.dry.of(farm)) / F64(board.lots[source].coffee.dry.of(farm))
      } else {
        1.0
      }

      fractions.get_or_insert(source, 0.0) += taken * fraction
    }
  }

  fractions
}

fn upstream_of(board: Board, lot: Lot, farm: FarmId, known: Map<LotId, Upstream>) -> Upstream {
  if lot.origin is :delivered(_) { return Map.of([lot.id], id => (id, 1.0)) }

  // A dried lot's flows come from the deliveries, which it reaches through its source.
  if begins_stage(board, lot) and lot.stage != :drying {
    return Map.of(lot.sources, id => (id, 1.0))
  }

  var upstream = Upstream()
  whole = lot.sources.sum(source => board.lots[source].coffee.dry.of(farm))
  for source in lot.sources {
    part = F64(board.lots[source].coffee.dry.of(farm)) / F64(whole)
    if known.get(source) is some(earlier) {
      for from, fraction in earlier { upstream.get_or_insert(from, 0.0) += part * fraction }
    }
  }

  upstream
}
