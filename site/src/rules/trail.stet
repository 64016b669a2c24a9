// The way that one farm's coffee took through the stages, for drawing. Combining and splitting
// within a stage are folded away, so each flow goes from one stage to the next.
import ./board { Board }
import ./lots { Lot, LotId }
import ./shares { FarmId }

// A delivery, or a lot as it left its stage or as it stands now. `dry` is the farm's part of it.
pub data Stop { lot: Lot, dry: F64 }

// So much of the dry weight in one stop came from another.
pub data Flow { from: LotId, to: LotId, dry: F64 }

pub data Trail { stops: List<Stop> = [], flows: List<Flow> = [] }

// The fraction of a farm's coffee in a lot that came from each stop of the stage before.
type Upstream = Map<LotId, F64>

pub fn trail_of(board: Board, farm: FarmId) -> Trail {
  moved_on = Set.of(board.lots.filter(lot => begins_stage(board, lot)).flat_map(lot => lot.sources))
  var trail = Trail {}, upstreams = Map<LotId, Upstream>()
  for lot in board.lots {
    dry = F64(lot.coffee.dry.of(farm))
    if dry == 0.0 or lot.status is :canceled { continue }

    upstreams[lot.id] = upstream_of(board, lot, farm, upstreams)
    if lot.origin is :delivered(_) {
      trail.stops.push(Stop { lot, dry })
    } else if lot.stage != :receiving and (lot.is_on_board() or moved_on.has(lot.id)) {
      trail.stops.push(Stop { lot, dry })
      for from, fraction in upstreams[lot.id] {
        trail.flows.push(Flow { from, to: lot.id, dry: dry * fraction })
      }
    }
  }

  trail
}

fn begins_stage(board: Board, lot: Lot) -> Bool {
  lot.sources.any(source => board.lots[source].stage != lot.stage)
}

fn upstream_of(board: Board, lot: Lot, farm: FarmId, known: Map<LotId, Upstream>) -> Upstream {
  if lot.origin is :delivered(_) { return Map.of([lot.id], id => (id, 1.0)) }

  // Receiving's stops are the deliveries, which a dried lot reaches through its source.
  if begins_stage(board, lot) and lot.stage != :drying {
    return Map.of(lot.sources, id => (id, 1.0))
  }

  var upstream = Upstream()
  whole = lot.sources.sum(source => board.lots[source].coffee.dry.of(farm))
  for source in lot.sources {
    part = F64(board.lots[source].coffee.dry.of(farm)) / F64(whole)
    if known.get(source) is some(earlier) {
      for from, fraction in earlier { upstream.get_or_insert(from, 0.0) += part * fraction }
    }
  }

  upstream
}
