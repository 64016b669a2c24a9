// Where a trail's stops and flows go in its drawing. A height stands for a dry weight.
import ../rules/lots { LotId, Stage }
import ../rules/trail { Stop, Trail }

pub const width = 1000.0
pub const bar_width = 10.0

const column_width = 212.0
const top = 36.0
const gap = 14.0

// The farm's bars in Receiving are this tall in all, and a thin bar still gets room for its label.
const full_height = 230.0
const label_height = 32.0

pub data Bar { stop: Stop, x: F64, y: F64, height: F64 }
pub data Ribbon { from: LotId, to: LotId, x: F64, from_y: F64, to_y: F64, height: F64 }
pub data Layout { bars: List<Bar>, ribbons: List<Ribbon>, height: F64 }

pub fn column_x(stage: Stage) -> F64 { F64(Int(stage)) * column_width }

pub fn lay_out(trail: Trail) -> Layout {
  received = trail.stops.filter(stop => stop.lot.stage == :receiving).sum(stop => stop.dry)

  // A wrong reading can make a later lot heavier than all that's drawn in Receiving.
  scale = full_height / F64(max(received, trail.stops.map(stop => stop.dry).max() else 1))

  var bars = Map<LotId, Bar>(), height = top
  for stage in Stage.all {
    var y = top
    stops = trail.stops.filter(stop => stop.lot.stage == stage)
    for stop in stops.sorted_by(stop => source_level(trail, bars, stop)) {
      tall = F64(stop.dry) * scale
      room = max(tall, label_height)
      bars[stop.lot.id] = Bar { stop, x: column_x(stage), y: y + (room - tall) / 2.0, height: tall }

      y += room + gap
    }

    height = max(height, y)
  }

  Layout { ribbons: ribbons_between(bars, trail, scale), bars: bars.values(), height }
}

// How far down a stop's coffee comes from, on average. Stops are sorted by this, and then by grade,
// so that few ribbons cross.
fn source_level(trail: Trail, bars: Map<LotId, Bar>, stop: Stop) -> (Int, Int) {
  inflows = trail.flows.filter(flow => flow.to == stop.lot.id)
  level = inflows.sum(flow => bars[flow.from].y * flow.dry) / F64(stop.dry)
  (level.round().to_int() else 0, stop.lot.grade.map(grade => Int(grade)) else 0)
}

// Ribbons are stacked from the top of each bar, so what a step lost is the part left bare.
fn ribbons_between(bars: Map<LotId, Bar>, trail: Trail, scale: F64) -> List<Ribbon> {
  order = bars.keys()
  var sent = Map<LotId, F64>(), received = Map<LotId, F64>(), ribbons = List<Ribbon>()
  for flow in trail.flows.sorted_by(
    flow => (order.find(flow.from) else 0, order.find(flow.to) else 0)
  ) {
    height = flow.dry * scale
    ribbons.push(Ribbon {
      from: flow.from,
      to: flow.to,
      x: bars[flow.from].x + bar_width,
      from_y: bars[flow.from].y + (sent.get(flow.from) else 0.0),
      to_y: bars[flow.to].y + (received.get(flow.to) else 0.0),
      height,
    })

    sent.get_or_insert(flow.from, 0.0) += height
    received.get_or_insert(flow.to, 0.0) += height
  }

  ribbons
}

// The ribbon's outline, as an SVG path.
pub fn Ribbon.outline(self) -> Text {
  end = @x + column_width - bar_width
  (left, middle, right) = (@x.to_fixed(1), ((@x + end) / 2.0).to_fixed(1), end.to_fixed(1))
  (from_top, to_top) = (@from_y.to_fixed(1), @to_y.to_fixed(1))
  (from_foot, to_foot) = ((@from_y + @height).to_fixed(1), (@to_y + @height).to_fixed(1))
  "M{left} {from_top}C{middle} {from_top} {middle} {to_top} {right} {to_top}"
    + "V{to_foot}C{middle} {to_foot} {middle} {from_foot} {left} {from_foot}Z"
}
