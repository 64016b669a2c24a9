import ../rules/example { example_season }
import ../rules/shares { FarmId }
import ../rules/trail { trail_of }

// Whether the spans follow each other down from the top of the bar, and stay inside it.
fn are_stacked(bar: Bar, spans: [(F64, F64)]) -> Bool {
  var y = bar.y
  for (start, height) in spans {
    if (start - y).abs() > 0.001 { return false }
    y += height
  }

  y < bar.y + bar.height + 0.001
}

test "ribbons meet their bars without overlapping, and no bars overlap" {
  layout = lay_out(trail_of(example_season().board, FarmId(each(0..7))))
  for index, bar in layout.bars {
    leaving = layout.ribbons.filter(ribbon => ribbon.from == bar.stop.lot.id)
    arriving = layout.ribbons.filter(ribbon => ribbon.to == bar.stop.lot.id)
    expect are_stacked(bar, leaving.map(ribbon => (ribbon.from_y, ribbon.height)))
    expect are_stacked(bar, arriving.map(ribbon => (ribbon.to_y, ribbon.height)))
    expect layout.bars[..index].all(above => above.x < bar.x or above.y + above.height < bar.y)
    expect bar.y + bar.height < layout.height
  }
}
