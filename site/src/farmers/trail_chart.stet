// A drawing of one farm's coffee as it flows from her deliveries into the lots that sold.
import ../books
import ../parts/farm_marks { color_of }
import ../parts/figures { kg, pesos }
import ../rules/lots { Stage }
import ../rules/shares { FarmId }
import ../rules/trail { trail_of }
import ./trail_layout { Bar, bar_width, column_x, lay_out }

pub view TrailChart(farm: FarmId) {
  live layout = lay_out(trail_of(books.board, farm))

  <section class="trail farm-{color_of(farm)}">
    <h2>"Your coffee's trail"</h2>
    <p class="muted">
      "Each bar is your part of a lot, by dry weight. A pale bar is still in process."
    </p>
    <div class="scroller" tabindex="0">
      <svg
        viewBox="0 0 {trail_layout.width} {@layout.height}"
        role="group"
        aria-label="The lots that your coffee went through"
      >
        for stage in Stage.all key stage {
          <text class="stage-name stage-{stage.name}" x={column_x(stage)} y="16">
            {stage.label}
          </text>
        }
        for ribbon in @layout.ribbons key (ribbon.from, ribbon.to) {
          <path class="ribbon" d={ribbon.outline()}/>
        }
        for bar in @layout.bars key bar.stop.lot.id { <Stop bar={bar} farm={farm}/> }
      </svg>
    </div>
  </section>
}

view Stop(bar: Bar, farm: FarmId) {
  live is_sold = bar.stop.lot.stage == :sold
  live x = bar.x + bar_width + 7.0
  live middle = bar.y + bar.height / 2.0

  <g class="stop" class.waiting={bar.stop.is_waiting()} class.sold={@is_sold}>
    <rect x={bar.x} y={bar.y} width={bar_width} height={max(bar.height, 1.5)} rx="2"/>
    <text class="name" x={@x} y={@middle - 2.0}>{bar.stop.lot.title()}</text>
    <text class="amount" x={@x} y={@middle + 14.0}>
      {if @is_sold { pesos(bar.stop.lot.payment_to(farm)) } else { kg(bar.stop.dry) }}
    </text>
  </g>
}
