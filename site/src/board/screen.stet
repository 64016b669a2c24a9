// The board: the season's totals, and then its lots by stage.
import locale
import ../books
import ../parts/figures { kg, pesos }
import ../parts/weight_bar { Slice, WeightBar }
import ../rules/totals { totals_of }
import ./columns { Columns }

pub view BoardScreen() {
  var followed_name = ""
  live followed = books.season.farm_named(@followed_name)

  <main class="board">
    <title>"Board · Coffee Lot Shares"</title>
    <Summary/>
    <div class="toolbar">
      <p>"Drag a card to the next stage to weigh it, or onto another card to combine them."</p>
      <select aria-label="Follow a farmer" value={edit @followed_name}>
        <option value="">"Follow a farmer…"</option>
        for name in farmer_names() { <option value={name}>{name}</option> }
      </select>
    </div>
    <Columns followed={@followed}/>
  </main>
}

fn farmer_names() -> List<Text> {
  var names = books.season.farmers.map(name => name)
  locale.sort_by(edit names, name => name)
  names
}

view Summary() {
  live totals = totals_of(books.board)

  <section class="summary" aria-label="The season so far">
    <hgroup>
      <h1>{books.season.journal.title}</h1>
      <p>
        <strong>{kg(@totals.delivered)}</strong>
        " delivered · "
        <strong>{pesos(@totals.proceeds)}</strong>
        " for the farmers"
      </p>
    </hgroup>
    <WeightBar
      slices={[
        Slice { fate: :sold, label: "Sold", weight: @totals.sold },
        Slice { fate: :in_process, label: "In process", weight: @totals.in_process },
        Slice { fate: :water, label: "Water, expected", weight: @totals.loss.water },
        Slice { fate: :husk, label: "Husk, expected", weight: @totals.loss.husk },
        Slice { fate: :unexplained, label: "Unexplained", weight: @totals.loss.unexplained },
      ]}
    />
  </section>
}
