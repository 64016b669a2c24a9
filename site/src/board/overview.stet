// The board: the season's totals, and then its lots by stage.
import icons { Icon }
import ../books
import ../desk
import ../parts/figures { kg, pesos }
import ../parts/weight_bar { Slice, WeightBar }
import ../rules/board { Board }
import ../rules/totals { totals_of }
import ./columns { Columns }

pub view BoardScreen() {
  var followed_name = ""

  // It's matched exactly, so that either of two names that look the same can be followed.
  live followed =
    books.season.farms().first_where(farm => books.season.name_of(farm) == @followed_name)

  <main class="board">
    <title>"Board · Coffee Lot Shares"</title>
    <Notice/>
    <Summary/>
    <div class="toolbar">
      <button
        class="primary"
        data-tip="Weigh in a farmer's coffee"
        data-tip-keys="N"
        on.click={desk.open(:deliver)}
      >
        <Icon name={icons.plus}/>"New delivery"
      </button>
      <p class="wide-only">
        "Drag a card to the next stage to weigh it, or onto another card to combine them."
      </p>
      <select aria-label="Follow a farmer" value={edit @followed_name}>
        <option value="">"Follow a farmer…"</option>
        for name in books.farmer_names { <option value={name}>{name}</option> }
      </select>
      <button class="wide-only" on.click={desk.open(:allowances(books.board.allowances))}>
        <Icon name={icons.sliders_horizontal}/>"Allowances"
      </button>
    </div>
    <Columns followed={@followed}/>
  </main>
}

view Notice() {
  if books.season.journal.is_example {
    <p class="example">
      <span>
        "This is a made-up season to try things on."
        if is_untouched(books.board) {
          " Drag lot 18 onto lot 19: it's heavier, but only by water, so they share equally."
        }
      </span>
      <button class="small" on.click={desk.open(:new_season)}>"Start your own"</button>
    </p>
  }
}

// Whether the two deliveries that the tip is about are still waiting.
fn is_untouched(board: Board) -> Bool {
  board.cards_in(:receiving).count(lot => lot.tag is 18 | 19 and lot.origin is :delivered(_)) == 2
}

view Summary() {
  live totals = totals_of(books.board)

  <section class="summary" aria-label="The season so far">
    <hgroup>
      <h1>{books.season.journal.title}</h1>
      <p>
        <strong>{kg(@totals.delivered)}</strong>
        " delivered · "
        <strong>{pesos(@totals.proceeds)}</strong>
        " for the farmers"
      </p>
    </hgroup>
    <WeightBar
      slices={
        [
          Slice { fate: :sold, label: "Sold", weight: @totals.sold },
          Slice { fate: :in_process, label: "In process", weight: @totals.in_process },
          Slice { fate: :water, label: "Water, expected", weight: @totals.loss.water },
          Slice { fate: :husk, label: "Husk, expected", weight: @totals.loss.husk },
          Slice { fate: :unexplained, label: "Unexplained", weight: @totals.loss.unexplained },
          Slice { fate: :gained, label: "Gained", weight: @totals.loss.gained },
        ].filter(slice => slice.fate != :gained or slice.weight > 0)
      }
    />
  </section>
}
