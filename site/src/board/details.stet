// A panel with everyone's share of a lot, and all that happened on the way to it.
import icons { Icon }
import locale
import widgets/dialog
import ../books
import ../desk
import ../parts/farm_marks { ShareBar }
import ../parts/figures { kg, kilos, moisture, percent, pesos }
import ../parts/share_table { ShareTable }
import ../parts/step_report { verdict }
import ../rules/lots { Lot }
import ../rules/season { Season }

pub view Details(lot: Lot) {
  <dialog.Sheet side={:right} class="details" aria-label={lot.title()} on.close={desk.close()}>
    <div class="panel">
      <header>
        <hgroup>
          <h2>{lot.title()}</h2>
          <p>
            "{lot.stage.label} · {kg(lot.coffee.weight)} at {percent(moisture(lot.coffee))} moisture · {kg(lot.coffee.dry.total)} dry"
          </p>
        </hgroup>
        <button class="ghost icon" aria-label="Close" on.click={desk.close()}>
          <Icon name={icons.x}/>
        </button>
      </header>
      <ShareBar shares={lot.coffee.dry}/>
      <ShareTable dry={lot.coffee.dry} payments={lot.sale()?.payments}/>
      if lot.stage == :sold {
        <p>
          <button class="small" on.click={desk.open(:about(lot, :sell))}>"Correct the sale"</button>
        </p>
      }
      <h3>"How it came to be"</h3>
      <ol class="history">
        for earlier in without_repeats(books.board.history_of(lot)) { <Event lot={earlier}/> }
      </ol>
    </div>
  </dialog.Sheet>
}

// Grading splits a lot once for each grade. Only the last of those splits is worth a line.
fn without_repeats(history: [Lot]) -> List<Lot> {
  var shown = List<Lot>()
  for lot in history {
    is_repeat = lot.origin is :split(_)
      and shown.last() is some(later)
      and later.origin is :split(_)
      and later.tag == lot.tag
      and later.day == lot.day
    if not is_repeat { shown.push(lot) }
  }

  shown
}

view Event(lot: Lot) {
  <li class="stage-{lot.stage.name}">
    <small>{locale.date(lot.day, :month_and_day)}</small>
    <p>{describe(books.season, lot)}</p>
    if lot.origin is :weighed(step, reason) {
      <p class="muted">{verdict(step)}</p>
      if reason is some(given) { <p class="given">"{given.by}: “{given.text}”"</p> }
    }
  </li>
}

// What made this lot, in a sentence.
fn describe(season: Season, lot: Lot) -> Text {
  weight = kg(lot.coffee.weight)
  source_tags = lot.sources.map(source => season.board.lots[source].tag)
  match lot.origin {
    :delivered(delivery) => "{season.name_of(delivery.farm)} delivered {weight} at {percent(delivery.reading.moisture)} moisture, as lot {lot.tag}."
    :combined => "Lot {source_tags[1]} joined lot {lot.tag}, making {weight}."
    :split(true) => "Lot {lot.tag} kept {weight} after a split."
    :split(false) => "{weight} was taken from lot {source_tags[0]} to make lot {lot.tag}."
    :weighed(step, _) => "{step.work.label} took lot {lot.tag} from {kg(step.before.weight)} to {kilos(step.after.weight)}."
    :sold(sale) => "{sale.buyer} bought it for {pesos(sale.proceeds)}."
  }
}
