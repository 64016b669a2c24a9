// One lot's card.
import icons { Icon }
import locale
import widgets/menus
import ../books
import ../desk { Task }
import ../parts/farm_marks { FarmName, ShareBar }
import ../parts/figures { kg, moisture, per_kilo, percent, pesos, share }
import ../parts/step_report { verdict }
import ../rules/lots { Lot }
import ../rules/shares { FarmId, Shares }
import ./carrying

const farms_listed = 3

pub view Card(lot: Lot, followed: FarmId?) {
  live next = desk.next_task(lot) else :inspect
  live next_label = if @next == :inspect { "Payments" } else { desk.verb(@next) }

  <li
    class="lot"
    class.held={lot.is_held()}
    class.aside={followed is some(farm) and lot.coffee.dry.of(farm) == 0}
    id="lot-{lot.tag}"
    class.movable={lot.stage != :sold}
    class.lifted={carrying.carried?.id == lot.id}
    class.partner={carrying.carried?.can_join(lot) else false}
    class.target={carrying.drop is :combine(into) and into.id == lot.id}
    on.pointerdown={carrying.press(lot, event)}
  >
    <header>
      <h3>
        <button
          class="link"
          data-tip={desk.verb(:inspect)}
          on.click={desk.open(:about(lot, :inspect))}
        >
          "Lot {lot.tag}"
        </button>
      </h3>
      if lot.grade is some(grade) {
        <span class="badge grade-{grade.name}">{grade.label}</span>
      }
      if lot.is_free() { <LotMenu lot={lot}/> }
    </header>
    if lot.origin is :sold(sale) {
      <p class="figure"><strong>{pesos(sale.proceeds)}</strong></p>
      <p class="detail">
        "{kg(lot.coffee.weight)} at {pesos(per_kilo(sale.proceeds, lot.coffee.weight))} a kilo"
      </p>
      <p class="detail">"{sale.buyer}, {locale.date(lot.day, :month_and_day)}"</p>
    } else {
      <p class="figure"><strong>{kg(lot.coffee.weight)}</strong></p>
      <p class="detail">"{percent(moisture(lot.coffee))} water · {kg(lot.coffee.dry.total)} dry"</p>
    }
    <ShareBar shares={lot.coffee.dry} followed={followed}/>
    <Owners dry={lot.coffee.dry} followed={followed}/>
    if lot.status is :held(hold) {
      <p class="hold"><strong>"{hold.step.work.label} is held. "</strong>{verdict(hold.step)}</p>
    }
    <button
      class="small next"
      aria-label="{@next_label}: lot {lot.tag}"
      on.click={desk.open(:about(lot, @next))}
    >
      {@next_label}
      <Icon name={if lot.is_held() { icons.pen_line } else { icons.arrow_right }}/>
    </button>
  </li>
}

view LotMenu(lot: Lot) {
  <menus.Menu class="ghost icon small more" aria-label="More for lot {lot.tag}">
    view label() { <Icon name={icons.ellipsis}/> }
    <TaskItem lot={lot} task={:inspect}/>
    <TaskItem lot={lot} task={:combine} disabled={books.board.partners_of(lot).is_empty()}/>
    <TaskItem lot={lot} task={:split}/>
    <TaskItem lot={lot} task={:weigh(:check)}/>
    if lot.origin is :delivered(_) {
      <menus.MenuItem class="danger" on.click={desk.open(:about(lot, :cancel))}>
        {desk.verb(:cancel)}
      </menus.MenuItem>
    }
  </menus.Menu>
}

view TaskItem(lot: Lot, task: Task, disabled: Bool = false) {
  <menus.MenuItem disabled={disabled} on.click={desk.open(:about(lot, task))}>
    "{desk.verb(task)}…"
  </menus.MenuItem>
}

// The largest shares in a lot. A farm that's being followed comes first, however small its share.
view Owners(dry: Shares, followed: FarmId?) {
  live owners = dry.ranked().sorted_by(((farm, _)) => followed != farm)

  <ul class="owners">
    for (farm, amount) in @owners[..min(farms_listed, @owners.size)] key farm {
      <li class.followed={followed == farm}>
        <FarmName farm={farm}/>
        " "
        <span class="number">{percent(share(amount, dry.total))}</span>
      </li>
    }
    if @owners.size > farms_listed {
      <li class="more">"and {@owners.size - farms_listed} more"</li>
    }
  </ul>
}
