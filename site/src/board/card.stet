// One lot's card.
import locale
import ../parts/farm_marks { FarmName, ShareBar }
import ../parts/figures { kg, moisture, per_kilo, percent, pesos, share }
import ../rules/lots { Lot }
import ../rules/shares { FarmId, Shares }

const farms_listed = 3

pub view Card(lot: Lot, followed: FarmId?, ...li) {
  <li
    class="lot"
    class.held={lot.is_held()}
    class.aside={followed is some(farm) and lot.coffee.dry.of(farm) == 0}
    data-tag={lot.tag}
    ...
  >
    <header>
      <h3>"Lot {lot.tag}"</h3>
      if lot.grade is some(grade) {
        <span class="badge grade-{grade.name}">{grade.label}</span>
      }
    </header>
    if lot.origin is :sold(sale) {
      <p class="figure"><strong>{pesos(sale.proceeds)}</strong></p>
      <p class="detail">
        "{kg(lot.coffee.weight)} at {pesos(per_kilo(sale.proceeds, lot.coffee.weight))}"
      </p>
      <p class="detail">"{sale.buyer}, {locale.date(lot.day, :month_and_day)}"</p>
    } else {
      <p class="figure"><strong>{kg(lot.coffee.weight)}</strong></p>
      <p class="detail">"{percent(moisture(lot.coffee))} water · {kg(lot.coffee.dry.total)} dry"</p>
    }
    <ShareBar shares={lot.coffee.dry} followed={followed}/>
    <Owners dry={lot.coffee.dry} followed={followed}/>
  </li>
}

// The largest shares in a lot. A farm that's being followed comes first, however small its share.
view Owners(dry: Shares, followed: FarmId?) {
  live owners = dry.ranked().sorted_by(((farm, _)) => followed != farm)

  <ul class="owners">
    for (farm, amount) in @owners[..min(farms_listed, @owners.size)] key farm {
      <li class.followed={followed == farm}>
        <FarmName farm={farm}/>
        " "
        <span class="number">{percent(share(amount, dry.total))}</span>
      </li>
    }
    if @owners.size > farms_listed {
      <li class="more">"and {@owners.size - farms_listed} more"</li>
    }
  </ul>
}
