// The five stages, side by side.
import icons { Icon }
import ../books
import ../parts/farm_marks { ShareBar }
import ../parts/figures { kg }
import ../rules/lots { Lot, Stage }
import ../rules/shares { FarmId }
import ./card { Card }
import ./carrying

pub view Columns(followed: FarmId?) {
  <div
    class="stages"
    class.dragging={carrying.carried is not none}
    on.touchmove={if carrying.carried is not none { event.prevent_default() }}
  >
    for stage in Stage.all key stage { <Column stage={stage} followed={followed}/> }
  </div>
  if carrying.carried is some(lot) { <Carried lot={lot}/> }
}

// A small copy of the card, which follows the pointer and says what a drop would do.
view Carried(lot: Lot) {
  <div
    class="carried"
    class.refused={carrying.drop is :refuse(_)}
    style.left="{carrying.pointer.x}px"
    style.top="{carrying.pointer.y}px"
  >
    <strong>"Lot {lot.tag} · {kg(lot.coffee.weight)}"</strong>
    <ShareBar shares={lot.coffee.dry}/>
    <small>{carrying.drop.caption()}</small>
  </div>
}

view Column(stage: Stage, followed: FarmId?) {
  live cards = books.board.cards_in(stage)
  live is_next = carrying.carried is some(lot) and lot.stage.next == stage

  <section
    class="stage stage-{stage.name}"
    class.next={@is_next}
    class.target={@is_next and carrying.drop is :begin(_)}
    aria-label={stage.label}
  >
    <header>
      <Icon name={icon_of(stage)}/>
      <h2>{stage.label}</h2>
      <span class="number">{kg(@cards.sum(lot => lot.coffee.weight))}</span>
    </header>
    <ul class="lots" tabindex="-1">
      for lot in @cards key lot.tag { <Card lot={lot} followed={followed}/> }
    </ul>
    if @cards.is_empty() { <p class="hint">{hint_for(stage)}</p> }
  </section>
}

table icon_of(stage: Stage) -> icons.Drawing {
  :receiving => icons.scale
  :drying    => icons.sun
  :hulling   => icons.bean
  :grading   => icons.layers
  :sold      => icons.hand_coins
}

table hint_for(stage: Stage) -> Str {
  :receiving => "Each delivery starts here, with its weight and moisture."
  :drying    => "Drag a lot here to weigh it off the drying beds."
  :hulling   => "Drag a dried lot here to weigh it without its husk."
  :grading   => "Drag a hulled lot here to sort it into grades."
  :sold      => "Drag a graded lot here to pay its farmers."
}
