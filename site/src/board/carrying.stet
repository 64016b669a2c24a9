// The card that's being dragged, and where it would land.
import browser
import extra/sortable/dragging
import widgets/toasts
import ../books
import ../desk
import ../rules/lots { Lot, Stage }
import ./drops { Drop, drop_for }

pub var carried: Lot? = none
pub var drop = Drop.nothing

live drag = dragging.drag<Lot>(
  on.lift: lift(value),
  on.follow: aim(),
  on.drop: put_down(),
  on.cancel: let_go(),
)

pub live pointer = @drag.pointer

pub fn press(lot: Lot, event: PointerEvent) {
  if lot.stage != :sold { @drag.begin(lot, event.handle) }
}

fn lift(lot: Lot) {
  @carried = lot
  aim()
}

fn aim() {
  lot = copy @carried else return

  // Boxes wouldn't do, since a card's goes on under the bars and past the window's edges.
  seen = document.element_from_point(@pointer.x, @pointer.y)
  stage = Stage.all.first_where(stage => seen?.closest(".stage-{stage.name}") is not none) else {
    @drop = :nothing
    return
  }

  cards = books.board.cards_in(stage)
  card_id = seen?.closest(".lot")?.id
  under = copy cards.first_where(card => card_id == "lot-{card.tag}")
  @drop = drop_for(lot, stage, under)
}

fn put_down() {
  aim()
  (lot, chosen) = (copy @carried else return, copy @drop)
  let_go()

  // Undo, or another tab, may have changed the lot while it was in the air.
  if books.board.lots.get(lot.id) != lot { return }
  match chosen {
    :nothing => {}
    :begin(task) => desk.open(:about(lot, task))
    :combine(into) => desk.combine([lot], into)
    :refuse(refusal) => toasts.show(refusal.message, kind: :warning)
  }
}

fn let_go() { (@carried, @drop) = (none, :nothing) }

task give_up_at_escape {
  run while @carried is not none

  await Window.wait_for_key("Escape")
  @drag.stop()
  let_go()
}

task scroll_near_edges {
  run while @carried is not none

  var last_frame = await Window.next_frame()
  loop {
    now = await Window.next_frame()
    if document.query_selector(".stages")?.as<HTMLElement>() is some(stages) {
      @drag.scroll_near_edges(stages, now - last_frame)
    }

    last_frame = now
    aim()
  }
}
