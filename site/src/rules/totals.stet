// Where all the weight that came in has gone, as it would show on a scale.
import ./amounts { Milligrams }
import ./board { Board }
import ./losses { Loss, LossTotal, total_of }

pub data Totals {
  delivered: Milligrams = 0,
  loss: LossTotal = LossTotal {},
  in_process: Milligrams = 0,
  sold: Milligrams = 0,
  proceeds: Int = 0,
}

pub fn totals_of(board: Board) -> Totals {
  var totals = Totals {}, losses = List<Loss>()
  for lot in board.lots {
    if lot.status is :canceled { continue }
    if lot.is_on_board() and lot.stage != :sold { totals.in_process += lot.coffee.weight }
    match lot.origin {
      :delivered(_) => totals.delivered += lot.coffee.weight
      :weighed(step, _) => losses.push(step.loss())
      :sold(sale) => {
        totals.sold += lot.coffee.weight
        totals.proceeds += sale.proceeds
      }
      :combined | :split(_) => {}
    }
  }

  Totals { ..totals, loss: total_of(losses) }
}
