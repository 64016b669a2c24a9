// Spreadsheets: the payments by lot for a whole season, and what one payday handed over.
import csv
import ./board { Board }
import ./handouts { Handout }
import ./lots { Lot, LotId }
import ./season { Season }
import ./shares { FarmId, Shares }

// One row of the spreadsheet.
pub data Payment { lot: LotId, farm: FarmId, pesos: Int }

pub fn payments_on(board: Board) -> List<Payment> {
  // Each row is a farm's whole payment for a lot that has sold.
  claim every payment in result { is_earned(board, payment) }

  // A lot's rows add up to its proceeds, and a farm's to what its statement says that it earned.
  claim every id, lot in board.lots { total_for_lot(result, id) == (lot.sale()?.proceeds else 0) }
  claim every farm: FarmId {
    total_for_farm(result, farm) == board.lots.sum(lot => lot.payment_to(farm))
  }

  var payments = List<Payment>()
  for at, lot in board.lots {
    invariant every payment in payments { is_earned(board, payment) }
    invariant every id, other in board.lots {
      total_for_lot(payments, id) == if id < at { other.sale()?.proceeds else 0 } else { 0 }
    }

    invariant every farm: FarmId {
      total_for_farm(payments, farm) == board.lots[..at].sum(done => done.payment_to(farm))
    }

    :sold(sale) = lot.origin else continue
    payments.append(rows_for(lot.id, sale.payments))
  }

  payments
}

fn rows_for(lot: LotId, earned: Shares) -> List<Payment> {
  claim every payment in result {
    payment.lot == lot and payment.pesos == earned.of(payment.farm)
  }

  claim every id: LotId {
    total_for_lot(result, id) == if id == lot { earned.total } else { 0 }
  }

  claim every farm: FarmId { total_for_farm(result, farm) == earned.of(farm) }

  earned.ranked().map(((farm, pesos)) => Payment { lot, farm, pesos })
}

spec fn is_earned(board: Board, payment: Payment) -> Bool {
  board.lots.get(payment.lot)?.origin is some(:sold(sale))
    and payment.pesos == sale.payments.of(payment.farm)
}

spec fn total_for_lot(payments: [Payment], lot: LotId) -> Int {
  payments.sum(payment => if payment.lot == lot { payment.pesos } else { 0 })
}

spec fn total_for_farm(payments: [Payment], farm: FarmId) -> Int {
  payments.sum(payment => if payment.farm == farm { payment.pesos } else { 0 })
}

pub fn payments_csv(season: Season) -> Text {
  var sheet = csv.Writer.for_people(',', [:general, :general, :words, :words, :words, :general])
  sheet.write_row(["Date", "Lot", "Grade", "Buyer", "Farmer", "Pesos"])
  for payment in payments_on(season.board) {
    lot = season.board.lots[payment.lot]
    :sold(sale) = lot.origin else panic("only a sold lot has payments")
    sheet.write_row([
      "{lot.day}",
      "{lot.tag}",
      lot.grade?.label else "",
      sale.buyer,
      season.name_of(payment.farm),
      "{payment.pesos}",
    ])
  }

  for_excel(sheet.take_text())
}

// It has a row for each of `farms` in turn, apart from any whose amounts are all void.
pub fn payday_csv(season: Season, number: Int, payday: Handout, farms: [FarmId]) -> Text {
  var sheet = csv.Writer.for_people(',', [:general, :general, :words, :general])
  sheet.write_row(["Payday", "Date", "Farmer", "Pesos"])
  for farm in farms {
    pesos = payday.sums[farm].counted
    if pesos > 0 {
      sheet.write_row(["{number}", "{payday.day}", season.name_of(farm), "{pesos}"])
    }
  }

  for_excel(sheet.take_text())
}

// Excel needs this mark to read accents.
fn for_excel(text: Str) -> Text { "\u{feff}{text}" }
