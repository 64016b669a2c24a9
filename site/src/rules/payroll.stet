// The payments for a whole season, as a spreadsheet for whoever pays them out.
import csv
import ./season { Season }

pub fn payments_csv(season: Season) -> Text {
  var sheet = csv.Writer.for_people(',', [:general, :general, :words, :words, :words, :general])
  sheet.write_row(["Date", "Lot", "Grade", "Buyer", "Farmer", "Pesos"])
  for lot in season.board.lots {
    :sold(sale) = lot.origin else continue
    for (farm, pesos) in sale.payments.ranked() {
      grade = lot.grade?.label else ""
      sheet.write_row([
        "{lot.day}",
        "{lot.tag}",
        grade,
        sale.buyer,
        season.name_of(farm),
        "{pesos}",
      ])
    }
  }

  // Excel needs this mark to read accents.
  "\u{feff}{sheet.take_text()}"
}
