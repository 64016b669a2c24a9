import json
import ./entries { day }
import ./lots { Reason }
import ./three_farmers { paid, pasilla, sold }

fn figures(payday: Payday) -> List<(Int, Int)> {
  payday.amounts.map(amount => (Int(amount.farm), amount.pesos))
}

test "a payday rounds down, skips who's left out or would get nothing, and the rest stays owed" {
  var season = paid()
  season.record(day, :sell(pasilla, "Mill", 412_340))
  second = payday_for(season, :thousand, [FarmId(1)])
  expect second.number == 2 and figures(second) == [(0, 206_000)]
  season.record(day, :payday(second))

  third = payday_for(season, :fifty, [])
  expect third.number == 3 and figures(third) == [(0, 150), (1, 123_700)]
  season.record(day, :payday(third))
  expect season.record(day, :payday(payday_for(season, :fifty, []))) fails Refusal.nobody_to_pay
  expect balances_of(season).map(it => (it.owed, it.ahead)) == [(20, 0), (2, 0), (0, 17_532)]
}

test "a payday that was worked out before an advance, or has been recorded, is refused" {
  var season = sold()
  payday = payday_for(season, :one, [])
  season.record(day, each(:advance("Bea", 1), :payday(payday)))
  before = copy season
  expect season.record(day, :payday(payday)) fails Refusal.not_owed
  expect season == before
}

test "a payday can be more than the largest sale" {
  var season = three_farmers.graded()
  for lot in [three_farmers.excelso, pasilla] {
    season.record(day, :sell(lot, "Mill", 1_000_000_000_000))
  }

  expect payday_for(season, :one, []).amounts.sum(it => it.pesos) == 2_000_000_000_000
}

test "a file whose payday doesn't pay what was owed isn't loaded" {
  saved = json.encode(paid())
  expect json.try_decode<Season>(saved) == paid()

  bea = `{"farm":1,"pesos":900000}`
  (was, now) = each(
    (bea, `{"farm":1,"pesos":900001}`),
    (bea, `{"farm":1,"pesos":899999}`),
    (bea, `{"farm":2,"pesos":0}`),
    (bea, `{"farm":-1,"pesos":900000}`),
    (bea, bea + "," + bea),
    (`"number":1`, `"number":2`),
  )

  expect json.try_decode<Season>(saved.replace(was, now)) is none
}

test "an amount can be voided once, and is then owed again" {
  var season = paid()
  reason = Reason { by: "Marta", text: "Didn't come" }
  season.record(day, :void(3, reason))
  expect season.record(day, :void(3, reason)) fails Refusal.already_void
  expect season.record(day, :void(4, reason)) fails Refusal.no_such_payout
  expect figures(payday_for(season, :one, [])) == [(1, 900_000)]
  expect json.try_decode<Season>(json.encode(season).replace("Didn't come", " ")) is none
}
