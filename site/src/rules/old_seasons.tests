// Seasons that earlier releases saved. Each entry has to be read by the edition that it was made
// under, and any that's added by today's.
import json
import time
import ./amounts { Reading, ScaleWeight }
import ./balances { balances_of }
import ./losses { Work }
import ./lots { Reason, Weighing }
import ./replay { replay }
import ./season { Season }
import ./shares { FarmId }
import ./taking_back { without_last_entry }
import ./weighings { weighings_in }

// Written under `original`. Ana's delivery gains 1% twice, and Bea's is held for a loss.
const original_season = `{"title":"Old","is_example":false,"entries":[`
  + `{"day":"2026-11-02","action":{"deliver":["Ana",{"weight":200.0,"moisture":50.0}]}},`
  + `{"day":"2026-11-02","action":{"weigh":[0,`
  + `{"work":"check","reading":{"weight":202.0,"moisture":50.0},"grades":[]}]}},`
  + `{"day":"2026-11-03","action":{"weigh":[1,`
  + `{"work":"check","reading":{"weight":204.0,"moisture":50.0},"grades":[]}]}},`
  + `{"day":"2026-11-04","action":{"deliver":["Bea",{"weight":200.0,"moisture":50.0}]}},`
  + `{"day":"2026-11-04","action":{"split":[3,4.0]}},`
  + `{"day":"2026-11-04","action":{"weigh":[4,`
  + `{"work":"check","reading":{"weight":3.0,"moisture":50.0},"grades":[]}]}},`
  + `{"day":"2026-11-04","action":{"combine":[[5],2]}}]}`

fn opened(saved: Str) -> Season {
  json.try_decode<Season>(saved) else panic("it can't be read")
}

test "a season of the original edition has the shares and the holds that it had" {
  season = opened(original_season)
  cards = season.board.cards_in(:receiving)
  expect cards.map(lot => (lot.tag, lot.is_held())) == [(1, false), (3, true)]
  expect season.farms().map(farm => cards[0].coffee.dry.of(farm)) == [102_000_000, 98_000_000]
  expect opened(json.encode(season)) == season
}

test "a gain that would be held today is given a reason that says why it wasn't" {
  reasons = opened(original_season).board.lots
    .filter_map(lot => if lot.origin is :weighed(_, reason) { reason?.text } else { none })
  expect reasons == ["This was allowed before small gains were added up."]
}

test "a gain that's held in today's season is still held when that's opened again" {
  var season = opened(original_season)
  weights: List<ScaleWeight> = [404.0, 408.0]
  for weight in weights {
    weighing = Weighing { work: :check, reading: Reading { weight, moisture: 50.0 } }
    season.record(season.journal.entries[0].day, :weigh(season.board.newest().id, weighing))
  }

  expect season.board.newest().is_held() and opened(json.encode(season)) == season
}

// These two were written under `summed_gains`. Here Bea's hulling lost no husk, and the sale was
// corrected.
pub const sold_with_husk = `{"title":"Old","is_example":false,"adds_up_gains":true,"entries":[`
  + `{"day":"2026-11-02","action":{"deliver":["Ana",{"weight":100.0,"moisture":12.0}]}},`
  + `{"day":"2026-11-02","action":{"deliver":["Bea",{"weight":100.0,"moisture":12.0}]}},`
  + `{"day":"2026-11-02","action":{"weigh":[0,`
  + `{"work":"drying","reading":{"weight":100.0,"moisture":12.0},"grades":[]}]}},`
  + `{"day":"2026-11-02","action":{"weigh":[1,`
  + `{"work":"drying","reading":{"weight":100.0,"moisture":12.0},"grades":[]}]}},`
  + `{"day":"2026-11-02","action":{"weigh":[2,`
  + `{"work":"hulling","reading":{"weight":82.0,"moisture":12.0},"grades":[]}]}},`
  + `{"day":"2026-11-02","action":{"weigh":[3,`
  + `{"work":"hulling","reading":{"weight":100.0,"moisture":12.0},"grades":[]}]}},`
  + `{"day":"2026-11-02","action":{"combine":[[5],4]}},`
  + `{"day":"2026-11-02","action":{"weigh":[6,`
  + `{"work":"grading","reading":{"weight":182.0,"moisture":12.0},`
  + `"grades":[{"grade":"excelso","weight":182.0}]}]}},`
  + `{"day":"2026-11-02","action":{"sell":[7,"Roaster",3000000]}},`
  + `{"day":"2026-11-02","action":{"correct_sale":[8,"Roaster",3640000]}}],`
  + `"taken_back":[]}`

// Here a delivery is canceled, and the allowances are saved unchanged and then changed. A hulling
// is taken back, the next one gains 0.8%, and a check weighing is held for gaining 0.7% more.
pub const held_after_hulling = `{"title":"Old","is_example":false,"adds_up_gains":true,"entries":[`
  + `{"day":"2026-11-02","action":{"deliver":["Ana",{"weight":100.0,"moisture":12.0}]}},`
  + `{"day":"2026-11-02","action":{"cancel":0}},`
  + `{"day":"2026-11-02","action":{"allow":`
  + `{"drying":2.0,"hulling":20.0,"grading":1.0,"check":0.5,"husk":18.0}}},`
  + `{"day":"2026-11-02","action":{"allow":`
  + `{"drying":3.0,"hulling":20.0,"grading":1.0,"check":0.5,"husk":18.0}}},`
  + `{"day":"2026-11-02","action":{"deliver":["Ana",{"weight":100.0,"moisture":12.0}]}},`
  + `{"day":"2026-11-02","action":{"weigh":[1,`
  + `{"work":"drying","reading":{"weight":100.0,"moisture":12.0},"grades":[]}]}},`
  + `{"day":"2026-11-02","action":{"weigh":[2,`
  + `{"work":"hulling","reading":{"weight":100.8,"moisture":12.0},"grades":[]}]}},`
  + `{"day":"2026-11-02","action":{"weigh":[3,`
  + `{"work":"check","reading":{"weight":101.5,"moisture":12.0},"grades":[]}]}}],`
  + `"taken_back":[{"day":"2026-11-02","tag":2,"step":{"work":"hulling","before":`
  + `{"weight":100000000,"dry":{"amounts":[[0,88000000]],"total":88000000},"gained":0},`
  + `"after":{"weight":105.0,"moisture":12.0},`
  + `"allowances":{"drying":3.0,"hulling":20.0,"grading":1.0,"check":0.5,"husk":18.0}},`
  + `"reason":{"by":"Marta","text":"A typo"}}]}`

const today = time.Date.of(2027, 1, 9) else panic("that's a date")

fn weigh_newest(edit season: Season, work: Work) {
  weighing = Weighing { work, reading: Reading { weight: 100.0, moisture: 12.0 } }
  season.record(today, :weigh(season.board.newest().id, weighing))
}

fn earnings(season: Season) -> List<Int> { balances_of(season).map(balance => balance.earned) }

test "an old hulling that lost no husk pays what it did, and a new one in that season is held" {
  var season = opened(sold_with_husk)
  expect earnings(season) == [1_640_000, 2_000_000]
  expect weighings_in(season).all(record => record.outcome is :allowed)

  season.record(today, :deliver("Bea", Reading { weight: 100.0, moisture: 12.0 }))
  weigh_newest(edit season, :drying)
  weigh_newest(edit season, :hulling)
  expect season.board.newest().is_held() and earnings(season) == [1_640_000, 2_000_000]
  expect opened(json.encode(season)) == season
}

test "an old hulling's gain still counts toward a later hold, and the log judges it as it was" {
  records = weighings_in(opened(held_after_hulling))
  expect records.map(it => (it.step.work, it.step.needs_reason(), it.step.lost_too_little())) == [
    (:check, true, false), (:hulling, false, false), (:drying, false, false),
    (:hulling, true, false),
  ]
  expect records[0].outcome is :held and records[1].outcome is :allowed
}

test "a hulling that takes the place of an old one follows today's rules" {
  var season = opened(sold_with_husk)
  for _ in 0..5 {
    season = replay(without_last_entry(season, today, none)) else panic("it was a season")
  }

  weighing = Weighing { work: :hulling, reading: Reading { weight: 100.0, moisture: 12.0 } }
  season.record(today, :weigh(3, weighing))
  expect season.board.lots[3].is_held() and opened(json.encode(season)) == season
}

// Written under `signed_changes`, before advances and paydays. The Excelso sold, and then the
// Pasilla.
pub const before_paydays = `{"title":"Old","is_example":false,"adds_up_gains":true,"old_entries":0,`
  + `"entries":[`
  + `{"day":"2026-11-02","action":{"deliver":["Ana",{"weight":100.0,"moisture":12.0}]}},`
  + `{"day":"2026-11-02","action":{"deliver":["Bea",{"weight":60.0,"moisture":12.0}]}},`
  + `{"day":"2026-11-02","action":{"deliver":["Caro",{"weight":40.0,"moisture":12.0}]}},`
  + `{"day":"2026-11-02","action":{"combine":[[1,2],0]}},`
  + `{"day":"2026-11-02","action":{"weigh":[4,`
  + `{"work":"drying","reading":{"weight":200.0,"moisture":12.0},"grades":[]}]}},`
  + `{"day":"2026-11-02","action":{"weigh":[5,`
  + `{"work":"hulling","reading":{"weight":164.0,"moisture":12.0},"grades":[]}]}},`
  + `{"day":"2026-11-02","action":{"weigh":[6,`
  + `{"work":"grading","reading":{"weight":164.0,"moisture":12.0},`
  + `"grades":[{"grade":"excelso","weight":123.0},{"grade":"pasilla","weight":41.0}]}]}},`
  + `{"day":"2026-11-02","action":{"sell":[9,"Roaster",3000000]}},`
  + `{"day":"2026-11-02","action":{"sell":[8,"Mill",412340]}}],"taken_back":[]}`

// Written under `signed_changes`. The advance added a double of Óscar Tovar, since it has a
// no-break space, and payday 1 paid only Bea.
pub const with_a_double = `{"title":"Old","is_example":false,"adds_up_gains":true,"old_entries":0,`
  + `"entries":[`
  + `{"day":"2026-11-02","action":{"deliver":["Óscar Tovar",{"weight":100.0,"moisture":12.0}]}},`
  + `{"day":"2026-11-02","action":{"deliver":["Bea",{"weight":100.0,"moisture":12.0}]}},`
  + `{"day":"2026-11-02","action":{"combine":[[1],0]}},`
  + `{"day":"2026-11-02","action":{"weigh":[2,`
  + `{"work":"drying","reading":{"weight":200.0,"moisture":12.0},"grades":[]}]}},`
  + `{"day":"2026-11-02","action":{"weigh":[3,`
  + `{"work":"hulling","reading":{"weight":164.0,"moisture":12.0},"grades":[]}]}},`
  + `{"day":"2026-11-02","action":{"weigh":[4,`
  + `{"work":"grading","reading":{"weight":164.0,"moisture":12.0},`
  + `"grades":[{"grade":"excelso","weight":164.0}]}]}},`
  + `{"day":"2026-11-02","action":{"sell":[5,"Roaster",3000000]}},`
  + `{"day":"2026-11-02","action":{"advance":["Óscar\u00a0Tovar",900000]}},`
  + `{"day":"2026-11-02","action":{"payday":`
  + `{"number":1,"multiple":"one","amounts":[{"farm":1,"pesos":1500000}]}}}],`
  + `"taken_back":[],"pay_taken_back":[]}`

fn paid_farms(season: Season) -> List<Int> { season.payouts.map(payout => Int(payout.farm)) }

test "an old double stays, and a new entry goes to whichever of the two was added first" {
  var season = opened(with_a_double)
  season.record(today, :advance(each("Óscar Tovar", "Óscar\u{a0}Tovar", "Óscar\u{202f}Tovar"), 1))
  expect season.farmers == ["Óscar Tovar", "Bea", "Óscar\u{a0}Tovar"]
  expect paid_farms(season) == [2, 1, 0] and opened(json.encode(season)) == season

  season.record(today, :rename(FarmId(0), "Cleo"))
  season.record(today, :advance("Óscar Tovar", 1))
  expect paid_farms(season) == [2, 1, 0, 2] and opened(json.encode(season)) == season
}

test "an old entry goes to the spelling that it had, and could make a double by a correction" {
  later = `,{"day":"2026-11-03","action":{"rename":[1,"Óscar Tovar\u200b"]}}`
    + `,{"day":"2026-11-03","action":{"advance":["óscar tovar\u200b",1]}}`
    + `,{"day":"2026-11-03","action":{"advance":["ÓSCAR\u00a0TOVAR",1]}}`
    + `,{"day":"2026-11-03","action":{"advance":["Óscar  Tovar",1]}}`
  saved = with_a_double.replace(`],"taken_back"`, later + `],"taken_back"`)
  season = opened(each(saved, saved.replace(`"old_entries":0,`, "")))
  expect season.farms().size == 3 and paid_farms(season) == [2, 1, 1, 2, 0]
  expect opened(json.encode(season)) == season
}

test "an advance that takes the place of the one that made a double makes none" {
  var season = opened(with_a_double)
  for _ in 0..2 {
    journal = without_last_entry(season, today, Reason { by: "Marta", text: "A double" })
    season = replay(journal) else panic("it was a season")
  }

  season.record(today, :advance("Óscar\u{a0}Tovar", 900_000))
  expect paid_farms(season) == [0] and opened(json.encode(season)).farmers == ["Óscar Tovar", "Bea"]
}

// Written under `signed_changes`, which held 300 kg that was weighed again at 301 and then 303 kg.
// `gained_in_steps` finishes it, with any entry that ended the hold.
const held_at_one_percent =
  `{"title":"Old","is_example":false,"adds_up_gains":true,"old_entries":0,`
    + `"entries":[`
    + `{"day":"2026-11-02","action":{"deliver":["Ana",{"weight":300.0,"moisture":12.0}]}},`
    + `{"day":"2026-11-02","action":{"weigh":[0,`
    + `{"work":"check","reading":{"weight":301.0,"moisture":12.0},"grades":[]}]}},`
    + `{"day":"2026-11-02","action":{"weigh":[1,`
    + `{"work":"check","reading":{"weight":303.0,"moisture":12.0},"grades":[]}]}}`

pub fn gained_in_steps(ending: Str?) -> Text {
  last = if ending is some(action) {
    `,{"day":"2026-11-02","action":{"` + action + `":[1,{"by":"Marta","text":"A wet day"}]}}`
  } else {
    ""
  }

  held_at_one_percent + last + `],"taken_back":[],"pay_taken_back":[]}`
}

test "an old hold at exactly 1% stays when it's saved again, and a new weighing of that passes" {
  var season = opened(json.encode(opened(gained_in_steps(none))))
  expect season.board.newest().is_held()

  reason = Reason { by: "Marta", text: "It was within the limit" }
  if each(true, false) {
    season.record(today, :discard(1, reason))
  } else {
    season = replay(without_last_entry(season, today, reason)) else panic("it was a season")
  }

  weighing = Weighing { work: :check, reading: Reading { weight: 303.0, moisture: 12.0 } }
  season.record(today, :weigh(1, weighing))
  expect weighings_in(season).map(it => (it.step.needs_reason(), it.step.gained_in_all()))
    == [(false, 1.0), (false, 0.4), (true, 1.1)]
  expect season.board.newest().coffee.weight == 303_000_000
    and opened(json.encode(season)) == season
}

test "an old hold at exactly 1% that was taken back is still in the log as it was judged" {
  gone = `"taken_back":[{"day":"2026-11-02","tag":1,"step":{"work":"check","before":`
    + `{"weight":301000000,"dry":{"amounts":[[0,264880000]],"total":264880000},"gained":3334},`
    + `"after":{"weight":303.0,"moisture":12.0},`
    + `"allowances":{"drying":2.0,"hulling":20.0,"grading":1.0,"check":0.5,"husk":18.0},`
    + `"checks_husk":true},"reason":{"by":"Marta","text":"A typo"}}]`
  season = opened(gained_in_steps("discard").replace(`"taken_back":[]`, gone))
  step = opened(json.encode(season)).journal.taken_back[0].step
  expect step.needs_reason() and step.gained_in_all() == 1.1
}

// Ana's entries were made under `summed_gains`, so her hulling passed. Bea's were made under
// `signed_changes`, so her second weighing is held.
pub const of_two_editions =
  `{"title":"Old","is_example":false,"adds_up_gains":true,"old_entries":3,`
    + `"entries":[`
    + `{"day":"2026-11-02","action":{"deliver":["Ana",{"weight":100.0,"moisture":12.0}]}},`
    + `{"day":"2026-11-02","action":{"weigh":[0,`
    + `{"work":"drying","reading":{"weight":100.0,"moisture":12.0},"grades":[]}]}},`
    + `{"day":"2026-11-02","action":{"weigh":[1,`
    + `{"work":"hulling","reading":{"weight":100.0,"moisture":12.0},"grades":[]}]}},`
    + `{"day":"2026-11-02","action":{"deliver":["Bea",{"weight":300.0,"moisture":12.0}]}},`
    + `{"day":"2026-11-02","action":{"weigh":[3,`
    + `{"work":"check","reading":{"weight":301.0,"moisture":12.0},"grades":[]}]}},`
    + `{"day":"2026-11-02","action":{"weigh":[4,`
    + `{"work":"check","reading":{"weight":303.0,"moisture":12.0},"grades":[]}]}}],`
    + `"taken_back":[],"pay_taken_back":[]}`
