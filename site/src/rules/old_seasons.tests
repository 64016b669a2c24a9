// A season is replayed by today's rules, so these check that a new rule doesn't misread an old one.
import json
import ./amounts { Reading, ScaleWeight }
import ./lots { Weighing }
import ./season { Season }

// Written by the first release. Ana's delivery gains 1% twice, and Bea's is held for a loss.
const first_release = `{"title":"Old","is_example":false,"entries":[`
  + `{"day":"2026-11-02","action":{"deliver":["Ana",{"weight":200.0,"moisture":50.0}]}},`
  + `{"day":"2026-11-02","action":{"weigh":[0,`
  + `{"work":"check","reading":{"weight":202.0,"moisture":50.0},"grades":[]}]}},`
  + `{"day":"2026-11-03","action":{"weigh":[1,`
  + `{"work":"check","reading":{"weight":204.0,"moisture":50.0},"grades":[]}]}},`
  + `{"day":"2026-11-04","action":{"deliver":["Bea",{"weight":200.0,"moisture":50.0}]}},`
  + `{"day":"2026-11-04","action":{"split":[3,4.0]}},`
  + `{"day":"2026-11-04","action":{"weigh":[4,`
  + `{"work":"check","reading":{"weight":3.0,"moisture":50.0},"grades":[]}]}},`
  + `{"day":"2026-11-04","action":{"combine":[[5],2]}}]}`

fn opened(saved: Str) -> Season {
  json.try_decode<Season>(saved) else panic("it can't be read")
}

test "a season from the first release has the shares and the holds that it had" {
  season = opened(first_release)
  cards = season.board.cards_in(:receiving)
  expect cards.map(lot => (lot.tag, lot.is_held())) == [(1, false), (3, true)]
  expect season.farms().map(farm => cards[0].coffee.dry.of(farm)) == [102_000_000, 98_000_000]
  expect opened(json.encode(season)) == season
}

test "a gain that would be held today is given a reason that says why it wasn't" {
  reasons = opened(first_release).board.lots
    .filter_map(lot => if lot.origin is :weighed(_, reason) { reason?.text } else { none })
  expect reasons == ["This was allowed before small gains were added up."]
}

test "a gain that's held in today's season is still held when that's opened again" {
  var season = opened(first_release)
  weights: List<ScaleWeight> = [404.0, 408.0]
  for weight in weights {
    weighing = Weighing { work: :check, reading: Reading { weight, moisture: 50.0 } }
    season.record(season.journal.entries[0].day, :weigh(season.board.newest().id, weighing))
  }

  expect season.board.newest().is_held() and opened(json.encode(season)) == season
}
