// Putting a payday's payouts together by farmer. She has several if it paid spellings of her that
// were merged later.
import time
import ./payouts { Occasion, PayTakenBack, Payout }
import ./season { Season }
import ./shares { FarmId }

// One farmer's payouts. `ats` has their positions, and `counted` is `pesos` less any that are void.
pub data Sum { ats: List<Size> = [], pesos: Int = 0, counted: Int = 0, voids: Int = 0 }

fn Sum.add(edit self, at: Size, payout: Payout) {
  @ats.push(at)
  @pesos += payout.pesos
  @counted += payout.counted()
  if payout.voided is not none { @voids += 1 }
}

// An advance or a whole payday. Its payouts are the season's from `first` up to `end`.
pub data Handout {
  first: Size,
  end: Size,
  day: time.Date,
  occasion: Occasion,
  sums: Map<FarmId, Sum>,
}

pub fn Handout.total(self) -> Int { @sums.map((_, sum) => sum.counted).sum() }

pub fn Handout.voids(self) -> Int { @sums.map((_, sum) => sum.voids).sum() }

// It leaves out a farmer whose amounts are all void.
pub fn Handout.farmers_paid(self) -> Int { @sums.count((_, sum) => sum.counted > 0) }

// They're in the order that they were recorded.
pub fn handouts_in(payouts: [Payout]) -> List<Handout> {
  var handouts = List<Handout>()
  loop {
    first = handouts.last()?.end else 0
    if first == payouts.size { return handouts }
    handouts.push(handout_from(payouts, first))
  }
}

pub fn payday_in(payouts: [Payout], number: Int) -> Handout? {
  handout_from(payouts, try payouts.find_where(payout => payout.occasion == :payday(number)))
}

// A payday's payouts are recorded one after another.
fn handout_from(payouts: [Payout], first: Size) -> Handout {
  (day, occasion) = (payouts[first].day, payouts[first].occasion)
  end = if occasion is :advance {
    first + 1
  } else {
    first + (payouts[first..].find_where(it => it.occasion != occasion) else payouts.size - first)
  }

  var sums = Map<FarmId, Sum>()
  for at in first..end {
    sums.get_or_insert(payouts[at].farm, Sum {}).add(at, payouts[at])
  }

  Handout { first, end, day, occasion, sums }
}

// These go by name, since a farmer may have been taken back too. Only the first `farms` ids still
// mean the farmers that they did, and the others keep the names that they had.
pub fn sums_taken_back(season: Season, gone: PayTakenBack, farms: Size) -> Map<Text, Sum> {
  var sums = Map<Text, Sum>()
  for at, line in gone.lines {
    is_still_there = 0 <= Int(line.payout.farm) < farms
    name = if is_still_there { season.name_of(line.payout.farm) } else { Text(line.name) }
    sums.get_or_insert(name, Sum {}).add(at, line.payout)
  }

  sums
}
