// The README's rules as a clerk would keep them: a list of cards, in floats, with no history. It's
// told only what's typed in, and uses nothing from the real board.
import time
import ./amounts { Reading }
import ./losses { Allowances }
import ./lots { Grade, Stage, Weighing }

pub const most_farms = 6

pub data Sold { day: time.Date, buyer: Text, proceeds: Int }

// `dry` has each farm's kilos, and `risen` is their total as a multiple of its lowest.
pub data Card {
  tag: Int,
  stage: Stage = :receiving,
  grade: Grade? = none,
  tenths: Int,
  dry: List<F64>,
  risen: F64 = 1.0,
  held: Weighing? = none,
  sold: Sold? = none,
}

// A line in the cash book. An advance's `payday` is 0.
pub data Cash { day: time.Date, payday: Int, farm: Int, pesos: Int, is_void: Bool = false }

// The cards are in the order of their tags. While `is_old`, no hulling loses too little, and a
// zero-width space makes another name.
pub data Books {
  cards: List<Card> = [],
  names: List<Text> = [],
  dropped: List<Int> = [],
  allowances: Allowances = Allowances {},
  tags: Int = 0,
  is_old: Bool = false,
  cash: List<Cash> = [],
  paydays: Int = 0,
}

pub fn dry_kilos(read: Reading) -> F64 {
  F64(read.weight.units) / 10.0 * (1.0 - F64(read.moisture.units) / 1000.0)
}

pub fn Card.is_free(self) -> Bool { @held is none and @sold is none }

fn Card.part(self, tenths: Int) -> Card {
  Card { ..self, tenths, dry: @dry.map(kilos => kilos * F64(tenths) / F64(@tenths)) }
}

fn Books.add(edit self, card: Card) {
  @tags += 1
  @cards.push(Card { ..card, tag: @tags })
}

fn Books.farms_named(self, name: Str) -> List<Int> {
  List
    .filled_by(@names.size, farm => farm)
    .filter(farm => @has(farm) and @read(@names[farm]).equals_no_case_ascii(@read(name)))
}

fn Books.read(self, name: Str) -> Text {
  if @is_old { Text(name) } else { name.replace("\u{200b}", "") }
}

fn Books.farm_named(self, name: Str) -> Int? { @farms_named(name).min() }

pub fn Books.has(self, farm: Int) -> Bool { farm < @names.size and not @dropped.has(farm) }

pub fn Books.deliver(edit self, name: Str, read: Reading) {
  if @farm_named(name) is none { @names.push(name) }
  owner = @farm_named(name)
  dry = List.filled_by(most_farms, farm => if owner == farm { dry_kilos(read) } else { 0.0 })
  @add(Card { tag: 0, tenths: read.weight.units, dry })
}

// This and the others that return a Bool say whether it was allowed.
pub fn Books.rename(edit self, farm: Int, name: Str) -> Bool {
  if not @has(farm) or @farms_named(name).any(other => other != farm) { return false }
  @names[farm] = name
  true
}

pub fn Books.merge(edit self, farm: Int, into: Int) -> Bool {
  if farm == into or not @has(farm) or not @has(into) { return false }
  for edit card in @cards {
    card.dry[into] += card.dry[farm]
    card.dry[farm] = 0.0
  }

  for edit line in @cash {
    if line.farm == farm { line.farm = into }
  }

  @dropped.push(farm)
  true
}

pub fn Books.combine(edit self, ats: [Int], into: Int) -> Bool {
  var pool = copy @cards[into], tags = Set.of([pool.tag])
  for at in ats {
    card = @cards[at]
    is_alike = card.stage == pool.stage and card.grade == pool.grade
    if not (is_alike and card.is_free() and pool.is_free() and tags.add(card.tag)) { return false }
    pool.tenths += card.tenths
    pool.risen = max(pool.risen, card.risen)
    for farm, kilos in card.dry { pool.dry[farm] += kilos }
  }

  @cards[into] = pool
  @cards.retain(card => card.tag == pool.tag or not tags.has(card.tag))
  true
}

pub fn Books.split(edit self, at: Int, tenths: Int) -> Bool {
  card = copy @cards[at]
  if not card.is_free() or tenths >= card.tenths { return false }
  @cards[at] = card.part(card.tenths - tenths)
  @add(card.part(tenths))
  true
}

// How far past its nearest limit a weighing is, as a fraction. It's held if that's above zero.
pub fn Books.excess(self, at: Int, weighing: Weighing) -> F64 {
  allowed = [@allowances.drying, @allowances.hulling, @allowances.grading, @allowances.check]
  kept = dry_kilos(weighing.reading) / @cards[at].dry.sum()
  too_much = 1.0 - kept - F64(allowed[Int(weighing.work)].units) / 1000.0
  too_little = F64(@allowances.husk.units) / 1000.0 - 0.03 - (1.0 - kept)
  excess = max(too_much, kept * @cards[at].risen - 1.01)
  if weighing.work == :hulling and not @is_old { max(excess, too_little) } else { excess }
}

pub fn Books.weigh(edit self, at: Int, weighing: Weighing) -> Bool {
  is_due = weighing.work == :check or Stage.from_name(weighing.work.name) == @cards[at].stage.next
  if not @cards[at].is_free() or not is_due { return false }
  if @excess(at, weighing) > 0.0 { @cards[at].held = weighing } else { @finish(at, weighing) }
  true
}

pub fn Books.explain(edit self, at: Int, is_accepted: Bool) -> Bool {
  weighing = @cards[at].held.take() else return false
  if is_accepted { @finish(at, weighing, has_reason: true) }
  true
}

fn Books.finish(edit self, at: Int, weighing: Weighing, has_reason: Bool = false) {
  card = copy @cards[at]
  kept = dry_kilos(weighing.reading) / card.dry.sum()
  whole = Card {
    ..card,
    stage: Stage.from_name(weighing.work.name) else card.stage,
    tenths: weighing.reading.weight.units,
    dry: card.dry.map(kilos => kilos * kept),
    risen: if has_reason { 1.0 } else { max(1.0, card.risen * kept) },
  }

  @cards[at] = whole
  for index, portion in weighing.grades {
    graded = Card { ..whole.part(portion.weight.units), grade: portion.grade }
    if index == 0 { @cards[at] = graded } else { @add(graded) }
  }
}

pub fn Books.sell(edit self, at: Int, sold: Sold) -> Bool {
  if not @cards[at].is_free() or @cards[at].stage != :grading { return false }
  @cards[at].stage = :sold
  @cards[at].sold = sold
  true
}

pub fn Books.correct_sale(edit self, at: Int, buyer: Str, proceeds: Int) -> Bool {
  day = @cards[at].sold?.day else return false
  @cards[at].sold = Sold { day, buyer, proceeds }
  true
}

pub fn Books.paid(self, farm: Int) -> Int {
  @cash.filter(line => line.farm == farm and not line.is_void).sum(line => line.pesos)
}

pub fn Books.give_advance(edit self, day: time.Date, name: Str, pesos: Int) {
  if @farm_named(name) is none { @names.push(name) }
  @cash.push(Cash { day, payday: 0, farm: @farm_named(name) else panic("she was added"), pesos })
}

// Floats can't say who gets an odd peso, so this is told what each farm has earned.
pub fn Books.pay(edit self, day: time.Date, earned: [Int], multiple: Int, left_out: [Int]) -> Bool {
  lines = @cash.size
  for farm, hers in earned {
    pesos = (hers - @paid(farm)).floor_div(multiple) * multiple
    if pesos > 0 and not left_out.has(farm) {
      @cash.push(Cash { day, payday: @paydays + 1, farm, pesos })
    }
  }

  if @cash.size > lines { @paydays += 1 }
  @cash.size > lines
}

pub fn Books.void(edit self, at: Int) -> Bool {
  if at >= @cash.size or @cash[at].is_void { return false }
  @cash[at].is_void = true
  true
}
