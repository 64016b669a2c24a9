// The same entries, some of which aren't allowed, are made in a Season and in plain books.
import csv
import json
import random
import time
import ./amounts { Kilos, Percent, Reading, milligrams_per_tenth }
import ./balances { Balance, ahead_after, balances_of, season_total }
import ./board { Refusal }
import ./entries
import ./journal { Action }
import ./losses { Allowances, Work }
import ./lots { Grade, LotId, Portion, Reason, Weighing }
import ./paydays { Multiple, payday_for }
import ./payouts { Payout }
import ./payroll { payments_csv }
import ./plain_books { Books, Cash, Sold }
import ./replay { replay }
import ./saved { Saved, SavedEntry }
import ./season { Season }
import ./shares { FarmId }
import ./taking_back { without_last_entry }
import ./totals { totals_of }

const names = ["Ana", "ANA", "A\u{200b}na", "Bea", "=Cleo", "Ruiz, \"Dora\""]
const reason = Reason { by: "Marta", text: "It was generated" }

type Clerk {
  rng: random.Rng,
  season: Season = Season("Generated"),
  books: Books = Books {},
  day: time.Date = entries.day,
  // The books as they were before each entry, and the lines of each that was taken back.
  earlier: List<Books> = [],
  taken_back: List<List<(Text, Cash)>> = [],
}

fn Clerk.id_of(self, at: Int) -> LotId {
  @season.board.lots.find_where(lot => lot.is_on_board() and lot.tag == @books.cards[at].tag)
    else panic("the card is missing")
}

fn Clerk.record(edit self, action: Action, is_allowed: Bool) {
  if @books.is_old { return @record_old(action, is_allowed) }
  is_change = action is :cancel(_) | :correct_sale(_, _, _) | :allow(_)
  if is_change { expect @season.record(@day, action) fails Refusal.no_reason }
  @season.record(@day, action, reason: if is_change { reason } else { none }) catch _ {
    expect not is_allowed
    return
  }

  expect is_allowed
}

// Opens the file that an earlier release would have saved after this entry.
fn Clerk.record_old(edit self, action: Action, is_allowed: Bool) {
  var saved = Saved { ..Saved.of(@season), signed_changes_from: none }
  saved.entries.push(SavedEntry { day: @day, action })
  opened = replay(saved.journal())
  expect (opened is not none) == is_allowed
  if opened is some(season) { @season = season }
}

// Mostly this does what's next for a card, so that much of the coffee gets as far as a sale.
fn Clerk.act(edit self) {
  @day = @day.plus_days(1) else panic("that's a date")
  if @books.cards.count(card => card.sold is none) < 3 { return @deliver() }
  at = @rng.below(@books.cards.size)
  match @rng.below(21) {
    0 => @deliver()
    1 => @rename()
    2 => @allow()
    3..=7 => @combine(at)
    8 | 9 => @split(at)
    10 => @weigh(at, Work.all[@rng.below(4)])
    11 => @weigh(at, :check)
    12 => if @rng.below(2) == 0 {
      @explain(at)
    } else {
      @sell(at, is_correction: @rng.below(2) == 0)
    }
    20 => @merge()
    else => @take_further(at)
  }
}

fn Clerk.take_further(edit self, at: Int) {
  if @books.cards[at].held is not none { return @explain(at) }
  match @books.cards[at].stage {
    :receiving => @weigh(at, :drying)
    :drying => @weigh(at, :hulling)
    :hulling => @weigh(at, :grading)
    :grading => @sell(at, is_correction: false)
    :sold => @sell(at, is_correction: true)
  }
}

// Renaming frees a name, so there could be more farms than the books have room for.
fn Clerk.pick_name(edit self) -> Text {
  if @books.names.size < plain_books.most_farms {
    Text(names[@rng.below(names.size)])
  } else {
    copy @books.names[Int(@season.farms()[0])]
  }
}

fn Clerk.deliver(edit self) {
  name = @pick_name()
  read = Reading {
    weight: Kilos.units(500 + @rng.below(4000)),
    moisture: Percent.units(300 + @rng.below(300)),
  }

  @books.deliver(name, read)
  @record(:deliver(name, read), true)
}

fn Clerk.rename(edit self) {
  (farm, name) = (@rng.below(4), names[@rng.below(names.size)])
  is_allowed = @books.rename(farm, name)
  @record(:rename(FarmId(farm), name), is_allowed)
}

fn Clerk.merge(edit self) {
  (farm, into) = (@rng.below(plain_books.most_farms), @rng.below(plain_books.most_farms))
  is_allowed = @books.merge(farm, into)
  @record(:merge(FarmId(farm), FarmId(into), reason), is_allowed)
}

fn Clerk.allow(edit self) {
  @books.allowances = Allowances {
    drying: Percent.units(@rng.below(30)),
    hulling: Percent.units(170 + @rng.below(30)),
    grading: Percent.units(@rng.below(30)),
    check: Percent.units(@rng.below(30)),
    husk: Percent.units(160 + @rng.below(40)),
  }

  @record(:allow(copy @books.allowances), true)
}

fn Clerk.combine(edit self, into: Int) {
  var ats = List.filled_by(@books.cards.size, at => at)
  @rng.shuffle(edit ats)
  if @rng.below(4) > 0 {
    ats.retain(at => at != into and @books.cards[at].stage == @books.cards[into].stage)
  }

  ats.truncate(1 + @rng.below(2))
  if ats.is_empty() { return }
  action = Action.combine(ats.map(at => @id_of(at)), @id_of(into))
  is_allowed = @books.combine(ats, into)
  @record(action, is_allowed)
}

fn Clerk.split(edit self, at: Int) {
  tenths = max(1, @books.cards[at].tenths * (1 + @rng.below(8)) / 7)
  action = Action.split(@id_of(at), Kilos.units(tenths))
  is_allowed = @books.split(at, tenths)
  @record(action, is_allowed)
}

// The dry weight ends up within a few percent of what's expected, on both sides of each limit.
fn Clerk.weigh(edit self, at: Int, work: Work) {
  moisture = 100 + @rng.below(30)
  kept = if work == :hulling { 0.79 + 0.09 * @rng.float() } else { 0.975 + 0.04 * @rng.float() }
  tenths = (@books.cards[at].dry.sum() * kept * 10_000.0 / F64(1000 - moisture)).to_int_clamped(
    1,
    1_000_000,
  )
  grades: List<Portion> = if work == :grading { @grades_of(tenths) } else { [] }
  weighing = Weighing {
    work,
    reading: Reading { weight: Kilos.units(tenths), moisture: Percent.units(moisture) },
    grades,
  }

  // Floats can't say which side of a limit this is on. losses.tests and board.tests try those.
  if @books.excess(at, weighing).abs() < 0.0001 { return }
  action = Action.weigh(@id_of(at), weighing)
  is_allowed = @books.weigh(at, weighing)
  @record(action, is_allowed)
}

fn Clerk.grades_of(edit self, tenths: Int) -> List<Portion> {
  var grades = Grade.all.list(), portions = List<Portion>(), left = tenths
  @rng.shuffle(edit grades)
  for index, grade in grades {
    part = if index == 3 or @rng.below(3) == 0 { left } else { left * (1 + @rng.below(3)) / 5 }
    if part > 0 { portions.push(Portion { grade, weight: Kilos.units(part) }) }
    left -= part
  }

  portions
}

fn Clerk.explain(edit self, at: Int) {
  is_accepted = @rng.below(4) > 0
  action = if is_accepted {
    Action.accept(@id_of(at), reason)
  } else {
    :discard(@id_of(at), reason)
  }

  is_allowed = @books.explain(at, is_accepted)
  @record(action, is_allowed)
}

fn Clerk.sell(edit self, at: Int, is_correction: Bool) {
  (id, buyer) = (@id_of(at), names[@rng.below(names.size)])
  proceeds = @books.cards[at].tenths * (1000 + @rng.below(2000)) + 1
  if is_correction {
    is_allowed = @books.correct_sale(at, buyer, proceeds)
    @record(:correct_sale(id, buyer, proceeds), is_allowed)
  } else {
    is_allowed = @books.sell(at, Sold { day: @day, buyer, proceeds })
    @record(:sell(id, buyer, proceeds), is_allowed)
  }
}

// Each farm's dry weight has to agree to 50 mg, which allows for rounding at every step.
fn expect_the_same_cards(season: Season, books: Books) {
  lots = season.board.lots.filter(lot => lot.is_on_board()).sorted_by(lot => lot.tag)
  expect season.farmers.map(name => Text(name)) == books.names
  expect season.farms().map(farm => Int(farm))
    == List.filled_by(books.names.size, farm => farm).filter(farm => books.has(farm))
  expect lots.map(lot => (lot.tag, lot.stage, lot.grade, lot.is_held(), lot.coffee.weight))
    == books.cards.map(
      card => (
        card.tag,
        card.stage,
        card.grade,
        card.held is not none,
        card.tenths * milligrams_per_tenth,
      )
    )
  for at, card in books.cards {
    for farm, kilos in card.dry {
      expect (F64(lots[at].coffee.dry.of(FarmId(farm))) - kilos * 1_000_000.0).abs() < 50.0
    }
  }
}

// Rounding to a peso costs less than one, and rounding the steps to milligrams a little more.
fn expect_the_same_payments(season: Season, books: Books) {
  var rows =
    csv.rows(payments_csv(season), ',')[1..].map(row => row.map(cell => csv.unescape_formula(cell)))
  for farm in season.farms() {
    expect rows.filter(row => row[4] == books.names[Int(farm)]).sum(pesos_in)
      == balances_of(season)[Int(farm)].earned
  }

  for card in books.cards {
    sold = card.sold else continue
    expect rows.filter(row => row[1] == "{card.tag}").sum(pesos_in) == sold.proceeds
    for farm, kilos in card.dry {
      if kilos == 0.0 { continue }
      cells: List<Text> = [
        "{sold.day}",
        "{card.tag}",
        card.grade?.label else "",
        sold.buyer,
        books.names[farm],
      ]
      row = rows.remove(
        rows.find_where(row => row[..5] == cells)
          else panic("there's no row for {cells.join(", ")}")
      )
      expect (F64(pesos_in(row)) - F64(sold.proceeds) * kilos / card.dry.sum()).abs() < 1.5
    }
  }

  expect rows.is_empty()
}

fn pesos_in(row: List<Text>) -> Int { row[5].to_int() else panic("that isn't a number") }

test "every card and every row of the spreadsheet agrees with plain books" (seed: u64) {
  expect_agreement(seed, 0)
}

test "so does a season that was begun under the old rules" (seed: u64) {
  expect_agreement(seed, 50)
}

fn expect_agreement(seed: u64, old_acts: Int) {
  var clerk = Clerk { rng: random.new(seed) }
  for act in 0..100 {
    clerk.books.is_old = act < old_acts
    clerk.act()
    expect_the_same_cards(clerk.season, clerk.books)
  }

  while clerk.books.cards.find_where(card => card.sold is none) is some(at) {
    clerk.take_further(at)
  }

  expect_the_same_cards(clerk.season, clerk.books)
  expect_the_same_payments(clerk.season, clerk.books)
  expect json.try_decode<Season>(json.encode(clerk.season)) == clerk.season
}

// A farm's earnings, as she'd add them up from the spreadsheet of payments by lot.
fn Clerk.earnings(self) -> List<Int> {
  rows = csv.rows(payments_csv(@season), ',')[1..].list()
  List.filled_by(@books.names.size, farm => {
    hers = rows.filter(row => csv.unescape_formula(row[4]) == @books.names[farm])
    if @books.has(farm) { hers.sum(pesos_in) } else { 0 }
  })
}

fn Clerk.act_or_pay(edit self) {
  before = copy @books
  match @rng.below(20) {
    0 => @give_advance()
    1 | 2 | 3 => @pay()
    4 => {
      at = @rng.below(@books.cash.size + 1)
      is_allowed = @books.void(at)
      @record(:void(at, reason), is_allowed)
    }
    5 => for _ in 0..=@rng.below(3) { @take_back() }
    else => @act()
  }

  if @season.journal.entries.size > @earlier.size { @earlier.push(before) }
}

fn Clerk.give_advance(edit self) {
  (name, pesos) = (@pick_name(), 1 + @rng.below(600_000))
  @books.give_advance(@day, name, pesos)
  @record(:advance(name, pesos), true)
}

fn Clerk.pay(edit self) {
  (choice, left_out) = (@rng.below(3), [@rng.below(8), @rng.below(8)])
  payday = payday_for(@season, Multiple.all[choice], left_out.map(farm => FarmId(farm)))
  earned = @earnings()
  is_allowed = @books.pay(@day, earned, [1, 50, 1000][choice], left_out)
  @record(:payday(payday), is_allowed)
}

fn Clerk.take_back(edit self) {
  before = @earlier.pop() else return
  var lines = List<(Text, Cash)>()
  for at, line in @books.cash {
    if before.cash.get(at) != line { lines.push((@books.names[line.farm], line)) }
  }

  if not lines.is_empty() {
    expect without_last_entry(@season, @day, none) fails Refusal.no_reason
    @taken_back.push(lines)
  }

  @season = replay(without_last_entry(@season, @day, reason)) else panic("it was a season")
  @books = Books { ..before, paydays: @books.paydays }
}

fn as_cash(payout: Payout) -> Cash {
  Cash {
    day: payout.day,
    payday: if payout.occasion is :payday(number) { number } else { 0 },
    farm: Int(payout.farm),
    pesos: payout.pesos,
    is_void: payout.voided is not none,
  }
}

fn Clerk.expect_the_same_cash(self) {
  expect @season.payouts.map(as_cash) == @books.cash
  for farm, earned in @earnings() {
    paid = @books.paid(farm)
    (owed, ahead) = if earned > paid { (earned - paid, 0) } else { (0, paid - earned) }
    expect balances_of(@season)[farm] == Balance { earned, paid, owed, ahead }
  }

  expect season_total(@season).earned == totals_of(@season.board).proceeds
  expect @season.changes.count(change => change.what is :voided(_))
    == @books.cash.count(line => line.is_void)
  expect @taken_back
    == @season.changes.filter_map(change => if change.what is :taken_back(gone, _) {
      gone.lines.map(line => (Text(line.name), as_cash(line.payout)))
    } else {
      none
    })
}

test "so does every advance, payday, void and balance, with entries taken back" (seed: u64) {
  set_time_limit(3m)
  var clerk = Clerk { rng: random.new(seed) }
  for _ in 0..120 {
    clerk.act_or_pay()
    clerk.expect_the_same_cash()
  }

  expect_the_same_cards(clerk.season, clerk.books)
  expect json.try_decode<Season>(json.encode(clerk.season)) == clerk.season

  // The warning before a sale is corrected says what the correction then does.
  lot = copy clerk.season.board.cards_in(:sold).first() else return
  proceeds = 1 + clerk.rng.below(3_000_000)
  warned = ahead_after(clerk.season, lot, lot.coffee.dry.divide(proceeds))
  clerk.record(:correct_sale(lot.id, "Mill", proceeds), true)
  for farm, balance in balances_of(clerk.season) {
    expect (warned.get(FarmId(farm)) else 0)
      == if lot.coffee.dry.of(FarmId(farm)) > 0 { balance.ahead } else { 0 }
  }
}
