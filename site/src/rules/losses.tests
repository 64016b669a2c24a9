import ./amounts { Kilos, ScaleWeight }
import ./shares { FarmId }

fn step(work: Work, before: (ScaleWeight, Moisture), after: (ScaleWeight, Moisture)) -> Step {
  Step {
    work,
    before: Coffee.delivered(FarmId(0), Reading { weight: before.0, moisture: before.1 }),
    after: Reading { weight: after.0, moisture: after.1 },
    allowances: Allowances {},
  }
}

test "drying that loses only water is all expected" {
  dried = step(:drying, (176.0, 50.0), (100.0, 12.0))
  expect dried.loss() == Loss { water: 76_000_000 }
  expect not dried.needs_reason()
}

test "what the moisture doesn't explain is set apart" {
  dried = step(:drying, (176.0, 50.0), (95.0, 12.0))
  expect dried.loss() == Loss { water: 76_000_000, unexplained: 5_000_000 }
  expect dried.dry_lost_percent() == 5.0 and dried.needs_reason()
}

test "a loss of exactly the allowance passes, and a hair more shows as more" {
  expect not step(:drying, (17_600.0, 50.0), (9_800.0, 12.0)).needs_reason()
  over = step(:drying, (17_600.0, 50.0), (9_799.9, 12.0))
  expect over.needs_reason() and over.dry_lost_percent() == 2.1
}

test "only hulling loses husk, and no more than is expected" {
  expect step(:hulling, (100.0, 12.0), (81.0, 12.0)).loss()
    == Loss { husk: 18_000_000, unexplained: 1_000_000 }
  expect step(:hulling, (100.0, 12.0), (85.0, 12.0)).loss() == Loss { husk: 15_000_000 }
  expect step(:grading, (100.0, 12.0), (85.0, 12.0)).loss() == Loss { unexplained: 15_000_000 }
}

test "each kind of step has its own allowance" {
  for (work, lowest) in [(Work.drying, 980), (:hulling, 800), (:grading, 990), (:check, 995)] {
    expect not step(work, (100.0, 12.0), (Kilos.units(lowest), 12.0)).needs_reason()
    expect step(work, (100.0, 12.0), (Kilos.units(lowest - 1), 12.0)).needs_reason()
  }
}

test "water can't hide missing coffee" {
  topped_up = step(:check, (100.0, 10.0), (100.0, 19.0))
  expect topped_up.dry_lost_percent() == 10.0 and topped_up.needs_reason()
  expect topped_up.loss().water < 0
}

test "a gain in dry weight beyond a meter's error needs a reason too" {
  expect not step(:hulling, (100.0, 12.0), (101.0, 12.0)).needs_reason()
  expect step(:hulling, (100.0, 12.0), (101.1, 12.0)).needs_reason()
}
