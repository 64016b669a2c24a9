import ./amounts { Kilos, ScaleWeight }
import ./shares { FarmId }

fn step(
  work: Work,
  before: (ScaleWeight, Moisture),
  after: (ScaleWeight, Moisture),
  husk: Allowance = 18.0,
) -> Step {
  Step {
    work,
    before: Coffee.delivered(FarmId(0), Reading { weight: before.0, moisture: before.1 }),
    after: Reading { weight: after.0, moisture: after.1 },
    allowances: Allowances { husk },
    checks_husk: true,
    rounds_gains: false,
  }
}

test "drying that loses only water is all expected" {
  dried = step(:drying, (176.0, 50.0), (100.0, 12.0))
  expect dried.loss() == Loss { water: 76_000_000 }
  expect not dried.needs_reason()
}

test "what the moisture doesn't explain is set apart" {
  dried = step(:drying, (176.0, 50.0), (95.0, 12.0))
  expect dried.loss() == Loss { water: 76_000_000, unexplained: 5_000_000 }
  expect dried.dry_lost_percent() == 5.0 and dried.needs_reason()
}

test "a loss of exactly the allowance passes, and a hair more shows as more" {
  expect not step(:drying, (17_600.0, 50.0), (9_800.0, 12.0)).needs_reason()
  over = step(:drying, (17_600.0, 50.0), (9_799.9, 12.0))
  expect over.needs_reason() and over.dry_lost_percent() == 2.1
}

test "only hulling loses husk, and no more than is expected" {
  expect step(:hulling, (100.0, 12.0), (81.0, 12.0)).loss()
    == Loss { husk: 18_000_000, unexplained: 1_000_000 }
  expect step(:hulling, (100.0, 12.0), (85.0, 12.0)).loss() == Loss { husk: 15_000_000 }
  expect step(:grading, (100.0, 12.0), (85.0, 12.0)).loss() == Loss { unexplained: 15_000_000 }
}

test "each kind of step has its own allowance" {
  for (work, lowest) in [(Work.drying, 980), (:hulling, 800), (:grading, 990), (:check, 995)] {
    expect not step(work, (100.0, 12.0), (Kilos.units(lowest), 12.0)).needs_reason()
    expect step(work, (100.0, 12.0), (Kilos.units(lowest - 1), 12.0)).needs_reason()
  }
}

test "water can't hide missing coffee" {
  topped_up = step(:check, (100.0, 10.0), (100.0, 19.0))
  expect topped_up.dry_lost_percent() == 10.0 and topped_up.needs_reason()
  expect topped_up.loss().water < 0
}

test "a gain in dry weight beyond a meter's error needs a reason too" {
  work = each(Work.all)
  husk: Allowance = if work == :hulling { 0.0 } else { 18.0 }
  expect not step(work, (100.0, 12.0), (101.0, 12.0), husk: husk).needs_reason()
  expect step(work, (100.0, 12.0), (101.1, 12.0), husk: husk).needs_reason()
}

test "a hulling may lose 3 points less than the expected husk, and a hair less shows as less" {
  expect not step(:hulling, (200.0, 12.0), (170.0, 12.0)).needs_reason()
  expect not step(:hulling, (200.0, 12.0), (160.0, 12.0)).needs_reason()
  light = step(:hulling, (200.0, 12.0), (170.1, 12.0))
  expect light.needs_reason() and light.lost_too_little() and light.dry_lost_percent() == 14.9
  heavy = step(:hulling, (200.0, 12.0), (159.9, 12.0))
  expect heavy.needs_reason() and not heavy.lost_too_little() and heavy.dry_lost_percent() == 20.1
}

test "the least that a hulling has to lose follows the expected husk, even below nothing" {
  expect not step(:hulling, (200.0, 12.0), (186.0, 12.0), husk: 10.0).needs_reason()
  expect step(:hulling, (200.0, 12.0), (186.1, 12.0), husk: 10.0).needs_reason()
  expect not step(:hulling, (200.0, 12.0), (201.0, 12.0), husk: 2.5).needs_reason()
  expect step(:hulling, (200.0, 12.0), (201.1, 12.0), husk: 2.5).dry_lost_percent() == -0.6
  expect step(:hulling, (200.0, 12.0), (201.1, 12.0), husk: 2.5).needs_reason()
}

test "a hulling is judged by its dry weight, and not by the scale" {
  wet = step(:hulling, (100.0, 12.0), (100.0, 28.0))
  expect not wet.needs_reason() and wet.dry_lost_percent() == 18.2
  dry = step(:hulling, (100.0, 12.0), (82.0, 5.0))
  expect dry.needs_reason() and dry.dry_lost_percent() == 11.4
}

test "gains and losses are added up apart" {
  losses: List<Loss> = [
    Loss { water: 7, unexplained: 3 },
    Loss { water: -2, unexplained: -1 },
    Loss { husk: 4, unexplained: 20 },
    Loss { unexplained: -10 },
  ]
  expect total_of(losses) == LossTotal { water: 5, husk: 4, unexplained: 23, gained: 11 }
}
