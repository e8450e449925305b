// Runs the log through appends, commits, trims, firmware updates and power cuts, and checks the
// rules in NOTES.md as it goes.

import random
import ../flash { Geometry }
import ../simulator { Damage, Remains }
import ./support/chips
import ./support/random_chips
import ./support/trial { Cut, Few, RecordSize, Step, run }

type Position = Int where 0 <= it <= 7

fn chip_with(
  pairs: [(Position, Position)],
  backup_blocks: Few,
  extra_backup_pages: Few,
) -> Geometry {
  ordered = pairs.filter(((a, b)) => a != b).map(((a, b)) => (Size(min(a, b)), Size(max(a, b))))
  Geometry {
    ..chips.paired(ordered),
    backup_blocks,
    pages_per_backup_block: 1 + extra_backup_pages,
  }
}

// This pads, copies, and fills the backup area more than once.
fn workload() -> List<Step> {
  sizes: List<RecordSize> = [20, 0, 32, 8, 3, 15, 8, 8, 30, 1, 8]
  sizes.flat_map(size => [Step.append(size), Step.commit])
}

test "the rules hold wherever two cuts fall, and whatever they leave" {
  set_time_limit(120s)
  geometry = Geometry { ..each(chips.staggered(), chips.in_threes()), page_size: each(52, 512) }
  damage = Damage { remains: each(Remains.all), ruins_partners: each(true, false) }

  // The workload has fewer than 36 writes and erases.
  for first in 0..36 {
    for second in 0..6 {
      run(geometry, workload(), [
        Cut { after: u8(first), damage },
        Cut { after: u8(second), damage: Damage {} },
      ])
    }
  }
}

test "the rules hold for any pairing table and backup area" (
  pairs: List<(Position, Position)>,
  backup_blocks: Few,
  extra_backup_pages: Few,
  steps: List<Step>,
  cuts: List<Cut>,
) {
  run(chip_with(pairs, backup_blocks, extra_backup_pages), steps, cuts)
}

fn random_cut(edit rng: random.Rng) -> Cut {
  damage = Damage { remains: Remains.all[rng.below(4)], ruins_partners: rng.chance(0.7) }
  Cut { after: u8(rng.below(if rng.chance(0.5) { 3 } else { 20 })), damage }
}

fn long_run(seed: u64) {
  var rng = random.new(seed)
  var pairs = List<(Position, Position)>()
  var steps = List<Step>()
  var cuts = List<Cut>()
  for _ in 0..rng.between(2, 7) { pairs.push((rng.below(8), rng.below(8))) }
  for _ in 0..50 {
    steps.push(:append(rng.below(25)))
    if rng.chance(0.8) { steps.push(:commit) }
    if rng.chance(0.1) { steps.push(:reopen) }
    cuts.push(random_cut(edit rng))
  }

  run(Geometry { ..chip_with(pairs, rng.below(4), rng.below(4)), log_blocks: 12 }, steps, cuts)
}

test "the rules hold through dozens of cuts, until the log is full" {
  set_time_limit(120s)
  for seed in 0..1500 { long_run(u64(seed)) }
}

fn run_on_random_chip(seed: u64, heals: Bool = false, blanks: Bool = false) {
  var rng = random.new(seed), steps = List<Step>(), cuts = List<Cut>()
  geometry = random_chips.varied(edit rng)
  for _ in 0..40 {
    steps.push(if rng.chance(0.2) { :append_blank(rng.below(41)) } else { :append(rng.below(25)) })
    if rng.chance(0.1) {
      steps.push(:fail_read(u8(rng.below(if rng.chance(0.5) { 3 } else { 256 }))))
    }

    if rng.chance(0.7) { steps.push(:commit) }
    if rng.chance(0.1) { steps.push(:reopen) }
    if heals and rng.chance(0.2) { steps.push(:heal) }
    cut = random_cut(edit rng)
    cuts.push(Cut { ..cut, blanks_partners: blanks and rng.chance(0.4) })
  }

  run(geometry, steps, cuts)
}

test "the rules hold on pages and blocks of other sizes, and when reads fail too" {
  set_time_limit(120s)
  for seed in 0..400 { run_on_random_chip(u64(seed)) }
}

test "the rules hold when pages that were torn or ruined later read whole" {
  set_time_limit(120s)
  for seed in 0..400 { run_on_random_chip(u64(seed), heals: true) }
}

test "the rules hold wherever a cut leaves pages reading as erased, and another follows it" {
  set_time_limit(120s)
  geometry =
    each(chips.staggered(), chips.in_threes(), chips.paired([(0, 3), (2, 3), (4, 7), (6, 7)]))
  damage = Damage { remains: each(Remains.all) }
  for first in 0..36 {
    for second in 0..4 {
      run(geometry, workload(), [
        Cut { after: u8(first), damage, blanks_partners: true },
        Cut { after: u8(second), damage, blanks_partners: true },
      ])
    }
  }
}

test "the rules hold on other chips when ruined pages read as erased, even if they later heal" {
  set_time_limit(120s)
  for seed in 0..400 {
    run_on_random_chip(u64(seed), heals: seed % 2 == 0, blanks: true)
  }
}

test "the rules hold on a chip from any seed" (seed: u64, heals: Bool, blanks: Bool) {
  run_on_random_chip(seed, heals, blanks)
}

// Most commits are torn, so they have rivals, and some follow a rival that loses.
fn run_with_rivals(seed: u64) {
  var rng = random.new(seed), steps = List<Step>(), cuts = List<Cut>()
  geometry = random_chips.varied(edit rng)
  for _ in 0..40 {
    steps.extend([:append(rng.below(12)), :commit])
    if rng.chance(0.5) { steps.push(:heal_some) }
    after = u8(if rng.chance(0.7) { 0 } else { rng.below(6) })
    cuts.push(Cut { after, damage: Damage { ruins_partners: rng.chance(0.3) } })
  }

  run(geometry, steps, cuts)
}

test "the rules hold when many commits in a row are torn, and heal in any order" {
  set_time_limit(120s)
  for seed in 0..200 { run_with_rivals(u64(seed)) }
}

test "that holds from any seed" (seed: u64) { run_with_rivals(seed) }

// This takes a chip of three blocks round more than twice, and some of its trims use the reserve.
fn trimming_workload() -> List<Step> {
  var steps = List<Step>()
  for trim in [Step.trim_all_but(1), :trim_all_but(0), :trim_all_but(2), :trim_all_but(0)] {
    steps.extend(workload()[..6] + [:trim_oldest(2)] + workload()[6..] + [trim])
  }

  steps
}

test "the rules hold on every lap, wherever two cuts fall" {
  set_time_limit(120s)
  shape = Geometry { ..each(chips.staggered(), chips.in_threes()), log_blocks: 2 }
  damage = Damage { remains: each(Remains.all) }
  blanks_partners = each(false, true)
  for first in 0..100 {
    for second in 0..3 {
      run(shape, trimming_workload(), [
        Cut { after: u8(first), damage, blanks_partners },
        Cut { after: u8(second), damage, blanks_partners },
      ])
    }
  }
}

fn with_vacates(steps: [Step], edit rng: random.Rng) -> List<Step> {
  rate = if rng.chance(0.5) { 0.1 } else { 0.5 }
  var mixed = List<Step>()
  for step in steps {
    mixed.push(step)
    if rng.chance(rate) {
      mixed.push(if rng.chance(0.3) { :update } else { :vacate })
    }
  }

  mixed
}

fn run_laps(seed: u64, vacates: Bool = false) {
  var rng = random.new(seed), steps = List<Step>(), cuts = List<Cut>()
  shape = random_chips.varied_and_short(edit rng)
  heal_rate = 0.2 * F64(rng.below(3))
  blank_rate = 0.3 * F64(rng.below(2))
  for _ in 0..60 {
    steps.push(:append(rng.below(if rng.chance(0.5) { 4 } else { 41 })))
    if rng.chance(0.8) { steps.push(:commit) }
    if rng.chance(heal_rate) { steps.push(:heal_some) }
    if rng.chance(0.03) { steps.push(:fail_read(u8(rng.below(3)))) }
    if rng.chance(0.3) { steps.push(:trim_all_but(rng.below(4))) }
    if rng.chance(0.2) { steps.push(:trim_oldest(rng.below(6))) }
    if rng.chance(0.1) { steps.push(:reopen) }
    cut = random_cut(edit rng)
    cuts.push(Cut { ..cut, blanks_partners: rng.chance(blank_rate) })
  }

  run(shape, if vacates { with_vacates(steps, edit rng) } else { steps }, cuts)
}

test "the rules hold through many laps of trims, cuts and pages that heal" {
  set_time_limit(120s)
  run_laps(u64(each(0..500)))
}

test "they hold through laps from any seed" (seed: u64) { run_laps(seed) }

test "a trim that open can't pad after is copied to the room that it frees" { run_laps(5147) }

test "open protects a trim before it erases a freed block that looks torn" { run_laps(122889) }

test "a failed trim that heals beside a half-erased reserve leaves a sound log" { run_laps(187813) }

test "erasing the reserve can uncover the stated limits, and nothing worse" {
  run_laps(u64(each(215650, 581871)))
}

// Trims are torn too, and long commits that don't finish reuse the blocks that they free.
fn run_with_rival_trims(seed: u64, vacates: Bool = false) {
  var rng = random.new(seed), steps = List<Step>(), cuts = List<Cut>()
  shape = random_chips.varied_and_short(edit rng)
  for _ in 0..30 {
    steps.extend([:trim_all_but(rng.below(3)), :append(0), :commit, :heal_some])
    if rng.chance(0.3) {
      steps.extend(List.filled(rng.below(12), Step.append(40)) + [:heal_some])
    }

    for _ in 0..2 {
      after = u8(if rng.chance(0.7) { 0 } else { rng.below(40) })
      cuts.push(Cut { after, damage: Damage { ruins_partners: rng.chance(0.3) } })
    }
  }

  run(shape, if vacates { with_vacates(steps, edit rng) } else { steps }, cuts)
}

test "the rules hold when trims have rivals, and they heal in any order" {
  set_time_limit(120s)
  run_with_rival_trims(u64(each(0..500)))
}

test "they hold among rival trims from any seed" (seed: u64) { run_with_rival_trims(seed) }

test "the rules hold wherever two cuts fall in a workload with firmware updates" {
  set_time_limit(120s)
  shape = Geometry { ..each(chips.staggered(), chips.in_threes()), log_blocks: 2 }
  damage = Damage { remains: each(Remains.all) }
  blanks_partners = each(false, true)
  start = workload()[..4]
  steps = start + [:vacate] + start + [:update] + start + [:trim_all_but(1), :vacate]
  for first in 0..60 {
    for second in 0..3 {
      run(shape, steps + steps, [
        Cut { after: u8(first), damage, blanks_partners },
        Cut { after: u8(second), damage, blanks_partners },
      ])
    }
  }
}

test "the rules hold when the backup area is vacated among laps, cuts and rivals" {
  set_time_limit(120s)
  seed = u64(each(0..300))
  run_laps(seed, vacates: true)
  run_with_rival_trims(seed, vacates: true)
}

test "they hold with vacates from any seed" (seed: u64) {
  run_laps(seed, vacates: true)
  run_with_rival_trims(seed, vacates: true)
}

test "vacate may erase a copy for a rival whose blocks have been reused" {
  run_with_rival_trims(44757, vacates: true)
}

test "a copy that outlives a cut in vacate's erase is used, but the rest of its block isn't" {
  run_laps(u64(each(53323, 94286)), vacates: true)
}

test "a copy may go beside stranded ones if an earlier commit reaches into its block" {
  run_laps(143504, vacates: true)
}

// Padding tears page 3. Recovery then copies page 1, whose other partner is page 7.
test "a copy that recovery makes is held if one of its page's partners was already torn" {
  geometry = Geometry {
    ..chips.paired([(0, 2), (1, 3), (1, 7)]),
    backup_blocks: 1,
    pages_per_backup_block: 1,
  }

  steps: List<Step> = [:append(20), :commit, :append(40), :append(8), :commit]
  run(geometry, steps, [Cut { after: 3, damage: Damage { ruins_partners: false } }])
}

test "the rules hold when moved copies outlive an interrupted erase" { long_run(34265) }

// Commits empty records. Each fills half of a page of 88 bytes, and zeros fill the rest. The chip's
// 218th garbling starts just there, and so completes a page whose write was half done.
fn run_half_pages(geometry: Geometry, cuts: [Cut]) {
  var steps = List<Step>(), all_cuts = List<Cut>()
  for _ in 0..690 {
    steps.extend([:append(0), :commit])
    all_cuts.extend(cuts)
  }

  run(Geometry { ..geometry, page_size: 88, backup_blocks: 0 }, steps, all_cuts)
}

const half_done = Cut { after: 0, damage: Damage { remains: :half_done } }

test "the rules hold when one cut garbles a page that another tore, and so completes it" {
  set_time_limit(120s)
  geometry = Geometry { ..chips.paired([(1, 2)]), log_blocks: 230, pages_per_log_block: 3 }

  // Each block is erased, and its first page is written, before the cuts.
  run_half_pages(geometry, [Cut { ..half_done, after: 2 }, half_done])
}

test "the rules hold when it's an erase of an empty log that completes the page" {
  geometry = Geometry { ..chips.paired([]), pages_per_log_block: 1 }
  run_half_pages(geometry, [half_done, Cut { after: 0, damage: Damage {} }, half_done, half_done])
}
