// Runs the log through appends, commits, trims, firmware updates and power cuts, and checks the
// rules in NOTES.md as it goes. support/trial.tests does the checking, and support/runs.tests makes
// up the runs.

import ../flash { Geometry }
import ../simulator { Damage, Remains }
import ./support/chips
import ./support/runs { Position, chip_with, trimming_workload, workload }
import ./support/trial { Cut, Few, Step, run }

// Cuts at every point of a fixed workload.

test "the rules hold wherever two cuts fall, and whatever they leave" {
  set_time_limit(120s)
  geometry = Geometry { ..each(chips.staggered(), chips.in_threes()), page_size: each(52, 512) }
  damage = Damage { remains: each(Remains.all), ruins_partners: each(true, false) }

  // The workload has fewer than 36 writes and erases.
  for first in 0..36 {
    for second in 0..6 {
      run(geometry, workload(), [
        Cut { after: u8(first), damage },
        Cut { after: u8(second), damage: Damage {} },
      ])
    }
  }
}

test "the rules hold wherever a cut leaves pages reading as erased, and another follows it" {
  set_time_limit(120s)
  geometry =
    each(chips.staggered(), chips.in_threes(), chips.paired([(0, 3), (2, 3), (4, 7), (6, 7)]))
  damage = Damage { remains: each(Remains.all) }
  for first in 0..36 {
    for second in 0..4 {
      run(geometry, workload(), [
        Cut { after: u8(first), damage, blanks_partners: true },
        Cut { after: u8(second), damage, blanks_partners: true },
      ])
    }
  }
}

test "the rules hold on every lap, wherever two cuts fall" {
  set_time_limit(120s)
  shape = Geometry { ..each(chips.staggered(), chips.in_threes()), log_blocks: 2 }
  damage = Damage { remains: each(Remains.all) }
  blanks_partners = each(false, true)
  for first in 0..100 {
    for second in 0..3 {
      run(shape, trimming_workload(), [
        Cut { after: u8(first), damage, blanks_partners },
        Cut { after: u8(second), damage, blanks_partners },
      ])
    }
  }
}

test "the rules hold wherever two cuts fall in a workload with firmware updates" {
  set_time_limit(120s)
  shape = Geometry { ..each(chips.staggered(), chips.in_threes()), log_blocks: 2 }
  damage = Damage { remains: each(Remains.all) }
  blanks_partners = each(false, true)
  start = workload()[..4]
  steps = start + [:vacate] + start + [:update] + start + [:trim_all_but(1), :vacate]
  for first in 0..60 {
    for second in 0..3 {
      run(shape, steps + steps, [
        Cut { after: u8(first), damage, blanks_partners },
        Cut { after: u8(second), damage, blanks_partners },
      ])
    }
  }
}

// Random runs, from fixed seeds and from generated ones.

test "the rules hold for any pairing table and backup area" (
  pairs: List<(Position, Position)>,
  backup_blocks: Few,
  extra_backup_pages: Few,
  steps: List<Step>,
  cuts: List<Cut>,
) {
  run(chip_with(pairs, backup_blocks, extra_backup_pages), steps, cuts)
}

test "the rules hold through dozens of cuts, until the log is full" {
  set_time_limit(120s)
  for seed in 0..1500 { runs.until_full(u64(seed)) }
}

test "the rules hold on pages and blocks of other sizes, and when reads fail too" {
  set_time_limit(120s)
  for seed in 0..400 { runs.on_varied_chip(u64(seed)) }
}

test "the rules hold when pages that were torn or ruined later read whole" {
  set_time_limit(120s)
  for seed in 0..400 { runs.on_varied_chip(u64(seed), heals: true) }
}

test "the rules hold on other chips when ruined pages read as erased, even if they later heal" {
  set_time_limit(120s)
  for seed in 0..400 {
    runs.on_varied_chip(u64(seed), heals: seed % 2 == 0, blanks: true)
  }
}

test "the rules hold on a chip from any seed" (seed: u64, heals: Bool, blanks: Bool) {
  runs.on_varied_chip(seed, heals, blanks)
}

test "the rules hold when many commits in a row are torn, and heal in any order" {
  set_time_limit(120s)
  for seed in 0..200 { runs.with_rivals(u64(seed)) }
}

test "the rules hold among rival commits from any seed" (seed: u64) { runs.with_rivals(seed) }

test "the rules hold through many laps of trims, cuts and pages that heal" {
  set_time_limit(120s)
  runs.through_laps(u64(each(0..500)))
}

test "the rules hold through laps from any seed" (seed: u64) { runs.through_laps(seed) }

test "the rules hold when trims have rivals, and they heal in any order" {
  set_time_limit(120s)
  runs.with_rival_trims(u64(each(0..500)))
}

test "the rules hold among rival trims from any seed" (seed: u64) { runs.with_rival_trims(seed) }

test "the rules hold when the backup area is vacated among laps, cuts and rivals" {
  set_time_limit(120s)
  seed = u64(each(0..300))
  runs.through_laps(seed, vacates: true)
  runs.with_rival_trims(seed, vacates: true)
}

test "the rules hold with vacates from any seed" (seed: u64) {
  runs.through_laps(seed, vacates: true)
  runs.with_rival_trims(seed, vacates: true)
}

// Rare runs that once failed.

test "a trim that open can't pad after is copied to the room that it frees" {
  runs.through_laps(5147)
}

test "open protects a trim before it erases a freed block that looks torn" {
  runs.through_laps(122889)
}

test "a failed trim that heals beside a half-erased reserve leaves a sound log" {
  runs.through_laps(187813)
}

test "erasing the reserve can uncover the stated limits, and nothing worse" {
  runs.through_laps(u64(each(215650, 581871)))
}

test "vacate may erase a copy for a rival whose blocks have been reused" {
  runs.with_rival_trims(44757, vacates: true)
}

test "a copy that outlives a cut in vacate's erase is used, but the rest of its block isn't" {
  runs.through_laps(u64(each(53323, 94286)), vacates: true)
}

test "a copy may go beside stranded ones if an earlier commit reaches into its block" {
  runs.through_laps(143504, vacates: true)
}

// Padding tears page 3. Recovery then copies page 1, whose other partner is page 7.
test "a copy that recovery makes is held if one of its page's partners was already torn" {
  geometry = Geometry {
    ..chips.paired([(0, 2), (1, 3), (1, 7)]),
    backup_blocks: 1,
    pages_per_backup_block: 1,
  }

  steps: List<Step> = [:append(20), :commit, :append(40), :append(8), :commit]
  run(geometry, steps, [Cut { after: 3, damage: Damage { ruins_partners: false } }])
}

test "the rules hold when moved copies outlive an interrupted erase" { runs.until_full(34265) }

// Commits empty records. Each fills half of a page of 88 bytes, and zeros fill the rest. The chip's
// 218th garbling starts just there, and so completes a page whose write was half done.
fn run_half_pages(geometry: Geometry, cuts: [Cut]) {
  var steps = List<Step>(), all_cuts = List<Cut>()
  for _ in 0..690 {
    steps.extend([:append(0), :commit])
    all_cuts.extend(cuts)
  }

  run(Geometry { ..geometry, page_size: 88, backup_blocks: 0 }, steps, all_cuts)
}

const half_done = Cut { after: 0, damage: Damage { remains: :half_done } }

test "the rules hold when one cut garbles a page that another tore, and so completes it" {
  set_time_limit(120s)
  geometry = Geometry { ..chips.paired([(1, 2)]), log_blocks: 230, pages_per_log_block: 3 }

  // Each block is erased, and its first page is written, before the cuts.
  run_half_pages(geometry, [Cut { ..half_done, after: 2 }, half_done])
}

test "the rules hold when a cut erase of an empty log completes a half-written page" {
  geometry = Geometry { ..chips.paired([]), pages_per_log_block: 1 }
  run_half_pages(geometry, [half_done, Cut { after: 0, damage: Damage {} }, half_done, half_done])
}
