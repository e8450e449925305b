// The steps and cuts that trial.tests is run on: two fixed workloads, and five kinds of random run.
// Tests name seeds that once found bugs, so a change to a run's draws would quietly lose those
// cases.

import random
import ../../flash { Geometry }
import ../../simulator { Damage, Remains }
import ./chips
import ./random_chips
import ./trial { Cut, Few, RecordSize, Step, run }

pub type Position = Int where 0 <= it <= 7

// Returns a chip with these pairs, in either order. A page that's paired with itself is left out.
pub fn chip_with(
  pairs: [(Position, Position)],
  backup_blocks: Few,
  extra_backup_pages: Few,
) -> Geometry {
  ordered = pairs.filter(((a, b)) => a != b).map(((a, b)) => (Size(min(a, b)), Size(max(a, b))))
  Geometry {
    ..chips.paired(ordered),
    backup_blocks,
    pages_per_backup_block: 1 + extra_backup_pages,
  }
}

// This pads, copies, and fills the backup area more than once.
pub fn workload() -> List<Step> {
  sizes: List<RecordSize> = [20, 0, 32, 8, 3, 15, 8, 8, 30, 1, 8]
  sizes.flat_map(size => [Step.append(size), Step.commit])
}

// This takes a chip of three blocks round more than twice, and some of its trims use the reserve.
pub fn trimming_workload() -> List<Step> {
  var steps = List<Step>()
  for trim in [Step.trim_all_but(1), :trim_all_but(0), :trim_all_but(2), :trim_all_but(0)] {
    steps.extend(workload()[..6] + [:trim_oldest(2)] + workload()[6..] + [trim])
  }

  steps
}

fn random_cut(edit rng: random.Rng) -> Cut {
  damage = Damage { remains: Remains.all[rng.below(4)], ruins_partners: rng.chance(0.7) }
  Cut { after: u8(rng.below(if rng.chance(0.5) { 3 } else { 20 })), damage }
}

fn with_vacates(steps: [Step], edit rng: random.Rng) -> List<Step> {
  rate = if rng.chance(0.5) { 0.1 } else { 0.5 }
  var mixed = List<Step>()
  for step in steps {
    mixed.push(step)
    if rng.chance(rate) {
      mixed.push(if rng.chance(0.3) { :update } else { :vacate })
    }
  }

  mixed
}

// Commits, with no trims, through enough cuts to fill the log.
pub fn until_full(seed: u64) {
  var rng = random.new(seed)
  var pairs = List<(Position, Position)>()
  var steps = List<Step>()
  var cuts = List<Cut>()
  for _ in 0..rng.between(2, 7) { pairs.push((rng.below(8), rng.below(8))) }
  for _ in 0..50 {
    steps.push(:append(rng.below(25)))
    if rng.chance(0.8) { steps.push(:commit) }
    if rng.chance(0.1) { steps.push(:reopen) }
    cuts.push(random_cut(edit rng))
  }

  run(Geometry { ..chip_with(pairs, rng.below(4), rng.below(4)), log_blocks: 12 }, steps, cuts)
}

// Commits and cuts, with reads that fail and records that look like erased flash.
pub fn on_varied_chip(seed: u64, heals: Bool = false, blanks: Bool = false) {
  var rng = random.new(seed), steps = List<Step>(), cuts = List<Cut>()
  geometry = random_chips.varied(edit rng)
  for _ in 0..40 {
    steps.push(if rng.chance(0.2) { :append_blank(rng.below(41)) } else { :append(rng.below(25)) })
    if rng.chance(0.1) {
      steps.push(:fail_read(u8(rng.below(if rng.chance(0.5) { 3 } else { 256 }))))
    }

    if rng.chance(0.7) { steps.push(:commit) }
    if rng.chance(0.1) { steps.push(:reopen) }
    if heals and rng.chance(0.2) { steps.push(:heal) }
    cut = random_cut(edit rng)
    cuts.push(Cut { ..cut, blanks_partners: blanks and rng.chance(0.4) })
  }

  run(geometry, steps, cuts)
}

// Most commits are torn, so they have rivals, and some follow a rival that loses.
pub fn with_rivals(seed: u64) {
  var rng = random.new(seed), steps = List<Step>(), cuts = List<Cut>()
  geometry = random_chips.varied(edit rng)
  for _ in 0..40 {
    steps.extend([:append(rng.below(12)), :commit])
    if rng.chance(0.5) { steps.push(:heal_some) }
    after = u8(if rng.chance(0.7) { 0 } else { rng.below(6) })
    cuts.push(Cut { after, damage: Damage { ruins_partners: rng.chance(0.3) } })
  }

  run(geometry, steps, cuts)
}

// Trims take the log round a short chip many times, while its pages are torn, blanked and healed.
pub fn through_laps(seed: u64, vacates: Bool = false) {
  var rng = random.new(seed), steps = List<Step>(), cuts = List<Cut>()
  shape = random_chips.varied_and_short(edit rng)
  heal_rate = 0.2 * F64(rng.below(3))
  blank_rate = 0.3 * F64(rng.below(2))
  for _ in 0..60 {
    steps.push(:append(rng.below(if rng.chance(0.5) { 4 } else { 41 })))
    if rng.chance(0.8) { steps.push(:commit) }
    if rng.chance(heal_rate) { steps.push(:heal_some) }
    if rng.chance(0.03) { steps.push(:fail_read(u8(rng.below(3)))) }
    if rng.chance(0.3) { steps.push(:trim_all_but(rng.below(4))) }
    if rng.chance(0.2) { steps.push(:trim_oldest(rng.below(6))) }
    if rng.chance(0.1) { steps.push(:reopen) }
    cut = random_cut(edit rng)
    cuts.push(Cut { ..cut, blanks_partners: rng.chance(blank_rate) })
  }

  run(shape, if vacates { with_vacates(steps, edit rng) } else { steps }, cuts)
}

// Trims are torn too, and long commits that don't finish reuse the blocks that they free.
pub fn with_rival_trims(seed: u64, vacates: Bool = false) {
  var rng = random.new(seed), steps = List<Step>(), cuts = List<Cut>()
  shape = random_chips.varied_and_short(edit rng)
  for _ in 0..30 {
    steps.extend([:trim_all_but(rng.below(3)), :append(0), :commit, :heal_some])
    if rng.chance(0.3) {
      steps.extend(List.filled(rng.below(12), Step.append(40)) + [:heal_some])
    }

    for _ in 0..2 {
      after = u8(if rng.chance(0.7) { 0 } else { rng.below(40) })
      cuts.push(Cut { after, damage: Damage { ruins_partners: rng.chance(0.3) } })
    }
  }

  run(shape, if vacates { with_vacates(steps, edit rng) } else { steps }, cuts)
}
