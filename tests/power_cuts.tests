// Runs the log through appends, commits and power cuts, and checks the rules in NOTES.md as it
// goes.

import random
import ../chips
import ../flash { Fault, Flash, Geometry }
import ../pairlog { Problem, Protection, RecordLog }
import ../simulator { Chip, Damage, Remains }
import ./referee { Referee }

type RecordSize = Int where 0 <= it <= 40
type Few = Int where 0 <= it <= 3
type Position = Int where 0 <= it <= 7

// A cut comes this many writes and erases after the one before it, so it can interrupt a recovery.
data Cut { after: u8, damage: Damage }
type Step = append(RecordSize) | commit | reopen

// `pending` has the records that aren't committed yet, whose pages begin at `pending_start`.
type Trial {
  referee: Referee,
  log: RecordLog,
  cuts: List<Cut>,
  acknowledged: List<List<u8>> = [],
  pending: List<List<u8>> = [],
  pending_start: Int = 0,
  record_pages: Int = 0,
  rng: random.Rng = random.new(0),
}

fn run(geometry: Geometry, steps: [Step], cuts: [Cut]) {
  var judge = Referee { chip: Chip(geometry) }
  log = with Flash = edit judge { RecordLog.format(geometry) }
  var trial = Trial { referee: judge, log, cuts: cuts.reversed() }
  trial.arm_next_cut()
  for step in steps {
    trial.perform(step) catch Fault(_) {
      trial.arm_next_cut()
      trial.reopen(was_committing: step is :commit)
    }
  }

  trial.reopen(was_committing: false)
  expect not trial.referee.has_erased_too_soon
}

fn Trial.arm_next_cut(edit self) {
  if @cuts.pop() is some(cut) { @referee.chip.cut_power(cut.after, cut.damage) }
}

fn Trial.perform(edit self, step: Step) {
  match step {
    :append(size) => @append(@rng.bytes(size))
    :commit => @commit()
    :reopen => @reopen(was_committing: false)
  }
}

fn Trial.append(edit self, record: [u8]) {
  fits = @pending_start + pages_for(@pending + [record]) <= @referee.chip.geometry.pages(:log)
  with Flash = edit @referee {
    if fits { @log.append(record) } else { expect @log.append(record) fails Problem.full }
  }

  if fits { @pending.push(record) }
}

fn Trial.commit(edit self) {
  end = @pending_start + pages_for(@pending)
  var exposed = 0, padding = 0
  for page in @pending_start..end {
    if @referee.partners(page).max() is some(partner) and partner >= end {
      exposed += 1
      padding = max(padding, partner + 1 - end)
    }
  }

  room = @referee.backup_room()
  earlier = @log.report()
  earlier_copies = @referee.chip.writes(:backup)
  chosen = with Flash = edit @referee { @log.commit() }
  writes = (@referee.written.size - end, @referee.chip.writes(:backup) - earlier_copies)
  match chosen {
    :not_needed => expect exposed == 0 and writes == (0, 0)
    :padding(count) => {
      expect count == padding and writes == (padding, 0)
      expect padding <= exposed or exposed > room
    }
    :copies(count) => expect count == exposed and writes == (0, exposed) and exposed < padding
  }

  spent = @log.report()
  expect (
    spent.padding_pages - earlier.padding_pages,
    spent.copies_written - earlier.copies_written,
  ) == writes
  @acknowledge()
  @start_commit()
}

fn Trial.reopen(edit self, was_committing: Bool) {
  geometry = copy @referee.chip.geometry
  loop {
    @log = with Flash = edit @referee { RecordLog.open(geometry) } catch Fault(_) {
      @arm_next_cut()
      continue
    }

    break
  }

  found = with Flash = edit @referee { @log.records() }
  if was_committing and found.size > @acknowledged.size { @acknowledge() }
  expect found == @acknowledged
  @start_commit()
}

fn Trial.acknowledge(edit self) {
  @acknowledged.extend(@pending)
  @record_pages += pages_for(@pending)
}

fn Trial.start_commit(edit self) {
  spent = @log.report()
  expect spent.record_pages == @record_pages and spent.pending_pages == 0
  expect spent.padding_pages == @referee.padding_pages()
  expect spent.free_pages == @referee.chip.geometry.pages(:log) - @referee.written.size
  expect spent.waiting_copies + spent.stranded_copies == @referee.needed_copy_count()

  @pending.clear()
  @pending_start = @referee.written.size
}

// A page has room for 12 bytes, and the 4 that come before a record can't be split.
fn pages_for(records: [List<u8>]) -> Int {
  var bytes = 0
  for record in records {
    if bytes % 12 > 8 { bytes = bytes.round_up(12) }
    bytes += 4 + record.size
  }

  bytes.ceil_div(12)
}

fn chip_with(
  pairs: [(Position, Position)],
  backup_blocks: Few,
  extra_backup_pages: Few,
) -> Geometry {
  ordered = pairs.filter(((a, b)) => a != b).map(((a, b)) => (Size(min(a, b)), Size(max(a, b))))
  Geometry {
    ..chips.paired(ordered),
    backup_blocks,
    pages_per_backup_block: 1 + extra_backup_pages,
  }
}

// This pads, copies, and fills the backup area more than once.
fn workload() -> List<Step> {
  sizes: List<RecordSize> = [20, 0, 32, 8, 3, 15, 8, 8, 30, 1, 8]
  sizes.flat_map(size => [Step.append(size), Step.commit])
}

test "the rules hold wherever two cuts fall, and whatever they leave" {
  set_time_limit(120s)
  geometry = each(chips.staggered(), chips.in_threes())
  damage = Damage { remains: each(Remains.all), ruins_partners: each(true, false) }

  // The workload has fewer than 36 writes and erases.
  for first in 0..36 {
    for second in 0..6 {
      run(geometry, workload(), [
        Cut { after: u8(first), damage },
        Cut { after: u8(second), damage: Damage {} },
      ])
    }
  }
}

test "the rules hold for any pairing table and backup area" (
  pairs: List<(Position, Position)>,
  backup_blocks: Few,
  extra_backup_pages: Few,
  steps: List<Step>,
  cuts: List<Cut>,
) {
  run(chip_with(pairs, backup_blocks, extra_backup_pages), steps, cuts)
}

fn long_run(seed: u64) {
  var rng = random.new(seed)
  var pairs = List<(Position, Position)>()
  var steps = List<Step>()
  var cuts = List<Cut>()
  for _ in 0..rng.between(2, 7) { pairs.push((rng.below(8), rng.below(8))) }
  for _ in 0..50 {
    steps.push(:append(rng.below(25)))
    if rng.chance(0.8) { steps.push(:commit) }
    if rng.chance(0.1) { steps.push(:reopen) }
    damage = Damage { remains: Remains.all[rng.below(4)], ruins_partners: rng.chance(0.7) }
    cuts.push(Cut { after: u8(rng.below(if rng.chance(0.5) { 3 } else { 20 })), damage })
  }

  run(Geometry { ..chip_with(pairs, rng.below(4), rng.below(4)), log_blocks: 12 }, steps, cuts)
}

test "the rules hold through dozens of cuts, until the log is full" {
  set_time_limit(120s)
  for seed in 0..1500 { long_run(u64(seed)) }
}

// Padding tears page 3. Recovery then copies page 1, whose other partner is page 7.
test "a copy that recovery makes is held if one of its page's partners was already torn" {
  geometry = Geometry {
    ..chips.paired([(0, 2), (1, 3), (1, 7)]),
    backup_blocks: 1,
    pages_per_backup_block: 1,
  }

  steps: List<Step> = [:append(20), :commit, :append(40), :append(8), :commit]
  run(geometry, steps, [Cut { after: 3, damage: Damage { ruins_partners: false } }])
}

test "the rules hold when moved copies outlive an interrupted erase" { long_run(34265) }
