// With two or more blocks, a full log can always be trimmed of everything and take records again.

import random
import ../flash { Fault, Geometry, Pair }
import ../pairlog { Problem, Protection }
import ../simulator { Damage, Remains }
import ./support/layout
import ./support/letters { Device, one_each }
import ./support/random_chips

// Tries to trim everything, with the power failing early in the trim, and perhaps in the recovery.
fn Device.try_trim(edit self, edit rng: random.Rng) {
  damage = Damage { remains: Remains.all[rng.below(4)], ruins_partners: rng.chance(0.8) }
  @chip.cut_power(rng.below(5), damage)
  _ = @trim(@log.next_number()) catch Fault(_) {}
  @chip.restart()

  @chip.cut_power(rng.below(3), damage)
  _ = @open() catch Fault(_) {}
  @chip.restart()
  _ = @open()
}

fn fill_and_trim(seed: u64) {
  var rng = random.new(seed), count = 0
  var device = Device.formatted(random_chips.cramped(edit rng))
  for _ in 0..6 {
    // The first of these fails the test if the log is still full.
    loop {
      device.commit_each("a")
      count += 1
      if rng.chance(0.3) and device.log.report().free_pages > 0 {
        device.cut_commit("!", Damage {})
        _ = device.open()
      }

      if device.log.report().free_pages == 0 { break }
    }

    for _ in 0..rng.below(12) { device.try_trim(edit rng) }

    // With two blocks, a trim that had no room for its copy can pad to the end of the only one that
    // records could use. It frees that room, so the next doesn't.
    device.trim(count)
    shape = device.chip.geometry
    if shape.log_blocks == 2 and shape.backup_blocks > 0 and shape.pages_per_log_block > 2 {
      device.trim(count)
    }

    if rng.chance(0.5) { expect device.open().is_empty() }
    expect device.numbers() == (count, count)
  }
}

test "a full log takes records again, whatever its chip, and however many trims were cut" {
  set_time_limit(120s)
  fill_and_trim(u64(each(0..1000)))
}

test "from any seed, a full log takes records again after cut trims" (seed: u64) {
  fill_and_trim(seed)
}

test "a log of two blocks with no promised size can need three trims before it has room" {
  var device = Device.formatted(Geometry {
    page_size: 64,
    log_blocks: 2,
    pages_per_log_block: 6,
    backup_blocks: 1,
    pages_per_backup_block: 1,
    pairs: [Pair { lower: 0, upper: 5 }],
  })

  device.commit_each("abcde")
  device.cut_commit("x", Damage { remains: :untouched })
  expect device.open() == one_each("abcde")

  for protection in [Protection.not_needed, :padding(5)] {
    expect device.trim(5) == protection
    expect device.append("f") fails Problem.full
  }

  expect device.trim(5) == :copies(1)
  device.commit_each("f")
  expect device.open() == ["f"] and device.numbers() == (5, 6)
}

fn record_of(size: Size) -> List<u8> { List.filled(size, u8('r')) }

test "a device with two blocks that trims everything when it's full can go on saving records" {
  set_time_limit(120s)
  var device = Device.formatted(Geometry {
    page_size: 2048,
    log_blocks: 2,
    pages_per_log_block: 64,
    backup_blocks: 3,
    pages_per_backup_block: 32,
    pairs: flash.staggered_pairs(64),
  })

  (size, first_refused) = each((10_000, 12), (122_484, 1))
  restarts = each(false, true)
  for number in 0..200 {
    record = List.filled(size, u8(number))
    if number == first_refused { expect device.commit([record]) fails Problem.full }
    device.commit([record]) catch Problem(:full) {
      device.trim(number)
      changes = device.changes()
      expect device.trim(number) == :not_needed and device.changes() == changes
      if restarts { expect device.open().is_empty() }

      device.commit([record])
      if number == first_refused { expect device.open() == [record] }
      expect number >= first_refused and device.numbers() == (number, number + 1)
    }
  }
}

// The log is empty, and has only two pages free.
fn emptied() -> Device {
  var device = Device.formatted()
  device.commit([record_of(500)])
  device.trim(1)
  device
}

test "an empty log makes room for a record, but not for one that it would still refuse" {
  var device = emptied()
  changes = device.changes()
  expect device.commit([record_of(600)]) fails Problem.full
  expect device.changes() == changes
  device.commit([record_of(500)])
  expect device.open() == [record_of(500)] and device.numbers() == (1, 2)
}

test "an empty log makes room for just the promised size, and keeps its numbers" {
  var device = emptied()
  changes = device.changes()
  expect device.append(record_of(501)) fails Problem.full
  expect device.changes() == changes
  device.append(record_of(500))
  expect device.numbers() == (1, 1)
  expect device.commit([]) == :padding(2)

  spent = device.log.report()
  expect (spent.record_pages, spent.padding_pages, spent.reserved_pages) == (22, 2, 8)
  expect (spent.trimmed_pages, spent.spoiled_pages, spent.free_pages) == (0, 0, 0)
}

test "an empty log doesn't make room while another record awaits a commit" {
  var device = emptied()
  device.append("a")
  changes = device.changes()
  expect device.append(record_of(500)) fails Problem.full
  expect device.changes() == changes
  expect device.commit([]) == :not_needed
  expect device.open() == ["a"] and device.numbers() == (1, 2)
}

test "wherever making room is cut, the numbers hold, and the log takes the record later" {
  var uncut = emptied(), device = emptied()
  uncut.commit([record_of(500)])
  damage = Damage { remains: each(Remains.all), ruins_partners: each(true, false) }
  device.cut_commit(record_of(500), damage, after: each(0..uncut.changes() - device.changes()))
  found = device.open()
  expect (found.is_empty() or found == [record_of(500)]) and device.numbers() == (1, 1 + found.size)

  device.trim(1 + found.size)
  device.commit([record_of(500)])
  expect device.open() == [record_of(500)]
}

// The size that README.md says an empty log always accepts.
fn promised_size(shape: Geometry) -> Int {
  padding = shape.pairs.filter(pair => pair.lower == 0).map(pair => pair.upper).max() else 0
  page_count = (shape.log_blocks - 1) * shape.pages_per_log_block - 1 - padding
  page_count * (shape.page_size - layout.header_size) - 4
}

// Commits a record as a device would. A second refusal fails the test.
fn Device.commit_or_trim_and_retry(edit self, record: [u8]) {
  earlier = (@changes(), @log.report())
  @commit([record]) catch Problem(:full) {
    expect (@changes(), @log.report()) == earlier
    @trim(@log.next_number())
    @commit([record])
  }
}

fn save_for_ever(seed: u64) {
  var rng = random.new(seed)
  shape = Geometry { ..random_chips.cramped(edit rng), log_blocks: 2 + rng.below(4) }
  largest = Size.of(promised_size(shape)) else return
  var device = Device.formatted(shape)
  for _ in 0..40 {
    record = rng.bytes(if rng.chance(0.4) { largest } else { rng.below(largest + 1) })
    number = device.log.next_number()
    damage = Damage { remains: Remains.all[rng.below(4)], ruins_partners: rng.chance(0.8) }
    if rng.chance(0.5) { device.chip.cut_power(rng.below(12), damage) }
    device.commit_or_trim_and_retry(record) catch Fault(_) {
      device.chip.restart()
      is_saved = device.open().last() == record and device.log.next_number() == number + 1
      expect is_saved or device.log.next_number() == number
      continue
    }

    device.chip.restart()
    if rng.chance(0.3) { expect device.open().last() == record }
    expect device.log.next_number() == number + 1
  }
}

test "on any chip, through any cuts, trimming everything makes room for the promised size" {
  set_time_limit(120s)
  save_for_ever(u64(each(0..1000)))
}

test "from any seed, trimming everything makes room for the promised size" (seed: u64) {
  save_for_ever(seed)
}
