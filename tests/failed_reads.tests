// A read that fails says nothing about its page, so it must never be taken for a torn or erased
// one.

import ../flash { Area, Fault, Flash, erased_byte }
import ../pairlog { Problem, RecordLog }
import ../simulator { Chip }
import ./support/chips { filling }

// A chip that fails one read, which is numbered from 0, and fills the reader's buffer with `junk`.
data Flaky { chip: Chip, failing_read: Int, junk: u8, reads: Int = 0 }

Flaky is Flash {
  fn read(edit self, area: Area, page: Size, edit into: [u8]) {
    @reads += 1
    if @reads - 1 == @failing_read {
      into.fill(@junk)
      fail Fault.device_error
    }

    into.copy_from(@chip.peek(area, page))
  }

  fn write(edit self, area: Area, page: Size, bytes: [u8]) {
    with Flash = edit @chip { Flash.write(area, page, bytes) }
  }

  fn erase(edit self, area: Area, block: Size) {
    with Flash = edit @chip { Flash.erase(area, block) }
  }
}

// Each record is a commit, and the power fails `after` this many writes and erases.
fn save_until_cut(edit chip: Chip, records: [List<u8>], after: Size) {
  var log = with Flash = edit chip { RecordLog.open(chips.staggered()) }
  chip.cut_power(after)
  with Flash = edit chip {
    for record in records {
      log.append(record)
      _ = log.commit()
    }
  } catch Fault(_) {}

  chip.restart()
}

// Opening this chip reads ruined pages from their copies, and moves a stranded copy.
fn battered() -> Chip {
  var chip = Chip(chips.staggered())
  save_until_cut(edit chip, [filling(1, 'a'), filling(1, 'b'), filling(2, 'c'), "cut"], after: 8)
  save_until_cut(edit chip, [filling(1, 'd'), filling(2, 'e')], after: 4)
  chip
}

const battered_records = [filling(1, 'a'), filling(1, 'b'), filling(2, 'c'), filling(1, 'd')]

// The power failed in the first copy of this chip's only commit.
fn unprotected() -> Chip {
  var chip = Chip(chips.staggered())
  save_until_cut(edit chip, [filling(2)], after: 3)
  chip
}

fn check_each_read_of_open(chip: Chip, saved: [List<u8>], backup_writes: Int) {
  var sound = Flaky { chip, failing_read: -1, junk: 0 }
  _ = with Flash = edit sound { RecordLog.open(chips.staggered()) }
  expect sound.chip.writes(:backup) == chip.writes(:backup) + backup_writes

  junk = each(0, erased_byte)
  for failing_read in 0..sound.reads {
    with Flash = Flaky { chip, failing_read, junk } {
      expect RecordLog.open(chips.staggered()) fails Fault.device_error
      expect RecordLog.open(chips.staggered()).records() == saved
    }
  }
}

test "whichever read fails as copies are read and moved, open reports it and loses nothing" {
  check_each_read_of_open(battered(), battered_records, backup_writes: 1)
}

test "whichever read fails as a commit is protected, open reports it and loses nothing" {
  check_each_read_of_open(unprotected(), [filling(2)], backup_writes: 2)
}

test "whichever read fails, reading the records reports it, and can be tried again" {
  var flaky = Flaky { chip: battered(), failing_read: -1, junk: each(0, erased_byte) }
  log = with Flash = edit flaky { RecordLog.open(chips.staggered()) }
  flaky.reads = 0
  with Flash = edit flaky { expect log.records() == battered_records }

  for failing_read in 0..flaky.reads {
    with Flash = Flaky { ..flaky, failing_read, reads: 0 } {
      expect log.records() fails Fault.device_error
      expect log.records() == battered_records
    }
  }
}

test "whichever read fails, a rescue reports it, having given only the first records" {
  var flaky = Flaky { chip: battered(), failing_read: -1, junk: each(0, erased_byte) }
  _ = with Flash = edit flaky {
    RecordLog.rescue(chips.staggered(), _ => {})
  }

  for failing_read in 0..flaky.reads {
    with Flash = Flaky { ..flaky, failing_read, reads: 0 } {
      var found = List<List<u8>>()
      expect RecordLog.rescue(
        chips.staggered(),
        record => found.push(record),
      ) fails Fault.device_error
      expect found == battered_records[..found.size]
    }
  }
}

test "a commit that can't read a page to copy it isn't acknowledged, and stops the log"
    with Flash = Flaky { chip: Chip(chips.staggered()), failing_read: each(0, 1), junk: 0 } {
  var log = RecordLog.format(chips.staggered())
  log.append(filling(2))
  expect log.commit() fails Fault.device_error
  expect log.records() fails Problem.needs_recovery
  expect RecordLog.open(chips.staggered()).records() == [filling(2)]
}
