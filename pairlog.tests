import ./simulator { Chip }
import ./tests/support/chips { filling }

// Each page has room for 12 bytes. 0 is paired with 2, 1 with 4, 3 with 6, and 5 with 7.
with Flash = Chip(chips.staggered())

fn RecordLog.save(edit self, record: [u8]) -> Protection {
  @append(record)
  @commit()
}

test "each commit writes the protection that it reports" {
  var log = RecordLog.format(Flash.geometry)
  expect log.save(filling(2)) == :copies(2)
  expect log.save(filling(1)) == :not_needed
  expect log.save(filling(3)) == :padding(2)
  expect Flash.writes(:log) == 8 and Flash.writes(:backup) == 2
}

test "with no backup area, commits pad" {
  var log = RecordLog.format(Geometry { ..Flash.geometry, backup_blocks: 0 })
  expect log.save("a") == :padding(2)
  expect log.save("b") == :padding(3)
  expect Flash.writes(:backup) == 0
}

test "a copy is released by the write that completes its partner" {
  var log = RecordLog.format(Flash.geometry)
  _ = log.save(filling(2))
  log.append(filling(3))  // This writes pages 2 and 3, and keeps page 4 in memory.
  expect not log.backup.holds(0) and log.backup.holds(1)
  _ = log.commit()
  expect not log.backup.holds(1)
}

test "an interrupted write releases nothing, and stops the log" {
  var log = RecordLog.format(Flash.geometry)
  _ = log.save(filling(2))
  Flash.cut_power()
  expect log.save("b") fails Fault.power_lost
  Flash.restart()
  expect log.backup.holds(0)
  expect log.append("c") fails Problem.needs_recovery
  expect log.commit() fails Problem.needs_recovery
}

fn RecordLog.expect_refusals(edit self) {
  expect @append("c") fails Problem.needs_recovery
  expect @commit() fails Problem.needs_recovery
  expect @each_record(_ => panic("a stopped log gave out a record")) fails Problem.needs_recovery
  expect @records() fails Problem.needs_recovery
  expect @each_from(
    0,
    (_, _) => panic("a stopped log gave out a record"),
  ) fails Problem.needs_recovery
  expect @trim(0) fails Problem.needs_recovery
  expect @vacate() fails Problem.needs_recovery
  expect @first_number() fails Problem.needs_recovery
  expect @next_number() fails Problem.needs_recovery
  expect @report() fails Problem.needs_recovery
}

// On a newly formatted chip, this takes 24 writes and an erase.
fn RecordLog.save_several(edit self) {
  for page_count in [2, 1, 3, 2, 2, 2, 3] { _ = @save(filling(page_count)) }
}

test "save_several pads, copies and erases, so that cuts in it reach all three" {
  var log = RecordLog.format(Flash.geometry)
  erases = Flash.erases(:backup)
  log.save_several()
  expect log.report().padding_pages == 2 and Flash.erases(:backup) == erases + 1
  expect Flash.write.calls.size == 24
}

test "whichever write or erase fails, every call is then refused" {
  var log = RecordLog.format(Flash.geometry)
  Flash.cut_power(after: each(0..25))
  expect log.save_several() fails Fault.power_lost
  Flash.restart()
  operations = (Flash.write.calls.size, Flash.erase.calls.size)
  log.expect_refusals()
  expect (Flash.write.calls.size, Flash.erase.calls.size) == operations
}

test "a commit of nothing writes nothing" {
  var log = RecordLog.format(Flash.geometry)
  expect log.commit() == :not_needed and Flash.writes(:log) == 0
}

test "the log can be filled to its last byte before the reserve, if it has one, and no further" {
  (log_blocks, room) = each((4, 24), (2, 8), (1, 8))
  var log = RecordLog.format(Geometry { ..Flash.geometry, log_blocks })
  expect log.report().reserved_pages == 8 * log_blocks - room
  expect log.append(filling(room) + [0]) fails Problem.full
  log.append(filling(room))
  expect log.append("") fails Problem.full
  expect log.commit() == :not_needed
  expect log.append("") fails Problem.full
}

test "a page that went bad before it was copied isn't acknowledged" {
  var log = RecordLog.format(Flash.geometry)
  log.append(filling(2))
  Flash.garble(:log, 0)
  expect log.commit() fails Problem.damaged(0)
  expect log.commit() fails Problem.needs_recovery
}

test "a bad pairing table is refused before anything is erased" {
  expect RecordLog.format(chips.paired([(4, 1)])) fails BadPair { .. }
  expect Flash.erases(:log) == 0
}

test "records read back, wherever a page's end falls in them" {
  saved = [List.filled(each(0..26), u8(0xff)), List.filled(each(0, 1, 8, 30), u8(0)), []]
  var log = RecordLog.format(Flash.geometry)
  for record in saved { log.append(record) }
  _ = log.commit()
  expect log.records() == saved
}

test "records aren't read until they're committed" {
  var log = RecordLog.format(Flash.geometry)
  _ = log.save(filling(6))
  log.append(filling(3, 'b'))
  expect log.records() == [filling(6)]
}

test "a bad page is read from its copy, and reported if that's bad too" {
  var log = RecordLog.format(Flash.geometry)
  _ = log.save(filling(1))
  Flash.garble(:log, 0)
  expect log.records() == [filling(1)]
  Flash.garble(:backup, 0)
  expect log.records() fails Problem.damaged(0)
}

test "padding that has gone bad doesn't keep the records from being read" {
  var log = RecordLog.format(Flash.geometry)
  expect log.save(filling(6)) == :padding(2)
  _ = log.save("b")
  Flash.garble(:log, 6)
  expect log.records() == [filling(6), "b"]
}

data Found { size: Int }

test "reading stops at the visitor's first failure" {
  var log = RecordLog.format(Flash.geometry)
  for record in ["a", "bb", "ccc"] { _ = log.save(record) }
  expect log.each_record(record => if record.size > 1 {
    fail Found { size: record.size }
  }) fails Found { size: 2 }
}

test "the report accounts for every page, before and after a cut" {
  var log = RecordLog.format(Flash.geometry)
  for page_count in [6, 2] { _ = log.save(filling(page_count)) }
  log.append(filling(3))
  spent = Report {
    trimmed_pages: 0,
    record_pages: 8,
    pending_pages: 2,
    padding_pages: 2,
    spoiled_pages: 0,
    free_pages: 12,
    reserved_pages: 8,
    waiting_copies: 1,
    stranded_copies: 0,
    backup_room: 4,
    copies_written: 2,
  }

  expect log.report() == spent and spent.protection_pages() == 3

  Flash.cut_power()
  expect log.commit() fails Fault.power_lost
  Flash.restart()
  expect RecordLog.open(Flash.geometry).report() == Report {
    ..spent,
    pending_pages: 0,
    spoiled_pages: 3,
    free_pages: 11,
    waiting_copies: 0,
    stranded_copies: 1,
    copies_written: 0,
  }
}

test "the largest pages can be filled, copied and recovered" {
  geometry = Geometry { ..Flash.geometry, page_size: 1 << 16, log_blocks: 1 }
  record = List.filled_by(100_000, at => u8(at % 251))
  with Flash = Chip(geometry) {
    var log = RecordLog.format(geometry)
    expect log.save(record) == :copies(2)
    expect RecordLog.open(geometry).records() == [record]
  }
}
