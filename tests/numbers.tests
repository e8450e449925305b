// Records are numbered from 0, and can be read from any number on.

import ../flash { Flash, Geometry }
import ../pages { Header, Numbers }
import ../pairlog { RecordLog }
import ../simulator { Chip }
import ./support/letters { Device }

test "records are numbered across commits, and can be read from the middle of one" {
  var device = Device.formatted()
  expect device.numbers() == (0, 0)
  device.commit_each("a")
  device.commit(["b", "c", "d"])
  device.commit_each("e")
  if each(true, false) { _ = device.open() }

  expect device.numbers() == (0, 5)
  expect device.read_from(3) == "3d 4e"
  expect device.read_from(each(Int.min_value(), -1, 0)) == "0a 1b 2c 3d 4e"
  expect device.read_from(each(5, 9, Int.max_value())) == ""
}

test "a record has no number until it's acknowledged, and a dropped one leaves no hole" {
  var device = Device.formatted()
  device.commit_each("a")
  device.append(List.filled(60, u8('x')))
  expect device.numbers() == (0, 1) and device.read_from(1) == ""

  _ = device.open()
  _ = device.tear("y")
  _ = device.open()
  device.commit_each("b")
  expect device.read_from(0) == "0a 1b"
}

test "numbers go past 2^32" {
  var device = Device.formatted()
  device.commit_each("a")
  var bytes = copy device.chip.peek(:log, 0)
  header = pages.unseal(bytes) else panic("the page is intact")
  records = Numbers { first: (1 << 32) - 1, next: 1 << 32 }
  pages.seal(edit bytes, Header { ..header, records })
  device.chip.poke(:log, 0, bytes)

  _ = device.open()
  device.commit_each("bc")
  _ = device.open()
  expect device.read_from(0) == "4294967295a 4294967296b 4294967297c"
  expect device.read_from((1 << 32) + 1) == "4294967297c"
}

test "the log goes on, and pads, past its 2^32nd page" {
  var device = Device.formatted(Geometry { ..letters.geometry, backup_blocks: each(0, 2) })
  var bytes = [u8(0); 64]
  address = (1 << 32) - 32
  pages.seal(edit bytes, Header {
    kind: :trim(pages.Trim { first_record: 7, beginning: address }),
    address,
    commit_start: address,
    records: Numbers { first: 7, next: 7 },
  })

  with Flash = edit device.chip { Flash.write(:log, 0, bytes) }
  expect device.open().is_empty()
  for number in 7..60 {
    device.commit_each("a")
    device.trim(number)
    expect device.open() == ["a"] and device.numbers() == (number, number + 1)
  }
}

const meter = Geometry {
  page_size: 2048,
  log_blocks: 16,
  pages_per_log_block: 64,
  backup_blocks: 3,
  pages_per_backup_block: 32,
  pairs: flash.staggered_pairs(64),
}

test "reading the last of 900 records reads only its page" with Flash = Chip(meter) {
  var log = RecordLog.format(meter), found = List<Size>()
  for _ in 0..900 {
    log.append("a")
    _ = log.commit()
  }

  log = RecordLog.open(meter)
  reads = Flash.read.calls.size
  log.each_from(899, (number, _) => found.push(number))
  expect found == [899] and Flash.read.calls.size == reads + 1
}
