// `vacate` hands the backup area over, erased, for a boot loader to use.

import random
import ../flash { Fault, Flash, Geometry }
import ../pairlog { Problem, RecordLog }
import ../pages { Header }
import ../simulator { Chip, Damage, Remains }
import ./support/letters { Device, a_to_x, one_each }

fn Device.is_vacant(self) -> Bool {
  every page in 0..@chip.geometry.pages(:backup) {
    @chip.peek(:backup, page).all(byte => byte == 0xff)
  }
}

// Returns those three of the report's counts of pages.
fn Device.record_padding_free(self) -> (Int, Int, Int) {
  spent = @log.report()
  (spent.record_pages, spent.padding_pages, spent.free_pages)
}

fn Device.writes(self) -> Int { @chip.writes(:log) + @chip.writes(:backup) }

fn Device.expect_refusal(edit self, expected: Problem) {
  earlier = (@changes(), @log.report())
  _ = @vacate() catch Problem(problem) {
    expect problem == expected and (@changes(), @log.report()) == earlier
    return
  }

  panic("vacate wasn't refused")
}

test "vacate pads past the partner that a copy waits for, and the log can go on" {
  var device = Device.formatted()
  device.commit_each("a")
  expect device.vacate() == 2 and device.is_vacant()
  spent = device.log.report()
  expect device.record_padding_free() == (1, 2, 21)
    and spent.waiting_copies == 0
    and spent.backup_room == 8

  writes = device.writes()
  expect device.vacate() == 0 and device.writes() == writes
  expect device.commit(["b"]) == :copies(1) and device.read_from(1) == "1b"
  expect device.open() == ["a", "b"]
}

type Rubbish = fives | zeros | noise | blank

test "whatever the boot loader leaves in the area, the log opens and uses it again" {
  var device = Device.formatted(), rng = random.new(0)
  device.commit_each("abcd")
  expect device.vacate() == 3

  // These are real writes, so even a page that looks erased can't be written again.
  rubbish = each(Rubbish.all)
  for page in 0..8 {
    bytes = match rubbish {
      :fives => List.filled(64, u8(0x55))
      :zeros => List.filled(64, u8(0))
      :noise => rng.bytes(64)
      :blank => List.filled(64, u8(0xff))
    }

    with Flash = edit device.chip { Flash.write(:backup, page, bytes) }
  }

  expect device.open() == one_each("abcd") and device.record_padding_free() == (4, 3, 17)
  expect device.commit(["e"]) == :not_needed
  expect device.commit(["f"]) == :copies(1)
  expect device.open() == one_each("abcdef")
}

test "with no copy waiting, vacate writes nothing, and still erases each backup block"
    with Flash = Chip(letters.geometry) {
  var log = RecordLog.format(letters.geometry)
  for records in ["", "abcdefgh"] {
    for record in one_each(records) {
      log.append(record)
      _ = log.commit()
    }

    (writes, erases) = (Flash.write.calls.size, Flash.erase.calls.size)
    expect log.vacate() == 0 and Flash.write.calls.size == writes
    expect Flash.erase.calls[erases..].map(call => (call.args.area, call.args.block))
      == [(:backup, 0), (:backup, 1)]
  }
}

test "vacate is refused while records await a commit" {
  var device = Device.formatted()
  device.commit_each("a")
  device.append(each("b", ""))
  device.expect_refusal(:uncommitted)
  device.commit([])
  expect device.vacate() == 3
}

test "vacate can fill the log, and works on a full one and after a trim" {
  var device = Device.formatted()
  device.commit_each(a_to_x[..22])
  expect device.vacate() == 2
  expect device.commit(["w"]) fails Problem.full
  expect device.vacate() == 0
  expect device.trim(8) == :copies(1)
  expect device.vacate() == 2
  if each(false, true) { _ = device.open() }

  with Flash = edit device.chip { expect device.log.records() == one_each(a_to_x[8..22]) }
  expect device.numbers() == (8, 22)
  expect device.record_padding_free() == (15, 4, 5) and device.log.report().reserved_pages == 8
}

test "a cut in vacate's erase stops the log, and the next vacate finishes the job" {
  var device = Device.formatted()
  device.commit_each("abcd")
  device.chip.cut_power(after: each(3, 4), Damage { remains: each(Remains.all) })
  expect device.vacate() fails Fault.power_lost
  expect device.log.report() fails Problem.needs_recovery
  device.chip.restart()
  expect device.open() == one_each("abcd")
  expect device.vacate() == 0 and device.is_vacant()
}

test "a cut in vacate's padding erases no copy, so it loses no record" {
  var device = Device.formatted()
  device.commit_each("abcd")
  erases = device.chip.erases(:backup)
  device.chip.cut_power(after: each(0..3), Damage { remains: each(Remains.all) })
  expect device.vacate() fails Fault.power_lost
  expect device.log.report() fails Problem.needs_recovery
  device.chip.restart()
  expect device.chip.erases(:backup) == erases and device.open() == one_each("abcd")
}

test "vacate is refused while a copy is stranded, until a trim frees that block" {
  var device = Device.formatted()
  device.commit_each("ab")
  device.cut_commit("c", Damage { ruins_partners: each(true, false) })
  _ = device.open()
  device.expect_refusal(:stranded)
  expect device.open() == ["a", "b"]

  device.commit_each("cdefgh")
  device.trim(6)
  device.expect_refusal(:stranded)
  device.trim(7)
  if each(false, true) { _ = device.open() }
  expect device.vacate() == 2 and device.is_vacant()
  expect device.open() == ["h"]
}

test "vacate is refused while a copy is stranded, even if no record is kept" {
  var device = Device.formatted()
  device.commit_each("ab")
  device.cut_commit("c", Damage {})
  _ = device.open()
  device.trim(2)
  expect device.numbers() == (2, 2)
  device.expect_refusal(:stranded)
}

test "vacate keeps a released copy that open found to be needed after all" {
  var device = Device.formatted()
  device.commit_each("abc")
  device.chip.garble(:log, 0)
  _ = device.open()
  device.expect_refusal(:stranded)
  expect device.open() == one_each("abc")
}

test "vacate doesn't pad into the reserve for a copy of a page that the log hasn't reached" {
  var device = Device.formatted(), bytes = [u8(0); 64]
  device.commit_each(a_to_x)
  pages.seal(edit bytes, Header { kind: :padding, address: 24, commit_start: 24 })
  device.chip.poke(:backup, 0, bytes)
  expect device.open() == one_each(a_to_x)
  device.expect_refusal(:stranded)
}

test "a chip with no backup area, or no log area, can be vacated" {
  var device = Device.formatted(Geometry { ..letters.geometry, backup_blocks: 0 })
  device.commit_each("a")
  expect device.vacate() == 0 and device.open() == ["a"]

  device = Device.formatted(Geometry { ..letters.geometry, log_blocks: 0 })
  expect device.vacate() == 0 and device.chip.erases(:backup) == 2 + 2
}
