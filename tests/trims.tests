// A trim drops the oldest records, and frees their blocks for the log to go round through.

import ../flash { Flash, Geometry }
import ../pairlog { Problem, RecordLog }
import ../simulator { Chip, Damage }
import ./support/letters { Device, a_to_x, one_each }

// Returns those four of the report's counts of pages.
fn Device.trimmed_record_free_reserved(self) -> (Int, Int, Int, Int) {
  spent = @log.report()
  (spent.trimmed_pages, spent.record_pages, spent.free_pages, spent.reserved_pages)
}

test "a trim drops part of a commit, and a refused one changes nothing" {
  var device = Device.formatted()
  device.commit_each("a")
  device.commit(["b", "c", "d"])
  device.commit_each("e")
  expect device.trim(2) == :copies(1)
  if each(false, true) { _ = device.open() }

  with Flash = edit device.chip { expect device.log.records() == one_each("cde") }
  expect device.read_from(0) == "2c 3d 4e"
    and device.trimmed_record_free_reserved() == (1, 3, 20, 8)
  expect device.rescue() == (one_each("cde"), 0)

  changes = device.changes()
  for number in [Int.min_value(), 1, 2] { expect device.trim(number) == :not_needed }
  expect device.trim(6) fails Problem.no_such_record
  device.append("f")
  for number in [0, 3, 9] { expect device.trim(number) fails Problem.uncommitted }
  expect device.changes() == changes

  device.commit([])
  expect device.read_from(0) == "2c 3d 4e 5f"
}

test "a trim of a full log has to free a block" {
  var device = Device.formatted()
  device.commit_each(a_to_x)
  expect device.commit_each("y") fails Problem.full
  expect device.trim(7) fails Problem.full
  expect device.trim(0) == :not_needed
  expect device.trim(8) == :copies(1) and device.trimmed_record_free_reserved() == (0, 17, 7, 8)
  device.commit_each("ABCDEFG")
  expect device.commit_each("H") fails Problem.full
  expect device.open() == one_each(a_to_x[8..] + "ABCDEFG") and device.numbers() == (8, 31)
}

test "a log with no records left keeps its numbering until a format" {
  var device = Device.formatted()
  device.commit_each("abc")
  device.trim(3)
  erases = device.chip.erases(:log)
  expect device.open().is_empty() and device.numbers() == (3, 3)
  expect device.chip.erases(:log) == erases
  device.commit_each("d")
  expect device.read_from(0) == "3d"

  device.log = with Flash = edit device.chip { RecordLog.format(letters.geometry) }
  expect device.numbers() == (0, 0)
  expect device.open().is_empty() and device.numbers() == (0, 0)
}

test "a trim that drops no record is still saved if it frees a block" {
  var device = Device.formatted()
  device.commit_each("abcdefg")
  device.trim(7)
  device.commit_each("h")
  expect device.trimmed_record_free_reserved() == (7, 2, 15, 8)
  expect device.trim(each(0, 7)) == :copies(1)
    and device.trimmed_record_free_reserved() == (0, 2, 22, 8)
  expect device.open() == ["h"] and device.numbers() == (7, 8)
}

test "a full log can be trimmed after more cut tries than its reserve has pages" {
  var device = Device.formatted()
  device.commit_each(a_to_x)
  for _ in 0..20 {
    device.cut_trim(8, Damage { remains: :garbled })
    expect device.open() == one_each(a_to_x)
    expect device.trimmed_record_free_reserved() == (0, 24, 0, 7)
      and device.log.report().spoiled_pages == 1
  }

  device.trim(8)
  expect device.trimmed_record_free_reserved() == (0, 17, 7, 8)
  expect device.open() == one_each(a_to_x[8..])
}

test "a stranded copy is released when its block is freed, and no sooner" {
  var device = Device.formatted()
  device.commit_each("ab")
  device.cut_commit("c", Damage {})
  _ = device.open()
  expect device.log.report().stranded_copies == 1
  device.commit_each("cdefgh")
  device.trim(6)
  if each(false, true) { _ = device.open() }
  expect device.log.report().stranded_copies == 1
  device.trim(7)
  expect device.log.report().stranded_copies == 0
  expect device.open() == ["h"] and device.log.report().stranded_copies == 0
}

test "the log goes round the chip, and erases each block once a lap"
    with Flash = Chip(letters.geometry) {
  var log = RecordLog.format(letters.geometry), rescued = List<List<u8>>()
  for count in 1..=1000 {
    log.append([a_to_x[count % 24]])
    expect log.commit() is not :padding(_)
    if count % 10 == 0 {
      expect log.trim(count - 3) is not :padding(_)
      log = RecordLog.open(letters.geometry)
    }
  }

  expect (log.first_number(), log.next_number()) == (997, 1000) and Flash.writes(:log) == 1100
  expect RecordLog.rescue(letters.geometry, record => rescued.push(record)) == 0
  expect rescued == one_each("opq")
  for block in 0..4 {
    erases = Flash.erase.calls.count(call => call.args.area is :log and call.args.block == block)
    expect erases <= 1 + 35  // The first is the format's.
  }
}

type Harm = garbled | blank | stray_bit

test "damage only matters from the log's beginning on" {
  var device = Device.formatted()
  device.commit_each("abcdefghij")
  device.trim(3)
  device.commit_each("k")
  if each(false, true) { device.blank(2) } else { device.chip.garble(:log, 2) }
  device.chip.poke(:log, 28, letters.stray_bit)
  expect device.open() == one_each("defghijk") and device.rescue() == (one_each("defghijk"), 0)

  device.chip.garble(:log, 4)
  expect device.open() fails Problem.damaged(_)
  expect device.rescue() == (one_each("dfghijk"), 1)
}

test "on any lap, the log outlives damage to every page that's trimmed or in an unused block" {
  var device = Device.formatted()
  count = each(3..40)
  for number in 1..=count {
    device.commit_each("a")
    device.trim(number - 2)
  }

  spent = device.log.report()
  end = device.chip.writes(:log)
  harm = each(Harm.all)
  for page in end.round_up(8)..end - spent.record_pages + 32 {
    match harm {
      :garbled => device.chip.garble(:log, page % 32)
      :blank => device.blank(page % 32)
      :stray_bit => device.chip.poke(:log, page % 32, letters.stray_bit)
    }
  }

  expect device.rescue() == (["a", "a"], 0) and device.open() == ["a", "a"]
  for number in count..count + 20 {
    device.commit_each("b")
    device.trim(number)
  }

  expect device.open() == ["b"] and device.numbers() == (count + 19, count + 20)
}

test "a log whose first commit is lost is damaged, and a rescue counts the gap" {
  var device = Device.formatted()
  device.commit_each("abcdefghij")
  device.trim(4)
  device.chip.garble(:log, 4)
  expect device.open() fails Problem.damaged(5)
  expect device.rescue() == (one_each("fghij"), 1)
}

test "records that decay while the log is open can still be trimmed" {
  var device = Device.formatted()
  device.commit_each(a_to_x)
  for page in 0..24 { device.chip.garble(:log, page) }
  device.trim(24)
  device.commit_each("y")
  expect device.open() == ["y"] and device.numbers() == (24, 25)
}

test "a trim that decays is dropped if it's the newest commit, and is otherwise damage" {
  var device = Device.formatted()
  device.commit_each("abcd")
  device.trim(2)
  is_newest = each(true, false)
  if not is_newest { device.commit_each("e") }
  device.chip.garble(:log, 4)
  if is_newest {
    expect device.open() == one_each("abcd")
  } else {
    expect device.open() fails Problem.damaged(5)
    expect device.rescue() == (one_each("abcde"), 1)
  }
}

test "a failed trim may come back, until a later commit succeeds" {
  var device = Device.formatted()
  device.commit_each("abc")
  torn = device.tear_trim(2)
  expect device.open() == one_each("abc")
  is_settled = each(true, false)
  if is_settled { device.commit_each("d") }
  device.heal(torn)
  expect device.open() == one_each(if is_settled { "abcd" } else { "c" })
}

test "a chip with one log block drops records, but frees nothing" {
  var device = Device.formatted(Geometry { ..letters.geometry, log_blocks: 1 })
  device.commit_each("abcdef")
  device.trim(6)
  expect device.trimmed_record_free_reserved() == (6, 1, 1, 0)
  device.commit_each("g")
  expect device.trim(7) fails Problem.full
  expect device.trim(6) == :not_needed and device.open() == ["g"]
}

test "a chip with no log blocks has nothing to trim" {
  var device = Device.formatted(Geometry { ..letters.geometry, log_blocks: 0 })
  expect device.open().is_empty() and device.trim(0) == :not_needed
  expect device.commit_each("a") fails Problem.full
}
