// A small chip, and helpers for tests in which each record is one letter.

import ../../flash { Area, Fault, Flash, Geometry }
import ../../pairlog { Protection, RecordLog }
import ../../simulator { Chip, Damage, Remains }

// 0 is paired with 2, 1 with 4, 3 with 6, and 5 with 7.
pub const geometry = Geometry {
  page_size: 64,
  log_blocks: 4,
  pages_per_log_block: 8,
  backup_blocks: 2,
  pages_per_backup_block: 4,
  pairs: flash.staggered_pairs(8),
}

// A chip, and the log that's open on it.
pub data Device { chip: Chip, log: RecordLog }

// A page that doesn't read whole, and the bytes that it was meant to hold.
pub data TornPage { page: Size, bytes: List<u8> }

const nearly_done = Damage { remains: :done, ruins_partners: false }

// A chip whose power fails in its next write, whether or not an erase comes first.
data WriteCutter { chip: Chip, damage: Damage, cut_page: Size = 0 }

WriteCutter is Flash {
  fn read(self, area: Area, page: Size, edit into: [u8]) { into.copy_from(@chip.peek(area, page)) }

  fn write(edit self, area: Area, page: Size, bytes: [u8]) {
    @cut_page = page
    @chip.cut_power(0, @damage)
    with Flash = edit @chip { Flash.write(area, page, bytes) } catch fault {
      @chip.restart()
      fail fault
    }
  }

  fn erase(edit self, area: Area, block: Size) {
    with Flash = edit @chip { Flash.erase(area, block) }
  }
}

// Returns a record for each letter.
pub fn one_each(letters: [u8]) -> List<List<u8>> { letters.map(letter => List.filled(1, letter)) }

// These fill the log, as far as its reserve.
pub const a_to_x = "abcdefghijklmnopqrstuvwx"

pub const stray_bit = List.filled(63, u8(0xff)) + [0xfe]

pub fn Device.formatted(shape: Geometry = geometry) -> Device {
  var chip = Chip(shape)
  log = with Flash = edit chip { RecordLog.format(shape) }
  Device { chip, log }
}

pub fn Device.append(edit self, record: [u8]) {
  with Flash = edit @chip { @log.append(record) }
}

pub fn Device.commit(edit self, records: [List<u8>]) -> ignorable Protection {
  for record in records { @append(record) }
  with Flash = edit @chip { @log.commit() }
}

pub fn Device.commit_each(edit self, letters: [u8]) {
  for letter in letters { @commit([[letter]]) }
}

// Cuts the power in a commit, `after` this many writes and erases.
pub fn Device.cut_commit(edit self, record: [u8], damage: Damage, after: Size = 0) {
  @chip.cut_power(after, damage)
  expect @commit([record]) fails Fault.power_lost
  @chip.restart()
}

// Returns the next page to be written, in a log that has freed no blocks.
pub fn Device.next_page(self) -> Size {
  spent = @log.report()
  @chip.geometry.pages(:log) - spent.free_pages - spent.reserved_pages
}

// Cuts a commit's first write when it's nearly done, so that the page may read whole one day.
pub fn Device.tear(edit self, record: [u8]) -> TornPage {
  var cutter = WriteCutter { chip: @chip, damage: nearly_done }
  with Flash = edit cutter {
    @log.append(record)
    expect @log.commit() fails Fault.power_lost
  }

  @chip = cutter.chip
  @weaken(cutter.cut_page)
}

pub fn Device.trim(edit self, number: Int) -> ignorable Protection {
  with Flash = edit @chip { @log.trim(number) }
}

// Cuts the power in the write of a trim's page.
pub fn Device.cut_trim(edit self, number: Int, damage: Damage) {
  var cutter = WriteCutter { chip: @chip, damage }
  with Flash = edit cutter { expect @log.trim(number) fails Fault.power_lost }
  @chip = cutter.chip
}

pub fn Device.tear_trim(edit self, number: Int) -> TornPage {
  page = @next_page()
  @cut_trim(number, nearly_done)
  @weaken(page)
}

pub fn Device.vacate(edit self) -> Size {
  with Flash = edit @chip { @log.vacate() }
}

fn Device.weaken(edit self, page: Size) -> TornPage {
  torn = TornPage { page, bytes: @chip.peek(:log, page) }
  @chip.garble(:log, page)
  torn
}

pub fn Device.heal(edit self, torn: TornPage) { @chip.poke(:log, torn.page, torn.bytes) }

// Opens the log again, and returns its records.
pub fn Device.open(edit self) -> List<List<u8>> {
  shape = copy @chip.geometry
  with Flash = edit @chip {
    @log = RecordLog.open(shape)
    @log.records()
  }
}

// Makes a page of the log area read as erased, though it can't be written again.
pub fn Device.blank(edit self, page: Size) {
  @chip.poke(:log, page, List.filled(@chip.geometry.page_size, u8(0xff)))
}

// Cuts the power in a format, `after` this many erases.
pub fn Device.cut_format(edit self, after: Size, remains: Remains) {
  shape = copy @chip.geometry
  @chip.cut_power(after, Damage { remains })
  with Flash = edit @chip { expect RecordLog.format(shape) fails Fault.power_lost }
  @chip.restart()
}

// Returns the records that a rescue gives, and the number of gaps.
pub fn Device.rescue(edit self) -> (List<List<u8>>, Int) {
  shape = copy @chip.geometry
  earlier = @changes()
  var found = List<List<u8>>()
  gaps = with Flash = edit @chip { RecordLog.rescue(shape, record => found.push(record)) }
  expect @changes() == earlier
  (found, gaps)
}

pub fn Device.changes(self) -> Int {
  Area.all.sum(area => @chip.writes(area) + @chip.erases(area))
}

// Returns the first number and the next.
pub fn Device.numbers(self) -> (Int, Int) { (@log.first_number(), @log.next_number()) }

// Returns what `each_from` gives, such as "3d 4e".
pub fn Device.read_from(edit self, from: Int) -> Text {
  var found = List<Text>()
  with Flash = edit @chip {
    @log.each_from(from, (number, record) => found.push("{number}{record.utf8_lossy()}"))
  }

  found.join(" ")
}
