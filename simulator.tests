import sim
import tasks
import ./tests/support/chips

with Flash = Chip(chips.staggered())

const sevens: [u8; 52] = [7; 52]

fn holds(area: Area, page: Size, expected: [u8]) -> Bool {
  var bytes = [u8(0); 52]
  Flash.read(area, page, edit bytes)
  bytes[..] == expected
}

fn intact_pages(area: Area, count: Size) -> List<Int> {
  List.filled_by(count, page => Int(page)).filter(page => holds(area, page, sevens))
}

test "an interrupted write ruins its partner and no other page" {
  for page in 0..12 { Flash.write(:log, page, sevens) }
  Flash.cut_power()
  expect Flash.write(:log, 12, sevens) fails :power_lost
  expect holds(:log, 0, sevens) fails :power_lost
  Flash.restart()
  expect intact_pages(:log, 13) == [0, 1, 2, 3, 4, 5, 6, 7, 8, 10, 11]
}

test "pages of the backup area have no partners" {
  Flash.cut_power(after: 2)
  for page in 0..2 { Flash.write(:backup, page, sevens) }
  expect Flash.write(:backup, 2, sevens) fails :power_lost
  Flash.restart()
  expect intact_pages(:backup, 3) == [0, 1] and Flash.writes(:backup) == 3
}

test "an erase clears one block, which can then be written again" {
  for page in 0..10 { Flash.write(:log, page, sevens) }
  Flash.erase(:log, 0)
  Flash.write(:log, 0, sevens)
  expect intact_pages(:log, 10) == [0, 8, 9] and holds(:log, 7, [erased_byte; 52])
}

test "an interrupted erase can leave some pages as they were" {
  for page in 0..8 { Flash.write(:log, page, sevens) }
  Flash.cut_power(damage: Damage { remains: :half_done })
  expect Flash.erase(:log, 0) fails :power_lost
  Flash.restart()
  expect intact_pages(:log, 8) == [4, 5, 6, 7]
}

fn write_after_first(page: Size, size: Size = 52) {
  with Flash = Chip(chips.staggered()) {
    Flash.write(:log, 0, sevens)
    Flash.write(:log, page, List.filled(size, u8(7)))
  }
}

test "writing a page twice or out of order panics" {
  sim.allow_panics(1)
  page: Size = each(0, 2)
  expect tasks.isolated(() => write_after_first(page)) fails tasks.StopReport { .. }
}

test "writing more or less than a page panics" {
  sim.allow_panics(1)
  size: Size = each(51, 53)
  expect tasks.isolated(() => write_after_first(1, size)) fails tasks.StopReport { .. }
}
