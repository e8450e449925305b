import ./chips
import ./simulator { Chip }

// Two blocks of three pages.
with Flash = Chip(chips.staggered())

// Each page's partner is 100 pages on, and its bytes are its number.
fn Backup.add(edit self, originals: [u8]) {
  @make_room(originals.size)
  for page in originals { @store(page, Int(page) + 100, [page; 32]) }
}

fn Backup.first_byte(self, page: Size) -> u8? {
  var bytes = [u8(0); 32]
  Flash.read(:backup, try @find(page), edit bytes)
  bytes[0]
}

test "a copy is held until its own partner is written" {
  var area = Backup.erased(Flash.geometry)
  area.add([1, 2])
  area.release(written: 101)
  expect area.first_byte(1) is none and area.first_byte(2) == 2
}

test "a block's room comes back only when its last copy is released" {
  var area = Backup.erased(Flash.geometry)
  area.add([1, 2, 3, 4])
  for partner in 101..=102 { area.release(partner) }
  expect area.room() == 2
  area.release(103)
  expect area.room() == 5
  area.add([5, 6, 7, 8, 9])
  for page in 4..=9 { expect area.first_byte(page) == u8(page) }
}

test "all the room can be used at once, even if a block is partly written" {
  var area = Backup.erased(Flash.geometry)
  area.add([1])
  area.release(101)
  area.add([2, 3, 4, 5, 6, 7])
  expect area.room() == 0 and Flash.erases(:backup) == 1
}

test "blocks take turns, and are erased no more often than they fill" {
  var area = Backup.erased(Flash.geometry)
  for page in 0..18 {
    area.add([u8(page)])
    expect area.find(page) == page % 6
    area.release(page + 100)
  }

  expect Flash.erases(:backup) == 4
}
