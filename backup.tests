import ./chips
import ./pages { Header }
import ./simulator { Chip, Damage }

// Two blocks of three pages.
with Flash = Chip(chips.staggered())

// Each page's partner is 100 pages on.
fn Backup.add(edit self, originals: [Size]) {
  @make_room(originals.size)
  for page in originals {
    var bytes = [u8(0); 52]
    pages.seal(edit bytes, Header { kind: :records, address: page })
    @store(page, page + 100, bytes)
  }
}

fn Backup.can_load(self, page: Size) -> Bool {
  var bytes = [u8(0); 52]
  @reader().load_copy(page, edit bytes)?.address == page
}

// The area after a restart, where only these pages' copies are needed.
fn rescanned(stranded: [Size], geometry: Geometry = chips.staggered()) -> Backup {
  var bytes = [u8(0); 52]
  var area = Backup.scan(geometry, edit bytes)
  area.settle(page => if stranded.has(page) { :stranded } else { :released })
  area
}

test "a copy is held until its own partner is written" {
  var area = Backup.erased(Flash.geometry)
  area.add([1, 2])
  area.release(written: 101)
  expect not area.can_load(1) and area.can_load(2)
}

test "a block's room comes back only when its last copy is released" {
  var area = Backup.erased(Flash.geometry)
  area.add([1, 2, 3, 4])
  for partner in 101..=102 { area.release(partner) }
  expect area.room() == 2
  area.release(103)
  expect area.room() == 5
  area.add([5, 6, 7, 8, 9])
  for page in 4..=9 { expect area.can_load(page) }
}

test "all the room can be used at once, even if a block is partly written" {
  var area = Backup.erased(Flash.geometry)
  area.add([1])
  area.release(101)
  area.add([2, 3, 4, 5, 6, 7])
  expect area.room() == 0 and Flash.erases(:backup) == 1
}

test "blocks take turns, and are erased no more often than they fill" {
  var area = Backup.erased(Flash.geometry)
  for page in 0..18 {
    area.add([u8(page)])
    expect area.reader().places.get(page) == page % 6
    area.release(page + 100)
  }

  expect Flash.erases(:backup) == 4
}

test "nothing is added to a block whose erase was interrupted" {
  var area = Backup.erased(Flash.geometry)
  area.add([1, 2])
  expect rescanned([2]).room() == 4
  Flash.cut_power(damage: Damage { remains: :half_done })
  expect Flash.erase(:backup, 0) fails :power_lost
  Flash.restart()
  expect rescanned([2]).room() == 3
}

fn gathered(stranded: [Size], geometry: Geometry = chips.staggered()) -> Backup {
  var bytes = [u8(0); 52]
  var area = rescanned(stranded, geometry)
  area.gather_stranded(edit bytes)
  area
}

test "stranded copies are gathered in one block, and only once" {
  var area = Backup.erased(Flash.geometry)
  area.add([1, 2, 3, 4])
  for _ in 0..2 {
    area = gathered([1, 4])
    expect area.room() == 4 and area.can_load(1) and area.can_load(4)
    expect Flash.writes(:backup) == 5
  }
}

fn three_blocks() -> Geometry { Geometry { ..chips.staggered(), backup_blocks: 3 } }

test "stranded copies in two full blocks go to a third, even through a cut"
    with Flash = Chip(three_blocks()) {
  var area = Backup.erased(three_blocks())
  area.add([1, 2, 3, 4, 5, 6])
  Flash.cut_power(each(0..3), Damage { remains: each(simulator.Remains.all) })
  expect gathered([1, 4], three_blocks()) fails flash.Fault.power_lost
  Flash.restart()
  area = gathered([1, 4], three_blocks())
  expect area.copies.map(held => held.block) == [2, 2] and area.can_load(1) and area.can_load(4)
}

test "stranded copies stay where they are if there's no room to move them" {
  var area = Backup.erased(Flash.geometry)
  area.add([1, 2, 3, 4, 5, 6])
  area = gathered([1, 4])
  expect area.room() == 0 and area.can_load(1) and area.can_load(4)
}

test "a copy that has gone bad is reported, and isn't moved" {
  var area = Backup.erased(Flash.geometry), bytes = [u8(0); 52]
  area.add([1, 2, 3, 4])
  area = rescanned([1, 4])
  held = copy area.copies
  Flash.garble(:backup, 0)
  expect area.gather_stranded(edit bytes) fails Problem.damaged(1)
  expect area.copies == held and Flash.writes(:backup) == 4
}

test "an intact copy of some other page isn't believed" {
  var area = Backup.erased(Flash.geometry), bytes = [u8(0); 52]
  area.add([1])
  pages.seal(edit bytes, Header { kind: :records, address: 2 })
  Flash.erase(:backup, 0)
  Flash.write(:backup, 0, bytes)
  expect area.reader().load_copy(1, edit bytes) is none
}
