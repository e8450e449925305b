import ./pages { Header }
import ./simulator { Chip, Damage }
import ./tests/support/chips

// Two blocks of three pages.
with Flash = Chip(chips.staggered())

// Each page's partner is 100 pages on.
fn Backup.add(edit self, originals: [Size]) {
  @make_room(originals.size)
  for page in originals {
    var bytes = [u8(0); 52]
    pages.seal(edit bytes, Header { kind: :records, address: page })
    @store(page, page + 100, bytes)
  }
}

fn Backup.can_load(self, page: Size) -> Bool {
  var bytes = [u8(0); 52]
  @reader().load_copy(page, edit bytes)?.address == page
}

// The area after a restart, where only these pages' copies are needed.
fn rescanned(stranded: [Size], geometry: Geometry = chips.staggered()) -> Backup {
  var bytes = [u8(0); 52]
  var backup = Backup.scan(geometry, edit bytes)
  backup.settle(page => if stranded.has(page) { :stranded } else { :released })
  backup
}

test "a copy is held until its own partner is written" {
  var backup = Backup.erased(Flash.geometry)
  backup.add([1, 2])
  backup.release(written: 101)
  expect not backup.can_load(1) and backup.can_load(2)
}

test "a block's room comes back only when its last copy is released" {
  var backup = Backup.erased(Flash.geometry)
  backup.add([1, 2, 3, 4])
  for partner in 101..=102 { backup.release(partner) }
  expect backup.room() == 2
  backup.release(103)
  expect backup.room() == 5
  backup.add([5, 6, 7, 8, 9])
  for page in 4..=9 { expect backup.can_load(page) }
}

test "all the room can be used at once, even if a block is partly written" {
  var backup = Backup.erased(Flash.geometry)
  backup.add([1])
  backup.release(101)
  backup.add([2, 3, 4, 5, 6, 7])
  expect backup.room() == 0 and Flash.erases(:backup) == 1
}

test "blocks take turns, and are erased no more often than they fill" {
  var backup = Backup.erased(Flash.geometry)
  for page in 0..18 {
    backup.add([u8(page)])
    expect backup.reader().places.get(page) == page % 6
    backup.release(page + 100)
  }

  expect Flash.erases(:backup) == 4
}

test "nothing is added to a block whose erase was interrupted" {
  var backup = Backup.erased(Flash.geometry)
  backup.add([1, 2])
  expect rescanned([2]).room() == 4
  Flash.cut_power(damage: Damage { remains: :half_done })
  expect Flash.erase(:backup, 0) fails :power_lost
  Flash.restart()
  expect rescanned([2]).room() == 3
}

fn gathered(stranded: [Size], geometry: Geometry = chips.staggered()) -> Backup {
  var bytes = [u8(0); 52]
  var backup = rescanned(stranded, geometry)
  backup.gather_stranded(edit bytes)
  backup
}

test "stranded copies are gathered in one block, and only once" {
  var backup = Backup.erased(Flash.geometry)
  backup.add([1, 2, 3, 4])
  for _ in 0..2 {
    backup = gathered([1, 4])
    expect backup.room() == 4 and backup.can_load(1) and backup.can_load(4)
    expect Flash.writes(:backup) == 5
  }
}

fn three_blocks() -> Geometry { Geometry { ..chips.staggered(), backup_blocks: 3 } }

test "stranded copies in two full blocks go to a third, even through a cut"
    with Flash = Chip(three_blocks()) {
  var backup = Backup.erased(three_blocks())
  backup.add([1, 2, 3, 4, 5, 6])
  Flash.cut_power(each(0..3), Damage { remains: each(simulator.Remains.all) })
  expect gathered([1, 4], three_blocks()) fails flash.Fault.power_lost
  Flash.restart()
  backup = gathered([1, 4], three_blocks())
  expect backup.copies.map(held => held.block) == [2, 2]
    and backup.can_load(1)
    and backup.can_load(4)
}

test "stranded copies stay where they are if there's no room to move them" {
  var backup = Backup.erased(Flash.geometry)
  backup.add([1, 2, 3, 4, 5, 6])
  backup = gathered([1, 4])
  expect backup.room() == 0 and backup.can_load(1) and backup.can_load(4)
}

test "a copy that has gone bad is reported, and isn't moved" {
  var backup = Backup.erased(Flash.geometry), bytes = [u8(0); 52]
  backup.add([1, 2, 3, 4])
  backup = rescanned([1, 4])
  held = copy backup.copies
  Flash.garble(:backup, 0)
  expect backup.gather_stranded(edit bytes) fails Problem.damaged(1)
  expect backup.copies == held and Flash.writes(:backup) == 4
}

test "an intact copy of some other page isn't believed" {
  var backup = Backup.erased(Flash.geometry), bytes = [u8(0); 52]
  backup.add([1])
  pages.seal(edit bytes, Header { kind: :records, address: 2 })
  Flash.erase(:backup, 0)
  Flash.write(:backup, 0, bytes)
  expect backup.reader().load_copy(1, edit bytes) is none
}
