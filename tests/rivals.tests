// Failed commits that follow the same commit are rivals, since any of them may come to read whole.

import ../flash { Flash, Geometry }
import ../pairlog { Problem }
import ../simulator { Damage }
import ./support/chips
import ./support/letters { Device, TornPage, one_each }

// Commits a, and then tears x and y.
fn Device.tear_rivals(edit self) -> (TornPage, TornPage) {
  @commit_each("a")
  x = @tear("x")
  expect @open() == ["a"]
  (x, @tear("y"))
}

test "a commit that follows the earlier rival settles it" {
  var device = Device.formatted()
  (x, y) = device.tear_rivals()
  device.heal(x)
  expect device.open() == ["a", "x"]
  device.commit_each("b")
  device.heal(y)
  expect device.open() == ["a", "x", "b"]
  expect device.rescue() == (["a", "x", "b"], 0)
}

test "a commit that follows the later rival settles it" {
  var device = Device.formatted()
  (x, y) = device.tear_rivals()
  device.heal(y)
  expect device.open() == ["a", "y"]
  device.commit_each("b")
  device.heal(x)
  expect device.open() == ["a", "y", "b"]
}

test "until a commit settles them, the latest of several rivals wins" {
  var device = Device.formatted()
  (x, y) = device.tear_rivals()
  device.heal(x)
  expect device.open() == ["a", "x"]
  device.heal(y)
  expect device.open() == ["a", "y"]
}

test "a commit of nothing doesn't settle a failed commit" {
  var device = Device.formatted()
  device.commit_each("a")
  x = device.tear("x")
  expect device.open() == ["a"]
  expect device.commit([]) == :not_needed
  device.heal(x)
  expect device.open() == ["a", "x"] and device.numbers() == (0, 2)
}

// Tears a trim, and then x. The trim heals, and `open` returns it.
fn Device.tear_trim_and_rival(edit self, number: Int) -> TornPage {
  trim = @tear_trim(number)
  _ = @open()
  x = @tear("x")
  @heal(trim)
  _ = @open()
  expect @log.first_number() == number
  x
}

test "a later rival takes a failed trim's place, unless the blocks that it needs have been reused" {
  var device = Device.formatted()
  device.commit_each("abcdefghijklmnopqr")
  x = device.tear_trim_and_rival(18)

  // The unfinished commit stops in the trim's block, in x's reserve, or in a freed block.
  page_count: Size = each(2, 9, 15)
  device.append(List.filled(24 * page_count, u8('y')))
  device.heal(x)
  expected = one_each(if page_count < 15 { "abcdefghijklmnopqrx" } else { "" })
  expect device.rescue() == (expected, 0) and device.open() == expected

  device.trim(device.log.next_number())
  device.commit_each("z")
  expect device.open() == ["z"]
}

// The first y starts x's reserve, and its padding ruins it. The last erases a freed block.
test "padding is enough to show that a failed trim's rival was passed over" {
  var device = Device.formatted(Geometry {
    ..chips.paired([(0, 1)]),
    page_size: 64,
    log_blocks: 3,
    pages_per_log_block: 4,
  })

  device.commit_each("abcd")
  x = device.tear_trim_and_rival(4)
  device.cut_commit("y", Damage { remains: :done }, after: 2)
  for _ in 0..3 {
    _ = device.open()
    device.cut_commit("y", Damage {})
  }

  device.heal(x)
  expect device.open().is_empty() and device.numbers() == (4, 4)
}

// The cuts can strand a copy in each backup block, so that packing them needs the one that's freed.
test "open doesn't erase a copy that a failed trim's rival would need" {
  shape = Geometry { ..letters.geometry, backup_blocks: 3, pages_per_backup_block: 2 }
  var device = Device.formatted(shape)
  cut_pages = [2, each(9..16), each(17..21)]
  var in_first_block = 0
  while device.next_page() < 21 {
    if cut_pages.has(device.next_page()) {
      device.cut_commit("!", Damage {})
      _ = device.open()
    } else {
      in_first_block += Int(device.next_page() < 8)
      device.commit_each("a")
    }
  }

  saved = device.open()
  if device.log.report().free_pages < 2 { return }

  x = device.tear_trim_and_rival(in_first_block)
  device.heal(x)
  expect device.open() == saved + one_each("x")
}

// Strands a's only good copy. The first seven letters fill its block.
fn with_stranded_copy() -> Device {
  var device = Device.formatted()
  device.commit_each("ab")
  device.cut_commit("!", Damage {})
  _ = device.open()
  device.commit_each("cdefghi")
  device
}

test "vacate doesn't erase a copy that a failed trim's rival would need" {
  var device = with_stranded_copy()
  x = device.tear_trim_and_rival(7)
  if each(false, true) { _ = device.open() }
  changes = device.changes()
  expect device.vacate() fails Problem.unsettled_trim
  expect device.changes() == changes
  device.heal(x)
  expect device.open() == one_each("abcdefghix")
}

test "vacate doesn't erase a copy that's needed by a torn commit that follows a trim's rival" {
  var device = with_stranded_copy()
  x = device.tear_trim_and_rival(7)
  y = device.tear("y")
  device.heal(x)
  _ = device.open()
  z = device.tear("z")
  device.heal(y)
  expect device.open() == one_each("hiy")
  expect device.vacate() fails Problem.unsettled_trim
  device.heal(z)
  expect device.open() == one_each("abcdefghixz")
}

test "vacate works once a commit or a trim has settled the failed trim" {
  var device = with_stranded_copy()
  x = device.tear_trim_and_rival(7)
  is_trim = each(false, true)
  if is_trim { device.trim(8) } else { device.commit_each("j") }
  if each(false, true) { _ = device.open() }
  _ = device.vacate()
  device.heal(x)
  expect device.open() == one_each(if is_trim { "i" } else { "hij" })
}

test "vacate needn't wait if a trim's rival can do without the freed copies" {
  var device = Device.formatted()
  device.commit_each("ab")
  device.cut_commit("!", Damage { ruins_partners: false })
  _ = device.open()
  device.commit_each("cdefghi")
  x = device.tear_trim_and_rival(7)
  expect device.vacate() == 1
  device.heal(x)
  expect device.open() == one_each("abcdefghix")
}

test "vacate needn't wait if the commit that follows a trim shows that it had no rival" {
  var device = with_stranded_copy()
  device.trim(7)
  device.commit_each("jk")
  x = device.tear("x")
  _ = device.open()
  expect device.vacate() == 1
  device.heal(x)
  expect device.open() == one_each("hijkx")
}

test "vacate needn't wait once commits have settled a trim, though a torn page lies just after it" {
  var device = with_stranded_copy()
  device.trim(7)
  device.cut_commit("y", Damage {})
  _ = device.open()
  device.commit_each("pq")
  device.cut_commit("z", Damage {})
  expect device.open() == one_each("hipq") and device.log.report().stranded_copies == 0
  _ = device.vacate()
  expect device.open() == one_each("hipq")
}

test "a dropped trim doesn't hide decay, or the commit that replaced it" {
  var device = Device.formatted()
  device.commit_each("abcdefghij")
  trim = device.tear_trim(10)
  _ = device.open()
  device.commit_each("x")
  device.heal(trim)
  device.chip.garble(:log, 2)
  expect device.open() fails Problem.damaged(3)
  expect device.rescue() == (one_each("abdefghijx"), 1)
}

test "a dropped trim doesn't hide decay, even if a later commit was torn" {
  var device = Device.formatted()
  device.commit_each("abc")
  trim = device.tear_trim(2)
  _ = device.open()
  device.commit_each("d")
  _ = device.tear("e")
  expect device.open() == one_each("abcd")
  device.heal(trim)
  device.chip.garble(:log, 0)
  device.chip.garble(:backup, 0)
  expect device.open() fails Problem.damaged(1)
  expect device.rescue() == (one_each("bcd"), 1)
}

test "a commit that was torn beyond a block that has since decayed can't outrank later ones" {
  var device = Device.formatted()
  device.commit_each("abcdefghijklmnop")
  _ = device.vacate()
  (is_trim, later) = each((true, "YZ"), (false, "ABCDEFGH"))
  torn = if is_trim { device.tear_trim(16) } else { device.tear("x") }
  expect torn.page == 16 and device.open() == one_each("abcdefghijklmnop")
  for page in 8..16 { device.chip.garble(:log, page) }
  expect device.open() == one_each("abcdefgh")

  device.commit_each(later)
  is_erased = device.chip.peek(:log, 16).all(byte => byte == 0xff)
  if not is_erased { device.heal(torn) }
  expected = one_each("abcdefgh" + later)
  expect device.open() == expected and device.numbers() == (0, expected.size)
  expect device.rescue() == (expected, 0)
}

test "a dropped trim stays dropped if the commit that replaced it decays, but leaves a trace" {
  var device = Device.formatted(Geometry { ..letters.geometry, backup_blocks: 0 })
  device.commit_each("abcd")
  trim = device.tear_trim(2)
  _ = device.open()

  // This has pages 12 and 13, and pads to the end of the block.
  device.commit([List.filled(40, u8('x'))])
  device.heal(trim)
  (first, last) = each((12, 12), (13, 15), (12, 14))
  for page in first..=last { device.chip.garble(:log, page) }
  expect device.rescue() == (one_each("abcd"), 0) and device.open() == one_each("abcd")
}

// This is rule 16's exception. The chip looks just as it would if d's commit had been cut.
test "a dropped trim takes effect if the commit that replaced it decays without trace" {
  var device = Device.formatted()
  device.commit_each("abc")
  trim = device.tear_trim(2)
  _ = device.open()
  expect trim.page == 3 and device.commit(["d"]) == :not_needed
  device.chip.garble(:log, 4)
  device.heal(trim)
  expect device.rescue() == (["c"], 0)
  expect device.open() == ["c"] and device.numbers() == (2, 3)
}

test "a trim that was torn a lap on can't outrank later commits, if decay leaves only an old copy" {
  var device = Device.formatted(Geometry { ..letters.geometry, log_blocks: 2, backup_blocks: 4 })
  device.commit_each("abcdefgh")
  device.trim(8)
  device.commit_each("ijklmno")
  device.cut_trim(15, Damage { remains: :done })
  trim = TornPage { page: 0, bytes: device.chip.peek(:log, 0) }
  for page in [0, 8, 9, 10, 11, 12, 13, 14, 15] { device.chip.garble(:log, page) }
  for page in 1..8 { device.chip.garble(:backup, page) }
  expect device.open() == ["a"]

  device.commit_each("y")
  device.heal(trim)
  expect device.open() == ["a", "y"] and device.rescue() == (["a", "y"], 0)
}

test "a damaged log doesn't fall back on a trim that it only ever went on without" {
  var device = Device.formatted(Geometry { ..letters.geometry, pairs: [] })
  device.commit_each("abc")
  trim = device.tear_trim(2)
  _ = device.open()
  x = device.tear("x")
  _ = device.open()
  device.commit([List.filled(40, u8('y'))])
  for torn in [trim, x] { device.heal(torn) }
  for page in [0, 6] { device.chip.garble(:log, page) }
  expect device.open() fails Problem.damaged(1)
  expect device.rescue() == (one_each("bcx"), 1)
}
