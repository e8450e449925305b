// Failed commits that follow the same commit are rivals, since any of them may come to read whole.

import ../flash { Flash, Geometry }
import ../pairlog { Problem }
import ../simulator { Damage }
import ./letters { Device, TornPage, one_each }

// Commits a, and then tears x and y.
fn Device.tear_rivals(edit self) -> (TornPage, TornPage) {
  @commit_each("a")
  x = @tear("x")
  expect @open() == ["a"]
  (x, @tear("y"))
}

test "a commit that follows the earlier rival settles it" {
  var device = Device.formatted()
  (x, y) = device.tear_rivals()
  device.heal(x)
  expect device.open() == ["a", "x"]
  device.commit_each("b")
  device.heal(y)
  expect device.open() == ["a", "x", "b"]
  expect device.rescue() == (["a", "x", "b"], 0)
}

test "a commit that follows the later rival settles it" {
  var device = Device.formatted()
  (x, y) = device.tear_rivals()
  device.heal(y)
  expect device.open() == ["a", "y"]
  device.commit_each("b")
  device.heal(x)
  expect device.open() == ["a", "y", "b"]
}

test "with no commit to settle it, the latest rival wins" {
  var device = Device.formatted()
  (x, y) = device.tear_rivals()
  device.heal(x)
  expect device.open() == ["a", "x"]
  device.heal(y)
  expect device.open() == ["a", "y"]
}

// Tears a trim, and then x. The trim heals, and `open` returns it.
fn Device.tear_trim_and_rival(edit self, number: Int) -> TornPage {
  trim = @tear_trim(number)
  _ = @open()
  x = @tear("x")
  @heal(trim)
  _ = @open()
  expect @log.first_number() == number
  x
}

test "a later rival takes a failed trim's place, unless the blocks that it needs have been reused" {
  var device = Device.formatted()
  device.commit_each("abcdefghijklmnopqr")
  x = device.tear_trim_and_rival(18)

  // The unfinished commit stops in the trim's block, in x's reserve, or in a freed block.
  page_count: Size = each(2, 9, 15)
  with Flash = edit device.chip { device.log.append(List.filled(24 * page_count, u8('y'))) }
  device.heal(x)
  expected = one_each(if page_count < 15 { "abcdefghijklmnopqrx" } else { "" })
  expect device.rescue() == (expected, 0) and device.open() == expected

  device.trim(device.log.next_number())
  device.commit_each("z")
  expect device.open() == ["z"]
}

// The cuts can strand a copy in each backup block, so that packing them needs the one that's freed.
test "open doesn't erase a copy that a failed trim's rival would need" {
  shape = Geometry { ..letters.geometry, backup_blocks: 3, pages_per_backup_block: 2 }
  var device = Device.formatted(shape)
  cut_pages = [2, each(9..16), each(17..21)]
  var in_first_block = 0
  while device.next_page() < 21 {
    if cut_pages.has(device.next_page()) {
      device.cut_commit("!", Damage {})
      _ = device.open()
    } else {
      in_first_block += Int(device.next_page() < 8)
      device.commit_each("a")
    }
  }

  saved = device.open()
  if device.log.report().free_pages < 2 { return }

  x = device.tear_trim_and_rival(in_first_block)
  device.heal(x)
  expect device.open() == saved + one_each("x")
}

test "a dropped trim doesn't hide decay, or the commit that replaced it" {
  var device = Device.formatted()
  device.commit_each("abcdefghij")
  trim = device.tear_trim(10)
  _ = device.open()
  device.commit_each("x")
  device.heal(trim)
  device.chip.garble(:log, 2)
  expect device.open() fails Problem.damaged(3)
  expect device.rescue() == (one_each("abdefghijx"), 1)
}
