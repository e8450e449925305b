// A page that a cut has ruined may read as erased.

import ../flash { Fault, Geometry }
import ../pairlog { Problem }
import ../simulator { Damage }
import ./support/chips
import ./support/letters { Device, TornPage, stray_bit }

test "a ruined page that reads as erased comes back from its copy" {
  var device = Device.formatted()
  device.commit_each("ab")
  device.cut_commit("c", Damage { remains: :garbled })
  device.blank(0)
  expect device.open() == ["a", "b"]
  device.commit_each("d")
  expect device.open() == ["a", "b", "d"]
}

// Commits two letters at the start of a block. The write of x's page then finishes just as a cut
// ruins the first of them.
fn Device.blank_first_of_two(edit self) -> TornPage {
  page = @next_page()
  @commit_each("ab")
  ruined = TornPage { page, bytes: @chip.peek(:log, page) }
  @cut_commit("x", Damage { remains: :done })
  @blank(page)
  ruined
}

test "the rest of a blank page's block is spoiled, even if the page heals after a later commit" {
  var device = Device.formatted()
  ruined = device.blank_first_of_two()
  expect device.open() == ["a", "b", "x"]
  spent = device.log.report()
  expect (spent.spoiled_pages, spent.free_pages, spent.stranded_copies) == (5, 16, 2)

  device.commit_each("d")
  device.heal(ruined)
  expect device.open() == ["a", "b", "x", "d"] and device.log.report().spoiled_pages == 5
}

// Page 3 is the partner of x's, and padding it would be the cheaper protection.
test "a commit that open returns from a given-up block stays safe if the blank page heals first" {
  shape = Geometry { ..letters.geometry, pairs: chips.paired([(0, 2), (2, 3)]).pairs }
  var device = Device.formatted(shape)
  blocks_before = each(1, 2)
  device.commit([List.filled(blocks_before * 8 * 24 - 4, u8('z'))])
  ruined = device.blank_first_of_two()
  returned = device.open()
  expect returned.last() == "x"

  device.heal(ruined)
  device.chip.cut_power()
  expect device.open() == returned
}

// Only the padding in page 8 shows that the next block was reached, and the second cut ruins it.
test "a commit in a given-up block stays safe if cuts also ruin every page in the next block" {
  var device = Device.formatted(Geometry { ..chips.paired([(0, 2), (2, 3)]), page_size: 64 })
  ruined = device.blank_first_of_two()
  for _ in 0..2 {
    expect device.open() == ["a", "b", "x"]
    device.cut_commit("y", Damage {})
  }

  device.heal(ruined)
  device.chip.cut_power(after: each(0..3))
  _ = device.open() catch Fault(_) {}
  device.chip.restart()
  expect device.open() == ["a", "b", "x"]
}

test "a copy alone is enough to show that a page was written" {
  var device = Device.formatted(chips.in_threes())
  device.commit_each("a")
  device.cut_commit("b", Damage { remains: :untouched })
  device.blank(0)
  expect device.open() == ["a"]
  device.commit_each("c")
  expect device.open() == ["a", "c"]
}

test "padding that comes to read as erased doesn't cost the log its commit" {
  shape = chips.paired([(0, 7), (1, 6), (2, 5), (3, 4)])
  var device =
    Device.formatted(Geometry { ..shape, page_size: 64, log_blocks: 2, backup_blocks: 0 })
  device.commit_each("a")
  device.trim(1)
  device.commit_each("b")
  device.blank(4)
  changes = device.changes()
  expect device.rescue() == (["b"], 0)
  expect device.open() fails Problem.damaged(4)
  expect device.changes() == changes
}

test "padding that reads as erased does no harm in a block that the log has left" {
  var device = Device.formatted()
  device.commit_each("a")
  _ = device.vacate()
  device.commit_each("bcdefg")
  device.blank(2)
  expect device.open() == letters.one_each("abcdefg")
}

// A nearer one could be the work of cuts.
test "a stray bit far beyond the log's end, in the same block, is refused" {
  var device = Device.formatted()
  device.commit_each("abc")
  device.chip.poke(:log, each(5..8), stray_bit)
  expect device.open() fails Problem.damaged(_)
}

test "a stray bit in a block that isn't in use costs nothing" {
  var device = Device.formatted()
  device.commit_each(each("abc", "abcdefgh"))
  saved = device.open()
  spent = device.log.report()
  device.chip.poke(:log, each(8..32), stray_bit)
  expect device.open() == saved and device.log.report() == spent

  device.commit_each("z".repeat(spent.free_pages))
  expect device.open().size == 24 and device.chip.erases(:log) == 4 + 2
}

test "a commit that was torn after a block was given up can't replace those that then fill it" {
  var device = Device.formatted()
  ruined = device.blank_first_of_two()
  _ = device.open()
  torn = device.tear("y")
  device.heal(ruined)
  expect device.open() == ["a", "b", "x"] and device.next_page() == 3
  expect device.chip.peek(:log, torn.page).all(byte => byte == 0xff)
}
