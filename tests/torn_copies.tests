// A torn copy may come to read whole after its page's block has been erased, and its number reused.

import ../flash { Fault, Geometry }
import ../pages
import ../pairlog { Problem }
import ../simulator { Damage }
import ./support/letters { Device, TornPage, one_each }

// Strands a copy in each backup block. x then starts a block, its copy is torn, and the padding
// that `open` writes instead ruins it. Returns that copy, and the pages whose healing would free a
// block.
fn with_torn_copy() -> (Device, List<u8>, List<TornPage>) {
  var device = Device.formatted(Geometry { ..letters.geometry, pages_per_backup_block: 2 })
  var torn = List<TornPage>()
  for letter in "ab!c!!!d".bytes {
    if letter == '!' {
      torn.push(device.tear("!"))
      _ = device.open()
    } else {
      device.commit_each([letter])
    }
  }

  device.cut_commit("x", Damage { remains: :done }, after: 2)
  x = copy device.chip.peek(:backup, 3)
  expect x == device.chip.peek(:log, 8)
  device.chip.garble(:backup, 3)
  for _ in 0..2 {
    device.chip.cut_power()
    expect device.open() fails Fault.power_lost
    device.chip.restart()
  }

  (device, x, torn[..2])
}

test "a torn copy that heals doesn't replace a commit that succeeded" {
  var (device, x, partners) = with_torn_copy()
  garbled = copy device.chip.peek(:backup, 3)
  if each(true, false) {
    for partner in partners { device.heal(partner) }
  }

  expect device.open() == one_each("abcd")
  device.commit_each("yz")
  _ = device.open()
  device.cut_commit("!", Damage {})
  if device.chip.peek(:backup, 3) == garbled { device.chip.poke(:backup, 3, x) }
  expect device.rescue() == (one_each("abcdyz"), 0)
  expect device.open() == one_each("abcdyz") and device.numbers() == (0, 6)
}

test "a torn log block is given up only if its torn copy can't be erased" {
  (pinned, _, _) = with_torn_copy()
  var device = take pinned
  expect device.open() == one_each("abcd") and device.next_page() == 16

  device = Device.formatted()
  device.commit_each("abcdefgh")
  device.cut_commit("x", Damage {}, after: 1)
  device.chip.garble(:log, 8)
  expect device.open() == one_each("abcdefgh") and device.next_page() == 8
  expect pages.is_erased(device.chip.peek(:backup, 4))
}

test "open erases a torn copy in the first backup block too" {
  var device = Device.formatted()
  device.commit_each("abcdefghijklmnop")

  // The commit writes its page, erases that block, and is cut as it writes the copy.
  device.cut_commit("x", Damage {}, after: 2)
  expect device.chip.peek(:backup, 0) != device.chip.peek(:log, 16)
  expect not pages.is_erased(device.chip.peek(:backup, 0))
  device.chip.garble(:log, 16)

  expect device.open() == one_each("abcdefghijklmnop") and device.log.report().free_pages == 8
  expect pages.is_erased(device.chip.peek(:backup, 0))
}

test "a trim in the reserve isn't copied beside a stranded copy, even if it then has to pad" {
  var device = Device.formatted(Geometry {
    ..letters.geometry,
    log_blocks: 2,
    backup_blocks: each(1, 2),
    pages_per_backup_block: 8,
  })

  device.commit_each("ab")
  device.cut_commit("!", Damage {})
  _ = device.open()
  device.commit_each("cdefg")
  if device.chip.geometry.backup_blocks == 1 {
    expect device.trim(7) == :padding(2)
  } else {
    expect device.trim(7) == :copies(1)
      and device.chip.peek(:backup, 8) == device.chip.peek(:log, 8)
  }
}

test "if an older release left two copies of a page, only the page itself can choose one" {
  var device = Device.formatted(), other = Device.formatted()
  device.commit_each("abcdefghyz")
  other.commit_each("abcdefghx")
  device.chip.poke(:backup, each(3, 6), other.chip.peek(:log, 8))
  expect device.open() == one_each("abcdefghyz")

  device.chip.garble(:log, 8)
  expect device.read_from(8) == "8y 9z"
  expect device.open() fails Problem.damaged(8)
  expect device.rescue() == (one_each("abcdefghz"), 1)
}
