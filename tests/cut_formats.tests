// After an interrupted format, `open` has to refuse the chip or give a log that keeps every rule.

import ./letters { Device }

test "whichever erase of a new chip is half done, it opens as an empty log that can be filled" {
  var device = Device.formatted()
  device.cut_format(after: each(0..6), remains: :half_done)
  expect device.open().is_empty()

  alphabet = List.filled_by(32, index => u8('A' + index))
  device.commit_each(alphabet)
  expect device.open() == alphabet.map(letter => List.filled(1, letter))
}
