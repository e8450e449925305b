import codec

const sample_header = Header {
  kind: :last_records,
  address: 5,
  commit_start: 4,
  previous_start: 2,
  number: 1,
  payload_size: 3,
}

fn sample() -> List<u8> {
  var bytes = List.filled(32, u8('a'))
  seal(edit bytes, sample_header)
  bytes
}

test "a sealed page reads back, and has the layout that chips in the field hold" {
  expect unseal(sample()) == sample_header
  expect codec.hex(sample()) == "c819a87505000000020000000400000003000301616161000000000000000000"
}

test "a first commit names no page as the start of the one before it" {
  var bytes = sample()
  seal(edit bytes, Header { ..sample_header, previous_start: none })
  expect codec.hex(bytes[8..12]) == "ffffffff"
  expect unseal(bytes) == Header { ..sample_header, previous_start: none }
}

test "a change to any bit is noticed, even past the payload" {
  var bytes = sample()
  bytes[each(0..32)] ^= u8(1 << each(0..8))
  expect unseal(bytes) is none
}

test "neither an erased page nor zeros pass for an intact page" {
  expect unseal([erased_byte; 32]) is none and unseal([u8(0); 32]) is none
}

test "a page with one bit written isn't erased" {
  var bytes = [erased_byte; 32]
  expect is_erased(bytes)
  bytes[each(0..32)] = 0xfe
  expect not is_erased(bytes)
}
