import codec

const sample_header = Header {
  kind: :last_records,
  address: 5,
  commit_start: 4,
  previous_start: 2,
  commit_number: 1,
  records: Numbers { first: 7, next: (1 << 32) + 8 },
  payload_size: 3,
}

fn sample() -> List<u8> {
  var bytes = List.filled(52, u8('a'))
  seal(edit bytes, sample_header)
  bytes
}

test "a sealed page reads back, and has the layout that chips in the field hold" {
  expect unseal(sample()) == sample_header
  expect codec.hex(sample()[..24]) == "bd6c972f0500000000000000010000000300060103000000"
  expect codec.hex(sample()[24..]) == "07000000000000000800000001000000616161000000000000000000"
}

test "a first commit names no page as the start of the one before it" {
  var bytes = sample()
  seal(edit bytes, Header { ..sample_header, previous_start: none })
  expect codec.hex(bytes[20..24]) == "00000000"
  expect unseal(bytes) == Header { ..sample_header, previous_start: none }
}

test "a trim fits the smallest page, and reads back on a lap past page 2^32" {
  address = (1 << 32) + 1
  kind = Kind.trim(Trim { first_record: (1 << 32) + 7, beginning: address - 3 })
  header = Header { kind, address, commit_start: address, previous_start: address - 2 }
  var bytes = sample()
  seal(edit bytes, header)
  expect unseal(bytes) == header and codec.hex(bytes[40..]) == "070000000100000003000000"
}

test "a change to any bit is noticed, even past the payload" {
  var bytes = sample()
  bytes[each(0..52)] ^= u8(1 << each(0..8))
  expect unseal(bytes) is none
}

test "neither an erased page nor zeros pass for an intact page" {
  expect unseal([erased_byte; 52]) is none and unseal([u8(0); 52]) is none
}

test "a page with one bit written isn't erased" {
  var bytes = [erased_byte; 52]
  expect is_erased(bytes)
  bytes[each(0..52)] = 0xfe
  expect not is_erased(bytes)
}

test "padding passes over all but its commit and those before, unless an older release wrote it" {
  padding = Header { kind: :padding, address: 9, commit_start: 5, previous_start: 2 }
  expect List<PageNumber>.filled_by(9, page => page).filter(page => padding.passes_over(page))
    == [3, 4, 6, 7, 8]
  expect not Header { kind: :padding, address: 9, commit_start: 9 }.passes_over(5)
}
