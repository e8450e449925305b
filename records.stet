// Turns the payloads of a commit's pages back into records.

import ./problem { Problem }

// Each record comes after its size, which is a u32 that's never split between pages.
pub const prefix_size = 4

// `partial` is the start of a record that runs on into the next page, and `missing` counts the
// rest.
pub type Unpacker { partial: List<u8>, missing: Size }

pub fn Unpacker.new() -> Unpacker { Unpacker { partial: [], missing: 0 } }

// Visits each record that ends in this page. One that's wholly inside the page isn't copied.
pub fn Unpacker.unpack<E>(edit self, page: Size, payload: [u8], visit: fn([u8]) fails E)
    fails E | Problem {
  var rest = payload
  if @missing > 0 {
    count = min(@missing, rest.size)
    @partial.extend(rest[..count])
    @missing -= count
    rest = rest[count..]
    if @missing == 0 { visit(@partial) }
  }

  while not rest.is_empty() {
    size = rest.le32(0) else fail Problem.damaged(page)
    rest = rest[prefix_size..]
    if size > rest.size {
      @partial.clear()
      @partial.extend(rest)
      @missing = Int(size) - rest.size
      return
    }

    visit(rest[..size])
    rest = rest[size..]
  }
}

// Returns the records in all of a commit's payloads, or none if the last is cut short.
pub fn split(payloads: [u8]) -> List<[u8]>? {
  var found = List<[u8]>(), rest = payloads
  while not rest.is_empty() {
    size = try rest.le32(0)
    rest = rest[prefix_size..]
    if size > rest.size { return none }

    found.push(rest[..size])
    rest = rest[size..]
  }

  found
}
