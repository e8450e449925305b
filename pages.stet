// The layout of a page. A backup copy has exactly the bytes of its original. Numbers are
// little-endian, and the bytes after the payload are zeros.

import crc
import ./flash { Area, Flash, erased_byte }

const checksum_at = 0        // u32: the CRC-32C of all the rest of the page
const address_at = 4         // u32
const previous_start_at = 8  // u32
const commit_start_at = 12   // u32
const payload_size_at = 16   // u16
const kind_at = 18           // u8
const number_at = 19         // u8
pub const header_size = 20

// This is stored for a `previous_start` of none. No chip has so many pages.
const no_page: u32 = 0xffff_ffff

// A header has 32 bits for a page of the log area, and the limits on a `Geometry` keep to that.
pub type PageNumber = Int where 0 <= it < 1 << 32

// A commit is a run of `records` pages and then a `last_records` page, which makes it count.
pub table Kind | code: u8 {
  padding      | 1
  records      | 2
  last_records | 3
}

pub data Header {
  kind: Kind,
  address: PageNumber,  // The page's number in the log area, which says what a copy is a copy of.
  commit_start: PageNumber = 0,  // The first page of its commit.
  previous_start: PageNumber? = none,  // The first page of the commit that its commit follows.
  number: u8 = 0,  // How many commits its commit follows, modulo 256.
  payload_size: u16 = 0,
}

// Finishes a page whose payload is already in place.
pub fn seal(edit bytes: [u8], header: Header) {
  require header.payload_size <= bytes.size - header_size

  bytes[header_size..][header.payload_size..].fill(0)
  bytes.store_le32(address_at, u32(header.address))
  bytes.store_le32(previous_start_at, u32(header.previous_start else no_page))
  bytes.store_le32(commit_start_at, u32(header.commit_start))
  bytes.store_le16(payload_size_at, header.payload_size)
  bytes[kind_at] = header.kind.code
  bytes[number_at] = header.number
  bytes.store_le32(checksum_at, crc.crc32c(0, bytes[address_at..]))
}

// Returns the header of a page, if the page is intact.
pub fn unseal(bytes: [u8]) -> Header? {
  claim never panics
  claim if result is some(header) { header_size + header.payload_size <= bytes.size }

  if bytes.size < header_size { return none }
  code = bytes[kind_at]
  previous_start = bytes.load_le32(previous_start_at)
  header = Header {
    kind: try Kind.all.first_where(kind => kind.code == code),
    address: bytes.load_le32(address_at),
    commit_start: bytes.load_le32(commit_start_at),
    previous_start: if previous_start == no_page { none } else { previous_start },
    number: bytes[number_at],
    payload_size: bytes.load_le16(payload_size_at),
  }

  if header.payload_size > bytes.size - header_size { return none }
  if header.commit_start > header.address { return none }
  if bytes.load_le32(checksum_at) != crc.crc32c(0, bytes[address_at..]) { return none }
  header
}

// Whether these bytes are the log's `page`, or a copy of it, with nothing amiss.
pub spec fn is_intact(bytes: [u8], page: Size) -> Bool {
  unseal(bytes) is some(header) and header.address == page
}

// Reads a page into `bytes`, and returns its header if it's intact.
pub fn load(area: Area, page: Size, edit bytes: [u8]) -> Header? {
  claim if succeeds and result is some(header) { header_size + header.payload_size <= bytes.size }

  Flash.read(area, page, edit bytes)
  header = try unseal(bytes)
  if area is :log and header.address != page { none } else { header }
}

pub fn is_erased(bytes: [u8]) -> Bool {
  // A loop with no early exit becomes vector code.
  var common_bits = erased_byte
  for byte in bytes { common_bits &= byte }
  common_bits == erased_byte
}
