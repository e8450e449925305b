// The layout of a page. A backup copy has exactly the bytes of its original. Numbers are
// little-endian, and the bytes after the payload are zeros.
//
// Chips may hold two older kinds of page. Those in the *retired layout*, whose header had 20 bytes,
// are refused. Those that an *older release* wrote in today's layout still open.

import crc
import ./flash { Area, Flash, erased_byte }
import ./ring { Ring }

const checksum_at = 0         // u32: the CRC-32C of all the rest of the page
const address_at = 4          // u64
const commit_start_at = 12    // u32: how many pages back it is
const payload_size_at = 16    // u16
const kind_at = 18            // u8
const commit_number_at = 19   // u8
const previous_start_at = 20  // u32: how many pages back it is, or 0 for none
const first_record_at = 24    // u64
const next_record_at = 32     // u64
pub const header_size = 40

// A trim has these in place of a payload.
const trim_first_record_at = 40  // u64
const trim_beginning_at = 48     // u32: how many pages back it is
const trim_size = 52

// In the retired layout, a commit's last page had this at `kind_at`.
const retired_last_code = 3

// The log's number for a page, which counts on through every lap of the chip.
pub type PageNumber = Int where 0 <= it < 1 << 55

// No chip lasts for this many writes, so a page with a higher number isn't believed.
pub const max_address = 1 << 53

// What a trim leaves: the oldest record's number, and the page where the log begins.
pub data Trim { first_record: Size, beginning: PageNumber }

// A commit is a run of `records` pages and then a `last_records` page, which makes it count. A trim
// is a commit of one page.
pub type Kind = padding | records | last_records | trim(Trim)

table code_of(kind: Kind) -> u8 {
  :padding      => 4
  :records      => 5
  :last_records => 6
  :trim(_)      => 7
}

// The records numbered from `first` up to, but not including, `next`.
pub data Numbers { first: Size = 0, next: Size = 0 }

// The commit of a page of padding is the log's newest. Older releases gave the page's own number.
pub data Header {
  kind: Kind,
  address: PageNumber,  // The page's own number, which says what a copy is a copy of.
  commit_start: PageNumber = 0,  // The first page of its commit.
  previous_start: PageNumber? = none,  // The first page of the commit that its commit follows.
  commit_number: u8 = 0,  // How many commits its commit follows, modulo 256.
  records: Numbers = Numbers {},  // Those of its commit, which only the last page has in full.
  payload_size: u16 = 0,
}

// Whether a page of this size has room for the header, and for how far back each page that it names
// is.
pub spec fn Header.fits(self, page_size: Int) -> Bool {
  @payload_size <= page_size - header_size
    and @can_name(@commit_start)
    and (if @previous_start is some(start) { @can_name(start) })
    and (if @kind is :trim(trim) { page_size >= trim_size and @can_name(trim.beginning) })
}

// Whether this is the header of `page`, and names no later one.
pub spec fn Header.is_at(self, page: Int) -> Bool {
  @address == page and @commit_start <= page and (@previous_start else 0) <= page
}

spec fn Header.can_name(self, page: Int) -> Bool { 0 <= @address - page < 1 << 32 }

// Whether this page shows that its log didn't have an earlier commit, which began at `start`.
pub fn Header.passes_over(self, start: PageNumber) -> Bool {
  names_no_commit = @kind is :padding and @commit_start == @address
  if names_no_commit or @commit_start == start { return false }

  previous = @previous_start else return true
  previous < start
}

// Finishes a page whose payload is already in place.
pub fn seal(edit bytes: [u8], header: Header) {
  proved require header.fits(bytes.size)

  previous_start = header.previous_start else header.address
  bytes[header_size..][header.payload_size..].fill(0)
  bytes.store_le64(address_at, u64(header.address))
  bytes.store_le32(commit_start_at, u32(header.address - header.commit_start))
  bytes.store_le32(previous_start_at, u32(header.address - previous_start))
  bytes.store_le64(first_record_at, u64(header.records.first))
  bytes.store_le64(next_record_at, u64(header.records.next))
  bytes.store_le16(payload_size_at, header.payload_size)
  bytes[kind_at] = code_of(header.kind)
  bytes[commit_number_at] = header.commit_number
  if header.kind is :trim(trim) {
    bytes.store_le64(trim_first_record_at, u64(trim.first_record))
    bytes.store_le32(trim_beginning_at, u32(header.address - trim.beginning))
  }

  bytes.store_le32(checksum_at, crc.crc32c(0, bytes[address_at..]))
}

// Returns the header of a page, if the page is intact.
pub fn unseal(bytes: [u8]) -> Header? {
  claim never panics
  claim if result is some(header) {
    header.is_at(header.address) and header.address <= max_address
  }

  claim if result is some(header) { header_size + header.payload_size <= bytes.size }

  if bytes.size < header_size { return none }
  address = try PageNumber.of(bytes.load_le64(address_at))
  previous_start = try PageNumber.of(address - bytes.load_le32(previous_start_at))
  header = Header {
    kind: try read_kind(bytes, address),
    address,
    commit_start: try PageNumber.of(address - bytes.load_le32(commit_start_at)),
    previous_start: if previous_start == address { none } else { previous_start },
    commit_number: bytes[commit_number_at],
    records: Numbers {
      first: try Size.of(bytes.load_le64(first_record_at)),
      next: try Size.of(bytes.load_le64(next_record_at)),
    },
    payload_size: bytes.load_le16(payload_size_at),
  }

  if header.payload_size > bytes.size - header_size or address > max_address { return none }
  if not has_checksum(bytes) { return none }
  header
}

fn read_kind(bytes: [u8], address: PageNumber) -> Kind? {
  match try bytes.get(kind_at) {
    4 => Kind.padding
    5 => Kind.records
    6 => Kind.last_records
    7 => Kind.trim(Trim {
      first_record: try Size.of(try bytes.le64(trim_first_record_at)),
      beginning: try PageNumber.of(address - try bytes.le32(trim_beginning_at)),
    })
    else => none
  }
}

pub fn checksum(bytes: [u8]) -> u32 {
  require bytes.size >= header_size

  bytes.load_le32(checksum_at)
}

fn has_checksum(bytes: [u8]) -> Bool {
  require bytes.size >= header_size

  checksum(bytes) == crc.crc32c(0, bytes[address_at..])
}

// Whether this page ends a commit in the retired layout.
pub fn is_in_retired_layout(bytes: [u8]) -> Bool {
  bytes.size >= header_size and bytes[kind_at] == retired_last_code and has_checksum(bytes)
}

// Whether these bytes are the log's `page`, or a copy of it, with nothing amiss.
pub spec fn is_intact(bytes: [u8], page: Size) -> Bool {
  unseal(bytes) is some(header) and header.address == page
}

// Reads the log's `page` into `bytes`, and returns its header if it's intact.
pub fn load(ring: Ring, page: Size, edit bytes: [u8]) -> Header? {
  claim if succeeds and result is some(header) { header_size + header.payload_size <= bytes.size }
  claim if succeeds and result is some(header) { is_intact(bytes, page) and header.is_at(page) }

  header = try load_at(:log, ring.place(page), edit bytes)
  if header.address == page { header } else { none }
}

// Reads whichever page is at a place on the chip, and returns its header if it's intact.
pub fn load_at(area: Area, place: Size, edit bytes: [u8]) -> Header? {
  claim if succeeds and result is some(header) { header_size + header.payload_size <= bytes.size }
  claim if succeeds { result == unseal(bytes) }

  Flash.read(area, place, edit bytes)
  unseal(bytes)
}

pub fn is_erased(bytes: [u8]) -> Bool {
  // A loop with no early exit becomes vector code.
  var common_bits = erased_byte
  for byte in bytes { common_bits &= byte }
  common_bits == erased_byte
}
