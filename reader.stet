// Reads the log's pages, or else their copies. Until recovery has settled them, the whole backup
// area may be copies, so they're found by a map.

import ./pages { Header, header_size }
import ./ring { Ring }

// `places` has the page of the backup area for each of the log's pages that has a copy.
pub data Reader { ring: Ring, places: Map<Size, Size> }

pub fn Reader.has_copy(self, page: Size) -> Bool { @places.has(page) }

// Whether any page from `start` on has a copy.
pub fn Reader.has_copy_from(self, start: Int) -> Bool { @places.any((page, _) => page >= start) }

// Reads the copy of the log's `page` into `bytes`, and returns its header if it's there and intact.
pub fn Reader.load_copy(self, page: Size, edit bytes: [u8]) -> Header? {
  claim if succeeds and result is some(header) { header_size + header.payload_size <= bytes.size }
  claim if succeeds and result is some(header) {
    pages.is_intact(bytes, page) and header.is_at(page)
  }

  header = try pages.load_at(:backup, try @places.get(page), edit bytes)
  if header.address == page { header } else { none }
}

// Reads the log's `page` into `bytes`, or its copy if it isn't intact, and returns the header.
pub fn Reader.load_page_or_copy(self, page: Size, edit bytes: [u8]) -> Header? {
  claim if succeeds and result is some(header) { header_size + header.payload_size <= bytes.size }

  pages.load(@ring, page, edit bytes) else @load_copy(page, edit bytes)
}
