// Reads the fields of a page, for tests that judge the log from outside.
//
// This writes out the layout a second time on purpose. It shares no code or constant with
// pages.stet, so that a slip there can't change the judge too. No checksum is looked at.

pub const header_size = 40

const address_at = 4
const commit_start_at = 12
const kind_at = 18
const previous_start_at = 20

const padding_kind = 4
const trim_kind = 7

// The log's own number for the page, which counts on from lap to lap.
pub fn address(page: [u8]) -> u64 { page.load_le64(address_at) }

// How many pages back the page's commit starts.
pub fn back_to_own_commit(page: [u8]) -> u32 { page.load_le32(commit_start_at) }

// How many pages back the commit before that one starts, or 0 if there's none.
pub fn back_to_previous_commit(page: [u8]) -> u32 { page.load_le32(previous_start_at) }

// A page that was skipped has no bytes, and is neither of these.
pub fn is_padding(page: [u8]) -> Bool { page.get(kind_at) == padding_kind }
pub fn is_trim(page: [u8]) -> Bool { page.get(kind_at) == trim_kind }
