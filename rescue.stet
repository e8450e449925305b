// Reads what's left of a damaged log.

import ./backup { Backup }
import ./extent
import ./failed_trims
import ./flash { Fault, Geometry }
import ./ledger { Commit }
import ./pages { Header, PageNumber, header_size }
import ./pairing { Pairing }
import ./reader { Reader }
import ./records

// Visits the records of each commit that's whole and wasn't dropped, unless they were trimmed, and
// returns the number of gaps.
pub fn each_record<E>(geometry: Geometry, pairing: Pairing, visit: fn([u8]) fails E) -> Size
    fails E | Fault {
  var bytes = List.filled(geometry.page_size, u8(0))
  backup = Backup.scan(geometry, edit bytes)
  reach = extent.find(backup, pairing, edit bytes)
  source = backup.reader()
  history = failed_trims.choose_log(source, pairing, reach, edit bytes).history

  // A weak page may fail its second read, so all of a commit is read before any of it is visited.
  var payloads = List<u8>(), last_visited: PageNumber? = none, gaps: Size = 0
  for commit in history.ledger.commits {
    header = read_commit(source, commit, edit bytes, edit payloads) else continue
    found = records.split(payloads) else continue
    begins_log = commit.start.page == history.trim?.beginning
    if header.previous_start != last_visited and not begins_log { gaps += 1 }
    last_visited = commit.start.page
    for index, record in found {
      if commit.records.first + index >= history.ledger.kept.first { visit(record) }
    }
  }

  gaps
}

// Reads all of a commit's `payloads`, and returns its last header, or none if a page is lost.
fn read_commit(
  source: Reader,
  commit: Commit,
  edit bytes: [u8],
  edit payloads: List<u8>,
) -> Header? {
  var last: Header? = none
  payloads.clear()
  for page in commit.start.page..commit.end {
    header = try source.load_page_or_copy(page, edit bytes)
    payloads.extend(bytes[header_size..][..header.payload_size])
    last = header
  }

  last
}
