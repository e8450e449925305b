// Reads what's left of a damaged log.

import ./backup { Backup }
import ./flash { Fault, Geometry }
import ./history { History, spans_around }
import ./pages { PageNumber, header_size }
import ./protection { Span }
import ./records
import ./recovery

// Visits the records of each commit that's whole and wasn't dropped, and returns the number of
// gaps.
pub fn each_record<E>(geometry: Geometry, visit: fn([u8]) fails E) -> Size fails E | Fault {
  var bytes = List.filled(geometry.page_size, u8(0))
  area = Backup.scan(geometry, edit bytes)

  // A weak page may fail its second read, so all of a commit is read before any of it is visited.
  var payloads = List<u8>(), read_until: Size = 0
  var last_visited: PageNumber? = none, gaps: Size = 0
  for span in spans_to_read(geometry, area, edit bytes) {
    for page in span.start..span.end {
      header = area.load_page_or_copy(page, edit bytes) else continue
      if header.kind is :padding { continue }
      if page == header.commit_start { payloads.clear() } else if page != read_until { continue }

      payloads.extend(bytes[header_size..][..header.payload_size])
      read_until = page + 1
      if header.kind is :last_records and records.split(payloads) is some(found) {
        if header.previous_start != last_visited { gaps += 1 }
        last_visited = header.commit_start
        for record in found { visit(record) }
      }
    }
  }

  gaps
}

fn spans_to_read(geometry: Geometry, area: Backup, edit bytes: [u8]) -> List<Span> {
  end = recovery.end_of_log(geometry, area, edit bytes)
  var found = History(end)
  for page in reverse 0..end { found.add(page, area.load_page_or_copy(page, edit bytes)) }
  found.finish()
  spans_around(found.abandoned, end)
}
