// Reads what's left of a damaged log.

import ./backup { Backup }
import ./flash { Fault, Geometry }
import ./history { spans_around }
import ./pages { PageNumber, header_size }
import ./records
import ./recovery

// Visits the records of each commit that's whole and wasn't dropped, and returns the number of
// gaps.
pub fn each_record<E>(geometry: Geometry, visit: fn([u8]) fails E) -> Size fails E | Fault {
  var bytes = List.filled(geometry.page_size, u8(0))
  area = Backup.scan(geometry, edit bytes)
  end = recovery.end_of_log(geometry, area, edit bytes)
  abandoned = recovery.read_history(area, end, end, edit bytes, (_, _) => {}).abandoned

  // A weak page may fail its second read, so all of a commit is read before any of it is visited.
  var payloads = List<u8>(), read_until: Size = 0
  var last_visited: PageNumber? = none, gaps: Size = 0
  for span in spans_around(abandoned, end) {
    for page in span.start..span.end {
      header = area.load_page_or_copy(page, edit bytes) else continue
      if header.kind is :padding { continue }
      if page == header.commit_start { payloads.clear() } else if page != read_until { continue }

      payloads.extend(bytes[header_size..][..header.payload_size])
      read_until = page + 1
      if header.kind is :last_records and records.split(payloads) is some(found) {
        if header.previous_start != last_visited { gaps += 1 }
        last_visited = header.commit_start
        for record in found { visit(record) }
      }
    }
  }

  gaps
}
