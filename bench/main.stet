// Fills a simulated chip of 1 GiB, recovers it and reads it back, with commits of several sizes.
// Then it trims the log round the chip, and vacates the backup area.

import pairlog { Problem, RecordLog }
import pairlog/flash { Flash, Geometry }
import pairlog/simulator { Chip }

const geometry = Geometry {
  page_size: 4096,
  log_blocks: 1024,
  pages_per_log_block: 256,
  backup_blocks: 4,
  pages_per_backup_block: 128,
  pairs: flash.staggered_pairs(256),
}

// Returns how many records fitted.
fn fill(edit log: RecordLog, record: [u8], records_per_commit: Int) -> Int {
  var count = 0
  loop {
    log.append(record) catch Problem(:full) { break }
    count += 1
    if count % records_per_commit == 0 { _ = log.commit() }
  }

  _ = log.commit()
  count
}

fn measure(record_size: Size, records_per_commit: Int) {
  record = List.filled(record_size, u8(7))
  var log = RecordLog.format(geometry), bytes_read = 0, bytes_rescued = 0

  start = Clock.monotonic()
  count = fill(edit log, record, records_per_commit)
  filled = Clock.monotonic()
  log = RecordLog.open(geometry)
  opened = Clock.monotonic()
  log.each_record(found => { bytes_read += found.size })
  finished = Clock.monotonic()
  gaps = RecordLog.rescue(geometry, found => { bytes_rescued += found.size })
  rescued = Clock.monotonic()

  if bytes_read != count * record_size { panic("the log didn't give back what it was given") }
  if bytes_rescued != bytes_read or gaps > 0 { panic("the rescue didn't give the same records") }
  Console.print("{count} records of {record_size} bytes, {records_per_commit} in each commit")
  Console.print("  write {filled - start}, recover {opened - filled}, read {finished - opened}")
  Console.print("  rescue {rescued - finished}")
}

// Keeps the log nearly full for three laps, with a trim after each commit.
fn measure_laps() {
  var log = RecordLog.format(geometry)
  count = 3 * geometry.pages(:log) / 2
  kept = geometry.pages(:log) / 2 - 1000

  start = Clock.monotonic()
  for number in 1..=count {
    log.append("reading")
    _ = log.commit()
    _ = log.trim(number - kept)
  }

  written = Clock.monotonic()
  log = RecordLog.open(geometry)
  opened = Clock.monotonic()

  var found = 0
  log.each_from(0, (_, _) => { found += 1 })
  if found != kept or log.next_number() != count { panic("the trims kept the wrong records") }
  Console.print("{count} commits, each with a trim")
  Console.print("  write {written - start}, recover {opened - written}")
}

// Fills the log with long commits, and vacates the backup area after each.
fn measure_vacates() {
  record = List.filled(100_000, u8(7))
  var log = RecordLog.format(geometry), count = 0, padded = 0, spent = 0s
  loop {
    log.append(record) catch Problem(:full) { break }
    _ = log.commit()
    count += 1

    start = Clock.monotonic()
    padded += log.vacate()
    spent += Clock.monotonic() - start
  }

  log = RecordLog.open(geometry)
  if log.next_number() != count { panic("vacating the backup area lost records") }
  Console.print("{count} commits, each with a vacate")
  Console.print("  vacate {spent}, padding {padded} pages")
}

fn main() {
  with Flash = Chip(geometry) {
    measure(32, records_per_commit: 1)
    measure(32, records_per_commit: 1000)
    measure(100_000, records_per_commit: 1)
    measure(1_000_000_000, records_per_commit: 1)
    measure_laps()
    measure_vacates()
  }
}
