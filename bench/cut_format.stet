// Times `open` and `rescue` on a large chip whose format was interrupted, and panics if either is
// slow.

import pairlog { Problem, RecordLog }
import pairlog/flash { Fault, Flash, Geometry }
import pairlog/simulator { Chip }

const time_limit = 10s

// This has 512 MiB.
const geometry = Geometry {
  page_size: 512,
  log_blocks: 1024,
  pages_per_log_block: 1024,
  backup_blocks: 128,
  pages_per_backup_block: 512,
  pairs: flash.staggered_pairs(1024),
}

fn filled(shape: Geometry, is_trimmed: Bool = false) -> Chip {
  var chip = Chip(shape)
  with Flash = edit chip {
    var log = RecordLog.format(shape)
    loop {
      log.append("a") catch Problem(:full) { break }
      _ = log.commit()
    }

    if is_trimmed { _ = log.trim(log.next_number()) }
  }

  chip
}

// Cuts a format after this many erases, and returns whether `open` then refuses the chip.
fn measure(take chip: Chip, erases: Size) -> Bool {
  shape = copy chip.geometry
  chip.cut_power(after: erases)
  _ = with Flash = edit chip { RecordLog.format(shape) } catch Fault(_) {}
  chip.restart()

  var is_refused = false
  start = Clock.monotonic()
  _ = with Flash = edit chip {
    RecordLog.rescue(shape, _ => {})
  }

  rescued = Clock.monotonic()
  if rescued - start > time_limit { panic("the rescue was too slow") }

  _ = with Flash = edit chip { RecordLog.open(shape) } catch Problem(:damaged(_)) {
    is_refused = true
  }

  opened = Clock.monotonic()
  if opened - rescued > time_limit { panic("the recovery was too slow") }

  Console.print("{shape.backup_blocks} backup blocks, cut after {erases} erases")
  Console.print("  recover {opened - rescued}, rescue {rescued - start}")
  is_refused
}

fn main() {
  if not measure(filled(geometry), erases: 921) { panic("a damaged log was opened") }

  // This backup area still has every copy that was ever made. A trim lets the log outlive the cut.
  roomy = Geometry { ..geometry, backup_blocks: 1024 }
  for is_trimmed in [false, true] {
    chip = filled(roomy, is_trimmed)
    for erases in [0, 512, 1022, 1024, 1536] { _ = measure(copy chip, Size(erases)) }
  }
}
