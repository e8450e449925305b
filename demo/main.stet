// A meter saves its readings. The power fails, and ruins a page that was saved earlier.

import pairlog { RecordLog }
import pairlog/flash { Flash, Geometry }
import pairlog/simulator { Chip }

const geometry = Geometry {
  page_size: 64,
  log_blocks: 4,
  pages_per_log_block: 8,
  backup_blocks: 2,
  pages_per_backup_block: 2,
  pairs: flash.staggered_pairs(8),
}

fn save_reading(edit log: RecordLog, hour: Int) {
  reading = "{hour.zero_pad(2)}:00 {500 + 3 * hour} kWh"
  log.append(reading)
  protection = match log.commit() {
    :not_needed => "nothing was exposed"
    :padding(count) => "padded {count.with_noun("page", "pages")}"
    :copies(count) => "copied {count.with_noun("page", "pages")}"
  }

  Console.print("saved {reading}: {protection}")
}

fn main() {
  var chip = Chip(geometry)
  var log = with Flash = edit chip { RecordLog.format(geometry) }
  with Flash = edit chip {
    for hour in 0..4 { save_reading(edit log, hour) }
  }

  chip.cut_power()  // The next page shares its cells with the reading of 01:00.
  with Flash = edit chip {
    save_reading(edit log, 4) catch problem { Console.print("couldn't save 04:00: {problem}") }
  }

  chip.restart()
  with Flash = edit chip {
    log = RecordLog.open(geometry)
    for hour in 5..12 { save_reading(edit log, hour) }

    Console.print("\nThe log holds:")
    log.each_record(record => Console.print(record.utf8_lossy()))
    Console.print("\nIts pages:\n{log.report()}")
  }
}
