// The backup area is small and is erased often, so its blocks have to share the wear.

import ../flash { Flash, Geometry }
import ../pairlog { RecordLog }
import ../simulator { Chip }
import ./support/chips { filling }

const geometry = Geometry { ..chips.staggered(), log_blocks: 40, backup_blocks: 5 }

with Flash = Chip(geometry)

fn expect_even_wear() {
  var erases = List.filled(geometry.backup_blocks, 0)
  for call in Flash.erase.calls {
    if call.args.area is :backup { erases[call.args.block] += 1 }
  }

  expect erases.all(a => erases.all(b => a <= b + 1))
}

test "a device that restarts for each record wears its backup blocks evenly" {
  _ = RecordLog.format(geometry)
  for _ in 0..200 {
    var log = RecordLog.open(geometry)
    log.append(filling(1))
    _ = log.commit()
  }

  expect Flash.erases(:backup) > 4 * geometry.backup_blocks
  expect_even_wear()
}

test "backup blocks wear evenly on every lap" {
  _ = RecordLog.format(geometry)
  for number in 0..500 {
    var log = RecordLog.open(geometry)
    log.append(filling(1))
    _ = log.commit()
    _ = log.trim(number)
  }

  expect_even_wear()
}

type PageCount = Int where 1 <= it <= 3
data PlannedCommit { page_count: PageCount, restarts_first: Bool }

test "backup blocks wear evenly whatever the commits are, and wherever restarts fall" (
  first: PlannedCommit,
  rest: List<PlannedCommit>,
) {
  pattern = [first] + rest
  var log = RecordLog.format(geometry)
  for index in 0..60 {
    commit = pattern[index % pattern.size]
    if commit.restarts_first { log = RecordLog.open(geometry) }
    log.append(filling(commit.page_count))
    _ = log.commit()
    expect_even_wear()
  }
}
