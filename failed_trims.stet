// Decides when a trim that failed takes effect.
//
// A failed trim's page may come to read whole at any time. So may those of its rivals, which are
// the other commits that follow the same commit. A failed trim that reads whole wins in three
// cases:
//
// 1. The latest whole commit leads back to it. history.stet finds that, as it does for any commit.
// 2. It's the latest whole commit itself, unless later pages show that the log went on without it
//    and never came back. `without_dropped_trims` looks for those.
// 3. A later rival is whole, but its log can't be used, and a later page shows that the log went on
//    without that rival. `fall_back_on_trim` looks for that.
//
// Otherwise it loses, even if that leaves a damaged log.
//
// A trim that has won can still lose later, to a commit that's torn now. `Threat` says how close
// that is, and so how carefully the copies that the trim freed have to be treated.

import ./backup { PageCopy }
import ./extent { Extent }
import ./flash { has_chip_failed }
import ./history { History, is_later }
import ./pages { PageNumber }
import ./pairing { Pairing }
import ./reader { Reader }
import ./survey { Survey }

// Reads the log, with or without each failed trim. `open` and `rescue` share this, so that they
// agree.
pub fn choose_log(source: Reader, pairing: Pairing, reach: Extent, edit bytes: [u8]) -> Survey {
  claim if has_chip_failed() { fails }
  claim if succeeds { result.is_of(reach, source.ring) }

  latest = without_dropped_trims(source, pairing, reach, edit bytes)
  if is_usable(latest, source) { return latest }
  fall_back_on_trim(latest, source, pairing, reach, edit bytes) else latest
}

// Reads the latest log that doesn't end with a dropped trim. The commit that took such a trim's
// place may have succeeded and then decayed, which mustn't cost any other records.
fn without_dropped_trims(
  source: Reader,
  pairing: Pairing,
  reach: Extent,
  edit bytes: [u8],
) -> Survey {
  claim if has_chip_failed() { fails }
  claim if succeeds { result.is_of(reach, source.ring) }

  var latest = survey.read_up_to(reach.end, source, pairing, reach, edit bytes)
  while dropped_trim(latest, source, reach.end, edit bytes) is some(trim) and trim > 0 {
    earlier = survey.read_up_to(trim - 1, source, pairing, reach, edit bytes)

    // A log of two blocks may begin just after its trim, so that the next commit follows none.
    if earlier.history.ledger.commits.is_empty() { break }
    latest = earlier
  }

  latest
}

// Returns an earlier log with a trim, if one can take the place of a log that can't be used.
//
// An earlier `open` may have returned a failed trim, while its later rival was unreadable. If the
// log then reused what that trim freed, it's too late for the rival to take its place. Decay can
// look just like reuse, so a commit only gives way if the chip shows that it failed.
fn fall_back_on_trim(
  unusable: Survey,
  source: Reader,
  pairing: Pairing,
  reach: Extent,
  edit bytes: [u8],
) -> Survey? {
  claim if has_chip_failed() { fails }
  claim if succeeds and result is some(found) { found.is_of(reach, source.ring) }

  var newest = unusable.history.ledger.last_start()
  while newest is some(start)
      and start > 0
      and was_passed_over(source, start, reach.end, edit bytes) {
    earlier = survey.read_up_to(start - 1, source, pairing, reach, edit bytes)
    if is_usable(earlier, source)
        and earlier.history.trim is not none
        and dropped_trim(earlier, source, reach.end, edit bytes) is none {
      return earlier
    }

    newest = earlier.history.ledger.last_start()
  }

  none
}

// Whether a log has lost nothing, and has no copy from its reserve on, as it would if another log
// had got that far.
fn is_usable(found: Survey, source: Reader) -> Bool {
  reserve_start = source.ring.reserve_start(found.history.ledger.beginning.page)
  found.damage is none and not source.has_copy_from(reserve_start)
}

// Whether a later page was written by a log that didn't have the commit that begins at `start`.
fn was_passed_over(source: Reader, start: PageNumber, end: PageNumber, edit bytes: [u8]) -> Bool {
  claim if has_chip_failed() { fails }

  for page in start..end {
    header = source.load_page_or_copy(page, edit bytes) else continue
    if header.passes_over(start) { return true }
  }

  false
}

// Returns the newest commit's page, if that's a trim that the log went on without, and never came
// back to.
fn dropped_trim(found: Survey, source: Reader, end: PageNumber, edit bytes: [u8]) -> PageNumber? {
  claim if has_chip_failed() { fails }

  if not found.history.ledger.ends_with_trim() { return none }

  trim = try found.history.ledger.last_start()
  var is_dropped = false
  for page in trim..end {
    header = source.load_page_or_copy(page, edit bytes) else continue
    if header.previous_start == trim { return none }
    is_dropped = header.commit_start != trim and (is_dropped or header.passes_over(trim))
  }

  if is_dropped { trim } else { none }
}

// What a torn commit could yet do to the log's latest trim. Each case includes the one before it.
pub type Threat =
  // Nothing but padding follows the newest commit, so there's no torn commit to read whole.
  | nothing_torn

  // Something torn follows it. If `open` releases copies that a trim freed, it then leaves the
  // packing of stranded ones for a later `open`, since packing could erase them.
  | torn_commit

  // That commit could belong to a log without the trim, and a page that the trim freed has nothing
  // left but a copy. So `vacate` is refused until the next commit.
  | may_need_freed_copy

// `broken` has the pages that aren't intact, `oldest` is the first page that hasn't been freed, and
// `torn_ahead` counts the pages that failed writes have left in the next block.
pub fn threat(
  history: History,
  copies: [PageCopy],
  broken: Set<Size>,
  oldest: Size,
  torn_ahead: Size,
) -> Threat {
  if not history.ledger.ends_spoiled() and torn_ahead == 0 { return :nothing_torn }

  has_sole_copy = copies.any(held => held.page < oldest and broken.has(held.page))
  if has_sole_copy and may_branch_before_trim(history) {
    :may_need_freed_copy
  } else {
    :torn_commit
  }
}

// Whether a torn commit after the last could belong to a log without the latest trim.
//
// A torn commit follows an acknowledged one, which is whole, and is no earlier than the one that
// the last commit follows. If that's one that this log dropped, the two logs part further back
// still.
fn may_branch_before_trim(history: History) -> Bool {
  var branch = history.ledger.previous_start
  for commit in history.dropped_since_trim {
    may_be_followed = not is_later(branch, than: commit.start)
    if may_be_followed and is_later(branch, than: commit.previous_start) {
      branch = commit.previous_start
    }
  }

  is_later(history.trim_page, than: branch)
}
