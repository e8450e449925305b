// A model of the log, which `run` takes through a list of steps and power cuts beside the real one.
//
// Each step works out what should happen, from the records so far and from what the referee has
// seen on the chip. It then makes the call, and compares. After a cut, the log is opened again.

import random
import ../../flash { Fault, Flash, Geometry }
import ../../pairlog { Problem, RecordLog }
import ../../simulator { Chip, Damage }
import ./layout
import ./referee { Referee }

pub type RecordSize = Int where 0 <= it <= 40
pub type Few = Int where 0 <= it <= 3

// A cut comes this many writes and erases after the one before it, so it can interrupt a recovery.
pub data Cut { after: u8, damage: Damage, blanks_partners: Bool = false }

// A blank record looks like erased flash, so a half-done write of its page may be as good as whole.
// `heal` is a restart after which the pages that cuts have harmed read whole. After
// `heal_some`, only some of them do. An `update` vacates the backup area, and fills it with
// rubbish.
pub type Step =
  | append(RecordSize)
  | append_blank(RecordSize)
  | commit
  | trim_oldest(RecordSize)
  | trim_all_but(Few)
  | vacate
  | update
  | reopen
  | heal
  | heal_some
  | fail_read(after: u8)

// A commit's pages, and the number after that of its last record.
data Saved { start: Int, end: Int, next_number: Int }

// Every record since the format, the number of the first that's kept, and the commits from the
// log's beginning on.
data Contents {
  records: List<List<u8>> = [],
  first: Int = 0,
  commits: List<Saved> = [],
  lone_trim: Saved? = none,
}

fn Contents.kept(self) -> [List<u8>] { @records[@first..] }
fn Contents.beginning(self) -> Int? { @commits.first()?.start }
fn Contents.pages(self) -> Int { @commits.sum(commit => commit.end - commit.start) }

// A commit that failed after its last page was at least partly written, and what the log would have
// held if it hadn't.
data Attempt { contents: Contents, start: Int, end: Int, last_page: List<u8> }

fn Attempt.is_trim(self) -> Bool { layout.is_trim(@last_page) }

// `pending` has the records that aren't committed yet, whose pages begin at `pending_start`.
type Trial {
  referee: Referee,
  log: RecordLog,
  cuts: List<Cut>,
  acknowledged: Contents = Contents {},
  before_failed_trim: Contents? = none,  // `open` may go back to this, until a commit succeeds.
  pending: List<List<u8>> = [],
  pending_start: Int = 0,
  attempts: List<Attempt> = [],    // Those after the last acknowledged commit.
  can_heal: Bool = true,           // This rules out README.md's limit 18.
  may_be_unsettled: Bool = false,  // Whether `vacate` may wait for the next commit.
  earlier_backup_writes: Int = 0,  // Those from before the log was last opened.
  rng: random.Rng = random.new(0),
}

// Fails the test if the log breaks a rule. The chip gets one more block than `shape` has, for the
// reserve.
pub fn run(shape: Geometry, steps: [Step], cuts: [Cut]) {
  geometry = Geometry { ..shape, log_blocks: shape.log_blocks + 1 }
  var judge = Referee { chip: Chip(geometry) }
  log = with Flash = edit judge { RecordLog.format(geometry) }
  var trial = Trial { referee: judge, log, cuts: cuts.reversed() }
  trial.arm_next_cut()
  for step in steps {
    trial.perform(step) catch Fault(_) {
      trial.arm_next_cut()
      trial.reopen()
    }
  }

  trial.reopen()
  expect not trial.referee.has_erased_too_soon
}

fn Trial.arm_next_cut(edit self) {
  cut = @cuts.pop() else return
  @referee.chip.cut_power(cut.after, cut.damage)
  @referee.blanks_partners = cut.blanks_partners
}

fn Trial.perform(edit self, step: Step) {
  match step {
    :append(size) => @append(@rng.bytes(@scaled(size)))
    :append_blank(size) => @append(List.filled(@scaled(size), u8(0xff)))
    :commit => @commit()
    :trim_oldest(count) => @trim(@acknowledged.first + count - 1)
    :trim_all_but(count) => @trim(@acknowledged.records.size - count)
    :vacate => _ = @vacate()
    :update => if @vacate() { @run_boot_loader() }
    :reopen => @reopen()
    :heal | :heal_some => {
      if @can_heal { @referee.heal(() => step is :heal or @rng.chance(0.4)) }
      @reopen()
    }
    :fail_read(after) => @referee.reads_until_fault = after
  }
}

fn Trial.payload_size(self) -> Int { @referee.chip.geometry.page_size - layout.header_size }

// A step's size is for pages that hold 12 bytes. On larger ones, this ends the record at the same
// sort of place: near a page's start, in its middle, or near its end.
fn Trial.scaled(self, size: RecordSize) -> Int {
  rest = size % 12
  size / 12 * @payload_size() + match rest {
    0..=3 => rest
    4 | 5 => rest * @payload_size() / 12
    else => @payload_size() - 12 + rest
  }
}

fn Trial.append(edit self, record: [u8]) {
  fits = @pending_start + @pages_for(@pending + [record]) <= @referee.reserve_start()
  if not fits and @is_promised(record) { return @append_to_new_block(record) }

  with Flash = edit @referee {
    if fits { @log.append(record) } else { expect @log.append(record) fails Problem.full }
  }

  if fits { @pending.push(record) }
  expect @log.report().pending_pages == @referee.next_page - @pending_start
}

fn Trial.is_promised(self, record: [u8]) -> Bool {
  geometry = @referee.chip.geometry
  trim_pages = 1 + (@referee.partners(0).max() else 0)
  room = geometry.pages(:log) - geometry.pages_per_log_block - trim_pages
  @pending.is_empty() and @acknowledged.kept().is_empty() and @pages_for([record]) <= room
}

// The log has to pad to the end of its block, and save a trim in the next one's first page.
fn Trial.append_to_new_block(edit self, record: [u8]) {
  start = @pending_start.round_up(@referee.chip.geometry.pages_per_log_block)
  own = Saved { start, end: start + 1, next_number: @acknowledged.records.size }
  trimmed = Contents { ..@acknowledged, commits: [own] }
  earlier_page = copy @referee.written.get(start)
  @referee.coming_trim = start
  with Flash = edit @referee { @log.append(record) } catch Fault(fault) {
    if @referee.coming_trim.take() is none {
      @acknowledge(trimmed)
    } else if @referee.written.get(start) != earlier_page {
      @note_attempt(trimmed)
    }

    fail fault
  }

  expect @referee.coming_trim is none
  @acknowledge(trimmed)
  @pending = [record]
  @pending_start = start + 1 + @referee.padding_pages()
  expect @log.report().pending_pages == @referee.next_page - @pending_start
}

fn Trial.commit(edit self) {
  if not @pending.is_empty() { return @save(@with_pending(), none) }

  writes = @referee.chip.writes(:log)
  with Flash = edit @referee { expect @log.commit() == :not_needed }
  expect @referee.chip.writes(:log) == writes
  @check_at_rest()
}

fn Trial.trim(edit self, number: Int) {
  next_number = @acknowledged.records.size
  if not @pending.is_empty() { return @expect_refusal(number, :uncommitted) }
  if number > next_number { return @expect_refusal(number, :no_such_record) }

  first = max(number, @acknowledged.first)
  earlier = @acknowledged.commits
  holder = earlier.find_where(commit => commit.next_number > first) else earlier.size
  own = Saved { start: @pending_start, end: @pending_start + 1, next_number }
  trimmed = Contents { ..@acknowledged, first, commits: earlier[holder..] + [own] }

  geometry = @referee.chip.geometry
  frees_block = geometry.log_blocks > 1
    and trimmed.commits[0].start >= @referee.oldest_page() + geometry.pages_per_log_block
  if not frees_block and first == @acknowledged.first {
    with Flash = edit @referee { expect @log.trim(number) == :not_needed }
    @check_at_rest()
  } else if not frees_block and @pending_start == @referee.reserve_start() {
    @expect_refusal(number, :full)
  } else {
    @save(trimmed, number)
  }
}

fn Trial.expect_refusal(edit self, number: Int, expected: Problem) {
  earlier = @log.report()
  _ = with Flash = edit @referee { @log.trim(number) } catch Problem(problem) {
    expect problem == expected and @log.report() == earlier
    return
  }

  panic("a trim wasn't refused")
}

// Returns false if it's refused.
fn Trial.vacate(edit self) -> Bool {
  refusal = @reason_not_to_vacate()
  start = @referee.next_page
  end = @referee.end_of_awaited()
  earlier = @log.report()
  newest = @acknowledged.commits.last()?.end else 0
  rivals = @attempts.filter(attempt => attempt.start >= newest and @could_heal(attempt))
  (log_writes, log_erases, backup_writes, backup_erases) = @operations()
  padded = with Flash = edit @referee { @log.vacate() } catch Problem(problem) {
    expect problem == (refusal else :unsettled_trim) and (refusal is not none or @may_be_unsettled)
    expect @log.report() == earlier
    expect @operations() == (log_writes, log_erases, backup_writes, backup_erases)
    return false
  }

  geometry = copy @referee.chip.geometry
  expect refusal is none and padded == end - start
  expect @operations()
    == (log_writes + padded, log_erases, backup_writes, backup_erases + geometry.backup_blocks)
  for page in 0..geometry.pages(:backup) {
    expect @referee.chip.peek(:backup, page).all(byte => byte == 0xff)
  }

  expect rivals.all(attempt => @could_heal(attempt))
  @check_at_rest()
  true
}

// Whether all that a failed commit needs is still there, apart from its own pages.
fn Trial.could_heal(self, attempt: Attempt) -> Bool {
  earlier = attempt.contents.commits.filter(commit => commit.start < attempt.start)
  @referee.written.get(attempt.end - 1) == attempt.last_page
    and not @referee.wiped.has(attempt.end - 1)
    and not @referee.has_overrun(attempt.contents.commits[0].start)
    and earlier.all(commit => @referee.can_read(commit.start, commit.end))
}

fn Trial.reason_not_to_vacate(self) -> Problem? {
  if not @pending.is_empty() { return :uncommitted }
  if @referee.needed_copy_counts().1 > 0 { return :stranded }
  none
}

fn Trial.operations(self) -> (Int, Int, Int, Int) {
  chip = @referee.chip
  (chip.writes(:log), chip.erases(:log), chip.writes(:backup), chip.erases(:backup))
}

// It writes some of each backup block's pages, which may still look erased. Cuts fall on it too.
fn Trial.run_boot_loader(edit self) {
  geometry = copy @referee.chip.geometry
  size = geometry.pages_per_backup_block
  for block in 0..geometry.backup_blocks {
    for position in 0..@rng.below(size + 1) {
      var bytes = List.filled(geometry.page_size, u8(0xff))
      if @rng.chance(0.7) { bytes = @rng.bytes(geometry.page_size) }
      with Flash = edit @referee { Flash.write(:backup, block * size + position, bytes) }
    }
  }

  @reopen()
}

// Commits, or trims below a number, which should leave the log with these `contents`.
fn Trial.save(edit self, take contents: Contents, trim_number: Int?) {
  end = contents.commits[contents.commits.size - 1].end
  var exposed = 0, padding = 0
  for page in @pending_start..end {
    if @referee.partners(page).max() is some(partner) and partner >= end {
      exposed += 1
      padding = max(padding, partner + 1 - end)
    }
  }

  room = if @needs_idle_block(end, trim_number) and @referee.is_backup_tied_up(end) {
    0
  } else {
    @referee.backup_room()
  }

  earlier = @log.report()
  earlier_copies = @referee.chip.writes(:backup)
  earlier_page = copy @referee.written.get(end - 1)
  chosen = with Flash = edit @referee {
    if trim_number is some(number) { @log.trim(number) } else { @log.commit() }
  } catch Fault(fault) {
    if @referee.written.get(end - 1) != earlier_page { @note_attempt(contents) }
    fail fault
  }

  writes = (@referee.next_page - end, @referee.chip.writes(:backup) - earlier_copies)
  match chosen {
    :not_needed => expect exposed == 0 and writes == (0, 0)
    :padding(count) => {
      expect count == padding and writes == (padding, 0)
      expect padding <= exposed or exposed > room
    }
    :copies(count) => expect count == exposed and writes == (0, exposed) and exposed < padding
  }

  spent = @log.report()
  expect spent.copies_written - earlier.copies_written == writes.1

  // A trim may drop earlier padding too, so only the total that `check_at_rest` checks applies to
  // it.
  if trim_number is none {
    expect spent.padding_pages - earlier.padding_pages == writes.0
  }

  @acknowledge(contents)
  @check_at_rest()
}

// Whether this commit, which ends at `end`, is the first in its block, and is a trim or follows one
// or a torn page.
fn Trial.needs_idle_block(self, end: Int, trim_number: Int?) -> Bool {
  previous = @acknowledged.commits.last() else return false
  if previous.end > end - end % @referee.chip.geometry.pages_per_log_block { return false }

  trim_number is not none
    or @referee.written.get(previous.start) is some(page) and layout.is_trim(page)
    or @referee.has_torn_page(previous.end, @pending_start)
}

fn Trial.acknowledge(edit self, take contents: Contents) {
  @acknowledged = contents
  @before_failed_trim = none
  @attempts.clear()
  @may_be_unsettled = false
  @referee.beginning = @acknowledged.beginning()
}

fn Trial.note_attempt(edit self, take contents: Contents) {
  Saved { start, end, .. } = contents.commits[contents.commits.size - 1]
  last_page = @referee.written.get(end - 1) else return
  @attempts.push(Attempt { contents, start, end, last_page })
}

// Its block may have been erased since, and used for another commit. So may the blocks before it,
// if a rival trim freed them, and then its reserve may have been used too.
fn Trial.is_whole(self, attempt: Attempt) -> Bool {
  attempt.contents.commits.all(commit => @referee.can_read(commit.start, commit.end))
    and @referee.written[attempt.end - 1] == attempt.last_page
    and not (attempt.is_trim() and @referee.has_gone_on_without(attempt.start))
    and not @referee.has_overrun(attempt.contents.commits[0].start)
}

// Opens the log until no cut interrupts that. It has to give the latest failed commit that's whole,
// or else what was acknowledged.
fn Trial.reopen(edit self) {
  geometry = copy @referee.chip.geometry
  if @before_failed_trim.take() is some(earlier) { @acknowledged = earlier }
  if @acknowledged.lone_trim.take() is some(trim) { @acknowledged.commits = [trim] }

  var tries = 0, is_cut_held_back = false, whole: Size? = none
  loop {
    tries += 1
    whole = @attempts.find_last_where(attempt => @is_whole(attempt))
    expected = if whole is some(index) { @attempts[index].contents } else { @acknowledged }
    @expect_rescue_of(expected)
    @referee.restart(expected.beginning())
    @may_be_unsettled = @referee.has_sole_copy_of_freed_page()
      and @referee.has_torn_page_from(expected.commits.last()?.end else 0)
    @earlier_backup_writes = @referee.chip.writes(:backup)
    @log = with Flash = edit @referee { RecordLog.open(geometry) } catch Fault(_) {
      // Erasing an empty log takes so long that it could use up all the cuts.
      is_cut_held_back = tries >= 3 and whole is none and @acknowledged.commits.is_empty()
      if not is_cut_held_back { @arm_next_cut() }
      continue
    }

    break
  }

  if is_cut_held_back { @arm_next_cut() }
  @referee.pass_over_to(@referee.reserve_start() - @log.report().free_pages)

  // A read fails only once.
  found = with Flash = edit @referee {
    @log.records() catch Fault(_) { @log.records() }
  }

  if whole is some(index) {
    attempt = @attempts[index]
    if @referee.is_cornered(attempt.start, attempt.end) { @stay_within_limit() }
    if attempt.is_trim() {
      @before_failed_trim = @acknowledged
    } else {
      @attempts.remove_range(0, index + 1)
    }

    @acknowledged = attempt.contents
  }

  expect found == @acknowledged.kept()
  if @acknowledged.commits.is_empty() {
    // The chip has been erased.
    @attempts.clear()
    @referee.restart(none)
  }

  @check_at_rest()
}

// It takes a blank page that heals, and then a cut, to lose a cornered commit. The page may have
// healed already, if failed trims in the reserve were all that kept its block given up.
fn Trial.stay_within_limit(edit self) {
  @can_heal = false
  if not @referee.shows_given_up() {
    @cuts.clear()
    @referee.chip.restart()
  }
}

// This goes around the referee, so that it's still `open` whose reads fail.
fn Trial.expect_rescue_of(edit self, contents: Contents) {
  geometry = copy @referee.chip.geometry
  var found = List<List<u8>>()
  gaps = with Flash = edit @referee.chip {
    RecordLog.rescue(geometry, record => found.push(record))
  }

  expect found == contents.kept() and gaps == 0
}

fn Trial.with_pending(self) -> Contents {
  records = @acknowledged.records + @pending
  end = @pending_start + @pages_for(@pending)
  commit = Saved { start: @pending_start, end, next_number: records.size }
  Contents { records, first: @acknowledged.first, commits: @acknowledged.commits + [commit] }
}

// This too goes around the referee.
fn Trial.expect_numbered_records(edit self) {
  from = @rng.between(@acknowledged.first - 1, @acknowledged.records.size + 1)
  var expected = max(from, @acknowledged.first)
  with Flash = edit @referee.chip {
    @log.each_from(from, (number, record) => {
      expect number == expected and record == @acknowledged.records[number]
      expected += 1
    })
  }

  expect expected == max(from, @acknowledged.records.size)
}

// With two blocks, and no copies, a log begins after a trim that fills a block. Until its next
// commit is saved, it needs that trim just as much.
fn Trial.begin_after_lone_trim(edit self) {
  geometry = @referee.chip.geometry
  block_size = geometry.pages_per_log_block
  if geometry.log_blocks != 2 or (block_size > 2 and geometry.backup_blocks > 0) { return }
  if not @acknowledged.kept().is_empty() or @acknowledged.pages() == 0 { return }
  if @referee.padding_pages() != block_size - 1 { return }

  end = @referee.next_page
  @acknowledged.lone_trim = @acknowledged.commits[0]
  @acknowledged.commits[0] = Saved { ..@acknowledged.commits[0], start: end, end }
  @referee.beginning = end
  @referee.spoiled_reserve = 0
}

// Checks the numbers and the report, which is done whenever nothing awaits a commit.
fn Trial.check_at_rest(edit self) {
  @begin_after_lone_trim()
  expect @log.first_number() == @acknowledged.first
  expect @log.next_number() == @acknowledged.records.size
  @expect_numbered_records()

  spent = @log.report()
  beginning = @acknowledged.beginning() else 0
  expect spent.trimmed_pages == beginning - @referee.oldest_page()
  expect spent.record_pages == @acknowledged.pages() and spent.pending_pages == 0
  expect spent.padding_pages == @referee.padding_pages()
  expect spent.free_pages == @referee.reserve_start() - @referee.next_page
  expect (spent.waiting_copies, spent.stranded_copies) == @referee.needed_copy_counts()
  expect spent.spoiled_pages - @referee.spoiled_reserve
    == @referee.next_page - beginning - @acknowledged.pages() - spent.padding_pages
  expect spent.reserved_pages + @referee.spoiled_reserve
    == @referee.oldest_page() + @referee.chip.geometry.pages(:log) - @referee.reserve_start()
  expect @referee.backup_room() <= spent.backup_room <= @referee.most_backup_room()
  expect spent.copies_written == @referee.chip.writes(:backup) - @earlier_backup_writes

  @pending.clear()
  @pending_start = @referee.next_page
}

// The 4 bytes that come before a record can't be split.
fn Trial.pages_for(self, records: [List<u8>]) -> Int {
  payload_size = @payload_size()
  var bytes = 0
  for record in records {
    if bytes % payload_size > payload_size - 4 { bytes = bytes.round_up(payload_size) }
    bytes += 4 + record.size
  }

  bytes.ceil_div(payload_size)
}
