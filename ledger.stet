// The log's account of its acknowledged commits: where each one is, and what its pages went on.

import ./pages { Numbers, PageNumber }
import ./protection { Span }

// A page, with running counts of the pages before it. They needn't start at 0, so only the
// difference between two marks means anything.
pub data Mark { page: PageNumber, record_pages: Int = 0, padding_pages: Int = 0 }

// Whether the counts between two marks are possible, with no page counted twice.
spec fn Mark.leads_to(self, later: Mark) -> Bool {
  records = later.record_pages - @record_pages
  padding = later.padding_pages - @padding_pages
  records >= 0 and padding >= 0 and records + padding <= later.page - @page
}

fn Mark.spoiled_pages_until(self, later: Mark) -> Size {
  proved require @leads_to(later)

  later.page - @page - (later.record_pages - @record_pages) - (later.padding_pages - @padding_pages)
}

pub data Commit { start: Mark, end: PageNumber, records: Numbers }

// Only a trim is a commit with no records.
fn Commit.is_trim(self) -> Bool { @records.first == @records.next }

pub type Ledger {
  pub readonly beginning: Mark,
  pub readonly end: Mark,  // The next commit starts here.
  pub readonly commits: Deque<Commit> = Deque(),
  pub readonly kept: Numbers = Numbers {},

  // The first page of the commit that the newest follows, even if that's been trimmed.
  pub readonly previous_start: PageNumber? = none,
}
  claim (@previous_start else 0) <= @end.page
  claim @beginning.leads_to(@end) and Mark { page: 0 }.leads_to(@end)
  claim every earlier in 0..@commits.size {
    every later in earlier..@commits.size {
      @commits[earlier].start.leads_to(@commits[later].start)
    }
  }

  claim every index in 0..@commits.size {
    start = @commits[index].start
    @beginning.leads_to(start) and start.leads_to(@end) and start.page < @end.page
  }

pub fn Ledger.empty_at(page: PageNumber, kept: Numbers = Numbers {}) -> Ledger {
  Ledger { beginning: Mark { page }, end: Mark { page }, kept }
}

pub fn Ledger.record_pages(self) -> Size { @end.record_pages - @beginning.record_pages }
pub fn Ledger.padding_pages(self) -> Size { @end.padding_pages - @beginning.padding_pages }

pub fn Ledger.spoiled_pages(self) -> Size { @beginning.spoiled_pages_until(@end) }

// Returns the first page of the newest commit, if there is one.
pub fn Ledger.last_start(self) -> PageNumber? { @commits.last()?.start.page }

// Counts the commits that have no record numbered `number` or more, and no such record before them.
pub fn Ledger.commits_below(self, number: Int) -> Size {
  claim result <= @commits.size
  claim if number >= @kept.next { result == @commits.size }

  if number >= @kept.next { return @commits.size }

  var low: Size = 0, high: Size = @commits.size
  while low < high {
    decreases high - low

    middle = (low + high) / 2
    if @commits[middle].records.next <= number { low = middle + 1 } else { high = middle }
  }

  low
}

// Adds a commit, which has the pages up to `end` and the records up to `next_record`.
pub fn Ledger.add_commit(edit self, end: PageNumber, next_record: Size) {
  proved require @end.page < end
  claim @has_one_more(old self)

  records = Numbers { first: @kept.next, next: next_record }
  @previous_start = @last_start()
  @commits.push_back(Commit { start: @end, end, records })
  @kept.next = next_record
  @end = Mark { ..@end, page: end, record_pages: @end.record_pages + (end - @end.page) }
}

// Whether this has the same commits, and then one that starts where they ended.
pub spec fn Ledger.has_one_more(self, earlier: Ledger) -> Bool {
  count = earlier.commits.size
  @commits.size == count + 1
    and @commits[count].start == earlier.end
    and every index in 0..count { @commits[index] == earlier.commits[index] }
}

pub fn Ledger.add_padding(edit self) {
  proved require @end.page + 1 < 1 << 55

  @end = Mark { ..@end, page: @end.page + 1, padding_pages: @end.padding_pages + 1 }
}

pub fn Ledger.add_spoiled(edit self, count: Size) {
  proved require @end.page + count < 1 << 55

  @end.page += count
}

// Adds a commit before all the others, since recovery finds the newest first. Of the pages between
// it and the next, those that aren't `padding` are spoiled.
pub fn Ledger.add_earlier(
  edit self,
  span: Span,
  previous_start: PageNumber?,
  records: Numbers,
  padding: Size,
) {
  proved require span.start < span.end and span.end + padding <= @beginning.page
  proved require (previous_start else 0) < span.end

  @beginning = Mark {
    page: span.start,
    record_pages: @beginning.record_pages - (span.end - span.start),
    padding_pages: @beginning.padding_pages - padding,
  }

  if @commits.is_empty() {
    @kept.next = records.next
    @previous_start = previous_start
  }

  @kept.first = records.first
  @commits.push_front(Commit { start: @beginning, end: span.end, records })
  prove every index in 1..@commits.size { @commits[index] == (old @commits)[index - 1] }
}

// Moves the beginning past the first `count` commits.
pub fn Ledger.drop_commits(edit self, count: Size) {
  proved require count < @commits.size
  claim @beginning == old @commits[count].start and @commits.size == old @commits.size - count

  @beginning = @commits[count].start
  for done in 0..count {
    invariant @commits.size == old @commits.size - done
    invariant every index in 0..@commits.size { @commits[index] == (old @commits)[index + done] }

    @commits.pop_front()
  }
}

pub fn Ledger.drop_records(edit self, below: Size) { @kept.first = max(@kept.first, below) }

pub fn Ledger.ends_with_trim(self) -> Bool { @commits.last() is some(commit) and commit.is_trim() }

// Whether anything but padding has been written, or given up, since the newest commit.
pub fn Ledger.ends_spoiled(self) -> Bool {
  last = @commits.last() else return false
  last.start.spoiled_pages_until(@end) > 0
}

// Whether a trim, or a spoiled page that could be one, may lie among or after the two newest
// commits.
pub fn Ledger.may_have_recent_trim(self) -> Bool {
  previous = @commits.get(@commits.size - 2) else return true
  previous.is_trim() or @ends_with_trim() or previous.start.spoiled_pages_until(@end) > 0
}

// Whether no commit but the newest is known to have a page from this one on.
pub fn Ledger.has_only_newest_from(self, page: Size) -> Bool {
  (@previous_start else 0) < page and (@commits.get(@commits.size - 2)?.end else 0) <= page
}
