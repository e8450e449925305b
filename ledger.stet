// The log's account of its acknowledged commits: where each one is, and what its pages went on.

import ./pages { Numbers, PageNumber }
import ./protection { Span }

// A page, with running counts of the pages before it. They needn't start at 0, so only the
// difference between two marks means anything.
pub data Mark { page: PageNumber, record_pages: Int = 0, padding_pages: Int = 0 }

// Whether the counts between two marks are possible, with no page counted twice.
spec fn Mark.leads_to(self, later: Mark) -> Bool {
  records = later.record_pages - @record_pages
  padding = later.padding_pages - @padding_pages
  records >= 0 and padding >= 0 and records + padding <= later.page - @page
}

pub data Commit { start: Mark, end: PageNumber, records: Numbers }

pub type Ledger {
  pub readonly beginning: Mark,
  pub readonly end: Mark,  // The next commit starts here.
  pub readonly commits: Deque<Commit> = Deque(),
  pub readonly kept: Numbers = Numbers {},
}
  claim @beginning.leads_to(@end) and Mark { page: 0 }.leads_to(@end)
  claim every index in 0..@commits.size {
    start = @commits[index].start
    @beginning.leads_to(start) and start.leads_to(@end) and start.page < @end.page
  }

pub fn Ledger.empty_at(page: PageNumber, kept: Numbers = Numbers {}) -> Ledger {
  Ledger { beginning: Mark { page }, end: Mark { page }, kept }
}

pub fn Ledger.record_pages(self) -> Size { @end.record_pages - @beginning.record_pages }
pub fn Ledger.padding_pages(self) -> Size { @end.padding_pages - @beginning.padding_pages }

pub fn Ledger.spoiled_pages(self) -> Size {
  @end.page - @beginning.page - @record_pages() - @padding_pages()
}

// Returns the first page of the newest commit, if there is one.
pub fn Ledger.last_start(self) -> PageNumber? { @commits.last()?.start.page }

// Counts the commits that have no record numbered `number` or more, and no such record before them.
pub fn Ledger.commits_below(self, number: Int) -> Size {
  claim result <= @commits.size

  var low: Size = 0, high: Size = @commits.size
  while low < high {
    decreases high - low

    middle = (low + high) / 2
    if @commits[middle].records.next <= number { low = middle + 1 } else { high = middle }
  }

  low
}

// Adds a commit, which has the pages up to `end` and the records up to `next_record`.
pub fn Ledger.add_commit(edit self, end: PageNumber, next_record: Size) {
  proved require @end.page < end

  records = Numbers { first: @kept.next, next: next_record }
  @commits.push_back(Commit { start: @end, end, records })
  @kept.next = next_record
  @end = Mark { ..@end, page: end, record_pages: @end.record_pages + (end - @end.page) }
}

pub fn Ledger.add_padding(edit self) {
  @end = Mark { ..@end, page: @end.page + 1, padding_pages: @end.padding_pages + 1 }
}

// Adds a commit before all the others, since recovery finds the newest first. Of the pages between
// it and the next, those that aren't `padding` are spoiled.
pub fn Ledger.add_earlier(edit self, span: Span, records: Numbers, padding: Size) {
  proved require span.start < span.end and span.end + padding <= @beginning.page

  @beginning = Mark {
    page: span.start,
    record_pages: @beginning.record_pages - (span.end - span.start),
    padding_pages: @beginning.padding_pages - padding,
  }

  if @commits.is_empty() { @kept.next = records.next }
  @kept.first = records.first
  @commits.push_front(Commit { start: @beginning, end: span.end, records })
}

// Drops the first `count` commits, and the records numbered below `first_record`.
pub fn Ledger.trim(edit self, count: Size, first_record: Size) {
  proved require count < @commits.size

  @beginning = @commits[count].start
  for _ in 0..count { @commits.pop_front() }
  @kept.first = max(@kept.first, first_record)
}

// Only a trim is a commit with no records.
pub fn Ledger.ends_with_trim(self) -> Bool {
  @commits.last() is some(commit) and commit.records.first == commit.records.next
}

// Whether anything but padding has been written, or given up, since the newest commit.
pub fn Ledger.ends_spoiled(self) -> Bool {
  last = @commits.last() else return false
  @end.page - last.end > @end.padding_pages - last.start.padding_pages
}
