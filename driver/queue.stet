// The documents that haven't been wholly delivered yet, and which pages go on which sheet.
//
// Every sheet of every document has a serial number, which is its place in the output tray, from 0.
// So the one count `delivered` says where printing has got to, and where it restarts after a jam.
// When a document is cancelled, the sheets behind it move up, and so get lower serial numbers.

// Documents are numbered from 0, in the order that they were submitted.
pub type DocumentId = Size

pub type Side = front | back

// A document's pages are numbered from 1.
pub data Page { document: DocumentId, number: Int }

// A document's sheets are numbered from 1. Its last has no back if it has an odd number of pages.
pub data Sheet { document: DocumentId, number: Size, has_back: Bool }

// The page on this side, or none if that side stays blank.
pub fn Sheet.page(self, side: Side) -> Page? {
  claim (result is none) == (side == :back and not @has_back)
  claim if result is some(page) {
    page.document == @document
      and page.number.ceil_div(2) == @number
      and (page.number % 2 == 0) == (side == :back)
  }

  match side {
    :front => Page { document: @document, number: 2 * @number - 1 }
    :back => if @has_back { Page { document: @document, number: 2 * @number } } else { none }
  }
}

// A document has no pages, or so many that its sheets can't be numbered.
pub data BadPageCount { pages: Int }

BadPageCount is Shown {
  fn text(self) -> Text { "a document can't have {@pages} pages" }
}

// A document, whose sheets have the serial numbers first..end.
type Entry { document: DocumentId, first: Size, end: Size, has_last_back: Bool }

// The sheets that have the serial numbers first..end.
pub data Span { first: Size, end: Size } where first < end

pub fn Span.size(self) -> Size { @end - @first }

// The serial number that a sheet had before these were cancelled.
pub spec fn Span.old_serial(self, serial: Int) -> Int {
  if serial < @first { serial } else { serial + @size() }
}

pub type Queue {
  entries: Deque<Entry> = Deque(),
  // How many have ever been submitted.
  pub readonly documents: Size = 0,
  // These two count sheets, and leave out those that were cancelled.
  pub readonly delivered: Size = 0,
  pub readonly submitted: Size = 0,
  // It's kept here because its document may be finished, and so forgotten.
  pub readonly last_delivered: Sheet? = none,
}
  claim if @entries.size == 0 {
    @delivered == @submitted
  } else {
    @entries[0].first <= @delivered < @entries[0].end
      and @entries[@entries.size - 1].end == @submitted
  }
  claim every i in 0..@entries.size { @entries[i].first < @entries[i].end <= @submitted }
  claim every i in 1..@entries.size { @entries[i].first == @entries[i - 1].end }
  claim every i in 0..@entries.size {
    every j in 0..i { @entries[j].end <= @entries[i].first }
  }
  claim every i in 0..@entries.size {
    @entries[i].document < @documents
      and every j in 0..i { @entries[j].document < @entries[i].document }
  }

// Whether this number has been given out, and no sheet of that document is left to deliver.
pub spec fn Queue.is_done_with(self, document: Int) -> Bool {
  0 <= document < @documents
    and every serial in @delivered..@submitted { @sheet(serial).document != document }
}

// Whether it has just the sheets that it had before, in the same order, apart from these.
pub spec fn Queue.has_moved_up_from(self, before: Queue, cancelled: Span) -> Bool {
  @delivered == before.delivered
    and @submitted == before.submitted - cancelled.size()
    and every serial in @delivered..@submitted {
      @sheet(serial) == before.sheet(cancelled.old_serial(serial))
    }
}

pub fn Queue.new() -> Queue {
  claim result.delivered == 0 and result.submitted == 0 and result.documents == 0
  claim result.last_delivered is none

  Queue {}
}

pub fn Queue.submit(edit self, pages: Int) -> DocumentId fails BadPageCount {
  claim fails == (pages < 1 or Size.of(old @submitted + pages.ceil_div(2)) is none)
  claim @delivered == old @delivered and @last_delivered == old @last_delivered
  claim @submitted == old @submitted + if succeeds { pages.ceil_div(2) } else { 0 }

  // No two documents get the same number.
  claim @documents == old @documents + Int(succeeds)
  claim if succeeds { result == old @documents }

  // The document gets new sheets of its own, in order, after all the others.
  claim every serial in @delivered..old @submitted { @sheet(serial) == (old self).sheet(serial) }
  claim if succeeds {
    every serial in old @submitted..@submitted {
      @sheet(serial).document == result
        and @sheet(serial).number == serial - old @submitted + 1
        and @sheet(serial).has_back == (2 * @sheet(serial).number <= pages)
    }
  }

  if pages < 1 { fail BadPageCount { pages } }
  end = Size.of(@submitted + pages.ceil_div(2)) else fail BadPageCount { pages }
  document = @documents
  @documents += 1
  @entries.push_back(Entry { document, first: @submitted, end, has_last_back: pages % 2 == 0 })
  @submitted = end
  document
}

pub fn Queue.sheet(self, serial: Int) -> Sheet {
  require @delivered <= serial < @submitted
  claim never panics

  entry = @entries[@find(serial)]
  Sheet {
    document: entry.document,
    number: serial - entry.first + 1,
    has_back: entry.has_last_back or serial + 1 < entry.end,
  }
}

// The search is short, since the driver only asks about the next few sheets.
fn Queue.find(self, serial: Int) -> Size {
  require @delivered <= serial < @submitted
  claim never panics
  claim result < @entries.size and @entries[result].first <= serial < @entries[result].end

  var index = 0
  while @entries[index].end <= serial { index += 1 }

  index
}

// Records that the next sheet is in the output tray.
pub fn Queue.confirm_delivery(edit self) {
  require @delivered < @submitted
  claim @delivered == old @delivered + 1 and @submitted == old @submitted
  claim @documents == old @documents
  claim @last_delivered == (old self).sheet(old @delivered)
  claim every serial in @delivered..@submitted { @sheet(serial) == (old self).sheet(serial) }

  @last_delivered = @sheet(@delivered)
  @delivered += 1
  if @delivered == @entries[0].end { @entries.pop_front() }
}

// Every document with a lower number has been delivered or cancelled.
pub fn Queue.finished_documents(self) -> Size { @entries.first()?.document else @documents }

// All of a document's sheets, or none if it isn't in the queue.
pub fn Queue.span(self, document: Int) -> Span? {
  claim if result is some(span) { @delivered < span.end <= @submitted }
  claim every serial in @delivered..@submitted {
    if result is some(span) and span.first <= serial < span.end {
      @sheet(serial).document == document and @sheet(serial).number == serial - span.first + 1
    } else {
      @sheet(serial).document != document
    }
  }

  entry = @entries[try @find_document(document)]
  Span { first: entry.first, end: entry.end }
}

fn Queue.find_document(self, document: Int) -> Size? {
  claim if result is some(index) {
    index < @entries.size and @entries[index].document == document
  } else {
    every i in 0..@entries.size { @entries[i].document != document }
  }

  for index, entry in @entries {
    if entry.document == document { return index }
  }

  none
}

// Drops a document that has had no sheet delivered.
pub fn Queue.cancel(edit self, document: Int) {
  proved require @span(document) is some(span) and span.first >= @delivered
  claim @delivered == old @delivered and @last_delivered == old @last_delivered
  claim @documents == old @documents
  claim if (old self).span(document) is some(span) { @has_moved_up_from(old self, span) }

  index = @find_document(document) else panic("the document is in the queue")
  dropped = @entries.remove(index)
  sheets = dropped.end - dropped.first
  spec rest = @entries
  prove every i in index..rest.size {
    rest[i] == (old self).entries[i + 1] and dropped.end <= rest[i].first < rest[i].end
  }

  for later in index..@entries.size {
    invariant @entries.size == rest.size and every i in 0..rest.size {
      shift = if index <= i < later { sheets } else { 0 }
      @entries[i].document == rest[i].document
        and @entries[i].has_last_back == rest[i].has_last_back
        and @entries[i].first == rest[i].first - shift
        and @entries[i].end == rest[i].end - shift
    }

    @entries[later].first -= sheets
    @entries[later].end -= sheets
  }

  @submitted -= sheets

  // Each sheet is found in the same entry as before.
  spec span = Span { first: dropped.first, end: dropped.end }
  prove (old self).span(document) == span
  prove every i in 0..@entries.size {
    was = (old self).entries[if i < index { i } else { i + 1 }]
    shift = if i < index { 0 } else { sheets }
    @entries[i].document == was.document
      and @entries[i].has_last_back == was.has_last_back
      and @entries[i].first == was.first - shift
      and @entries[i].end == was.end - shift
      and (i < index) == (@entries[i].first < span.first)
      and (i < index) == (@entries[i].end <= span.first)
  }
}
