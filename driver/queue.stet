// The documents that haven't been wholly delivered yet, and which pages go on which sheet.
//
// Every sheet of every document has a serial number, which is its place in the output tray, from 0.
// So the one count `delivered` says where printing has got to, and where it restarts after a jam.

// Documents are numbered from 0, in the order that they were submitted.
pub type DocumentId = Size

pub type Side = front | back

// A document's pages are numbered from 1.
pub data Page { document: DocumentId, number: Int }

// A document's sheets are numbered from 1. Its last has no back if it has an odd number of pages.
pub data Sheet { document: DocumentId, number: Size, has_back: Bool }

// The page on this side, or none if that side stays blank.
pub fn Sheet.page(self, side: Side) -> Page? {
  claim (result is none) == (side == :back and not @has_back)
  claim if result is some(page) {
    page.document == @document
      and page.number.ceil_div(2) == @number
      and (page.number % 2 == 0) == (side == :back)
  }

  match side {
    :front => Page { document: @document, number: 2 * @number - 1 }
    :back => if @has_back { Page { document: @document, number: 2 * @number } } else { none }
  }
}

// A document has no pages, or so many that its sheets can't be numbered.
pub data BadPageCount { pages: Int }

BadPageCount is Shown {
  fn text(self) -> Text { "a document can't have {@pages} pages" }
}

// A document, whose sheets have the serial numbers first..end.
type Entry { first: Size, end: Size, has_last_back: Bool }

pub type Queue {
  entries: Deque<Entry> = Deque(),
  pub readonly finished_documents: Size = 0,
  // These two count sheets.
  pub readonly delivered: Size = 0,
  pub readonly submitted: Size = 0,
  // It's kept here because its document may be finished, and so forgotten.
  pub readonly last_delivered: Sheet? = none,
}
  claim if @entries.size == 0 {
    @delivered == @submitted
  } else {
    @entries[0].first <= @delivered < @entries[0].end
      and @entries[@entries.size - 1].end == @submitted
  }
  claim every i in 0..@entries.size { @entries[i].first < @entries[i].end <= @submitted }
  claim every i in 1..@entries.size { @entries[i].first == @entries[i - 1].end }
  claim every i in 0..@entries.size {
    every j in 0..i { @entries[j].end <= @entries[i].first }
  }
  // Each document has a sheet, so the documents' numbers can't run out before the sheets' do.
  claim @finished_documents + @entries.size <= @submitted
  claim every i in 0..@entries.size { @finished_documents + i <= @entries[i].first }

// How many documents have ever been submitted.
pub spec fn Queue.documents(self) -> Int { @finished_documents + @entries.size }

pub fn Queue.new() -> Queue {
  claim result.delivered == 0 and result.submitted == 0 and result.documents() == 0
  claim result.last_delivered is none

  Queue {}
}

pub fn Queue.submit(edit self, pages: Int) -> DocumentId fails BadPageCount {
  claim fails == (pages < 1 or Size.of(old @submitted + pages.ceil_div(2)) is none)
  claim @delivered == old @delivered and @last_delivered == old @last_delivered
  claim @submitted == old @submitted + if succeeds { pages.ceil_div(2) } else { 0 }

  // No two documents get the same number.
  claim @documents() == (old self).documents() + Int(succeeds)
  claim if succeeds { result == (old self).documents() }

  // The document gets new sheets of its own, in order, after all the others.
  claim every serial in @delivered..old @submitted { @sheet(serial) == (old self).sheet(serial) }
  claim if succeeds {
    every serial in old @submitted..@submitted {
      @sheet(serial).document == result
        and @sheet(serial).number == serial - old @submitted + 1
        and @sheet(serial).has_back == (2 * @sheet(serial).number <= pages)
    }
  }

  if pages < 1 { fail BadPageCount { pages } }
  end = Size.of(@submitted + pages.ceil_div(2)) else fail BadPageCount { pages }
  document = @finished_documents + @entries.size
  @entries.push_back(Entry { first: @submitted, end, has_last_back: pages % 2 == 0 })
  @submitted = end
  document
}

pub fn Queue.sheet(self, serial: Int) -> Sheet {
  require @delivered <= serial < @submitted
  claim never panics

  index = @find(serial)
  entry = @entries[index]
  Sheet {
    document: @finished_documents + index,
    number: serial - entry.first + 1,
    has_back: entry.has_last_back or serial + 1 < entry.end,
  }
}

// The search is short, since the driver only asks about the next few sheets.
fn Queue.find(self, serial: Int) -> Size {
  require @delivered <= serial < @submitted
  claim result < @entries.size and @entries[result].first <= serial < @entries[result].end

  var index = 0
  while @entries[index].end <= serial { index += 1 }

  index
}

// Records that the next sheet is in the output tray.
pub fn Queue.confirm_delivery(edit self) {
  require @delivered < @submitted
  claim @delivered == old @delivered + 1 and @submitted == old @submitted
  claim @documents() == (old self).documents()
  claim @last_delivered == (old self).sheet(old @delivered)
  claim every serial in @delivered..@submitted { @sheet(serial) == (old self).sheet(serial) }

  @last_delivered = @sheet(@delivered)
  @delivered += 1
  if @delivered == @entries[0].end {
    @entries.pop_front()
    @finished_documents += 1
  }
}
