test "a document with an odd number of pages doesn't share its last sheet" {
  var queue = Queue.new()
  expect queue.submit(3) == 0 and queue.submit(2) == 1
  expect queue.sheet(1).page(:front) == Page { document: 0, number: 3 }
  expect queue.sheet(1).page(:back) is none
  expect queue.sheet(2).page(:front) == Page { document: 1, number: 1 }
  expect queue.sheet(2).page(:back) == Page { document: 1, number: 2 }
}

test "a page count that can't be printed is refused" {
  pages = each(0, -1, Int.min_value(), Int.max_value())
  var queue = Queue.new()
  expect queue.submit(pages) fails BadPageCount { .. }
  expect queue.submitted == 0 and queue.submit(1) == 0
}

test "a huge document takes no more room than a small one" {
  var queue = Queue.new()
  _ = queue.submit(2_000_000_000_001)
  expect queue.sheet(1_000_000_000_000).page(:front)?.number == 2_000_000_000_001
}

test "the sheets behind a cancelled document move up, and keep their pages" {
  var queue = Queue.new()
  for pages in [2, 4, 3] { _ = queue.submit(pages) }
  queue.cancel(1)
  expect queue.span(1) is none and queue.span(2) == Span { first: 1, end: 3 }
  expect queue.sheet(2) == Sheet { document: 2, number: 2, has_back: false }
  expect queue.submitted == 3 and queue.submit(1) == 3
}

type FewPages = Int where 1 <= it <= 7
type Step = submit(FewPages) | deliver | cancel(u8)

test "the queue agrees with a plain list of sheets" (steps: List<Step>) {
  var queue = Queue.new(), waiting = List<Sheet>(), documents = 0
  for step in steps {
    match step {
      :submit(pages) => {
        expect queue.submit(pages) == documents
        for front in 1..=pages by 2 {
          waiting.push(Sheet {
            document: documents,
            number: front / 2 + 1,
            has_back: front < pages,
          })
        }

        documents += 1
      }
      :deliver => if not waiting.is_empty() {
        queue.confirm_delivery()
        waiting.remove(0)
      }
      :cancel(choice) => {
        document = choice % (documents + 1)
        expect (queue.span(document) is not none)
          == waiting.any(sheet => sheet.document == document)
        if waiting.any(sheet => sheet.document == document and sheet.number == 1) {
          queue.cancel(document)
          waiting.retain(sheet => sheet.document != document)
        }
      }
    }

    expect queue.submitted - queue.delivered == waiting.size
    expect queue.finished_documents() == (waiting.first()?.document else documents)
    for offset, sheet in waiting { expect queue.sheet(queue.delivered + offset) == sheet }
  }
}
