test "a document with an odd number of pages doesn't share its last sheet" {
  var queue = Queue.new()
  expect queue.submit(3) == 0 and queue.submit(2) == 1
  expect queue.sheet(1).page(:front) == Page { document: 0, number: 3 }
  expect queue.sheet(1).page(:back) is none
  expect queue.sheet(2).page(:front) == Page { document: 1, number: 1 }
  expect queue.sheet(2).page(:back) == Page { document: 1, number: 2 }
}

test "a page count that can't be printed is refused" {
  pages = each(0, -1, Int.min_value(), Int.max_value())
  var queue = Queue.new()
  expect queue.submit(pages) fails BadPageCount { .. }
  expect queue.submitted == 0 and queue.submit(1) == 0
}

test "a huge document takes no more room than a small one" {
  var queue = Queue.new()
  _ = queue.submit(2_000_000_000_001)
  expect queue.sheet(1_000_000_000_000).page(:front)?.number == 2_000_000_000_001
}

type FewPages = Int where 1 <= it <= 7
type Step = submit(FewPages) | deliver

test "it agrees with a plain list of sheets" (steps: List<Step>) {
  var queue = Queue.new(), waiting = List<Sheet>(), documents = 0
  for step in steps {
    match step {
      :submit(pages) => {
        expect queue.submit(pages) == documents
        for front in 1..=pages by 2 {
          waiting.push(Sheet {
            document: documents,
            number: front / 2 + 1,
            has_back: front < pages,
          })
        }

        documents += 1
      }
      :deliver => if not waiting.is_empty() {
        queue.confirm_delivery()
        waiting.remove(0)
      }
    }

    expect queue.submitted - queue.delivered == waiting.size
    expect queue.finished_documents == (waiting.first()?.document else documents)
    for offset, sheet in waiting { expect queue.sheet(queue.delivered + offset) == sheet }
  }
}
