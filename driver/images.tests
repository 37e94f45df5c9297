fn queue_of(page_counts: [Int]) -> Queue {
  var documents = Queue.new()
  for pages in page_counts { _ = documents.submit(pages) }
  documents
}

// Renders a byte at a time, so that each page takes three calls.
fn Images.work(edit self, documents: Queue, calls: Int) {
  for _ in 0..calls {
    @render(documents, (page, edit image) => {
      label = "{page.document}:{page.number}"
      image.push(label[image.size])
      image.size == label.size
    })
  }
}

fn Images.text(edit self, serial: Size, side: Side) -> Text {
  var text = ""
  @spend(Face { serial, side }, image => text.add(image.utf8_lossy()))
  text
}

test "a sheet is ready only when both of its pages are complete" {
  var images = Images.new(4)
  images.work(queue_of([2]), 5)
  expect not images.is_ready(0)
  images.work(queue_of([2]), 1)
  expect images.is_ready(0) and not images.is_ready(1)
  expect images.text(0, :back) == "0:2" and images.text(0, :front) == "0:1"
}

test "rendering waits for a free buffer, and finds it empty" {
  documents = queue_of([2, 2])
  var images = Images.new(3)
  images.work(documents, 100)
  expect images.held() == 3 and not images.is_ready(1)
  expect images.text(0, :front) == "0:1"
  images.work(documents, 100)
  expect images.text(1, :front) == "1:1" and images.text(1, :back) == "1:2"
  expect images.held() == 1
}

test "a blank back takes no buffer" {
  var images = Images.new(2)
  images.work(queue_of([1, 1, 1]), 100)
  expect images.is_ready(1) and not images.is_ready(2)
}

test "a rewind drops whole and partial images alike" {
  documents = queue_of([6])
  var images = Images.new(6)
  images.work(documents, 13)
  images.rewind(1)
  expect images.held() == 0 and not images.is_ready(1)
  images.work(documents, 6)
  expect images.text(1, :front) == "0:3" and images.text(1, :back) == "0:4"
}

fn Images.cancel_document(edit self, edit documents: Queue, document: Int) {
  @cancel(documents.span(document) else panic("the document is in the queue"))
  documents.cancel(document)
}

test "a cancel keeps the images before and after, even a partial one" {
  var documents = queue_of([2, 3, 2]), images = Images.new(9)
  images.work(documents, 3 * 6 + 1 + 2)
  expect images.held() == 7
  images.cancel_document(edit documents, 1)
  expect images.held() == 4 and images.is_ready(0) and not images.is_ready(1)
  images.work(documents, 1)
  expect images.text(0, :front) == "0:1" and images.text(0, :back) == "0:2"
  expect images.text(1, :front) == "2:1" and images.text(1, :back) == "2:2"
}

test "however far rendering has got, nothing of a cancelled document is left" {
  var documents = queue_of([2, 3, 2]), images = Images.new(9)
  images.work(documents, each(0..=22))
  images.cancel_document(edit documents, 1)
  images.work(documents, 12)
  expect images.held() == 4
  expect images.text(0, :front) == "0:1" and images.text(0, :back) == "0:2"
  expect images.text(1, :front) == "2:1" and images.text(1, :back) == "2:2"
}
