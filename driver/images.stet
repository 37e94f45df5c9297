// The few page images that the driver holds. Pages are rendered in reading order, as buffers come
// free, and each is kept only until it's printed.

import ./queue { Page, Queue, Side }

// A sheet isn't picked up until both of its pages are rendered, which takes two buffers.
pub type ImageLimit = Int where it >= 2

// One side of the sheet that has this serial number.
pub data Face { serial: Size, side: Side }

fn Face.next(self) -> Face {
  require Size.of(@serial + 1) is not none

  match @side {
    :front => Face { serial: @serial, side: :back }
    :back => Face { serial: @serial + 1, side: :front }
  }
}

// A buffer keeps its memory from page to page.
type Buffer { face: Face? = none, image: List<u8> = [] }

pub type Images {
  pub readonly limit: ImageLimit,
  buffers: List<Buffer> = [],
  // Every face before this one has been rendered.
  pub readonly next: Face = Face { serial: 0, side: :front },
  // The buffer that has the first part of `next`.
  drawing: Size? = none,
}
  claim @buffers.size <= @limit
  claim every method { @limit == old @limit }
  claim if @drawing is some(index) { index < @buffers.size }

pub fn Images.new(limit: ImageLimit) -> Images { Images { limit } }

// How many images are held, counting one that's partly rendered.
pub fn Images.held(self) -> Size { @buffers.count(buffer => buffer.face is not none) }

// Whether all of this sheet's pages have been rendered.
pub fn Images.is_ready(self, serial: Int) -> Bool { serial < @next.serial }

// Works on the next page, if there's one and a buffer for it. `draw` adds to the image, and returns
// true once it's complete.
pub fn Images.render(edit self, queue: Queue, draw: fn(Page, edit List<u8>) -> Bool) {
  require queue.delivered <= @next.serial

  if @next.serial >= queue.submitted { return }
  if queue.sheet(@next.serial).page(@next.side) is some(page) {
    index = @drawing else @take_buffer() else return
    @drawing = index
    if not draw(page, edit @buffers[index].image) { return }
    @drawing = none
  }

  @next = @next.next()
}

fn Images.take_buffer(edit self) -> Size? {
  index = @buffers.find_where(buffer => buffer.face is none) else {
    if @buffers.size == @limit { return none }
    @buffers.push(Buffer {})
    @buffers.size - 1
  }

  @buffers[index].face = @next

  // Nothing of the last page, which may be another customer's, can be left to show through.
  @buffers[index].image.clear()
  index
}

// Lends out a face's image, and then frees its buffer.
pub fn Images.spend(edit self, face: Face, print: fn([u8])) {
  require @is_ready(face.serial)

  index = @buffers.find_where(buffer => buffer.face == face) else panic("a face is printed once")
  print(@buffers[index].image)
  @buffers[index].face = none
}

// Drops every image, and starts again from the front of this sheet.
pub fn Images.rewind(edit self, serial: Size) {
  for edit buffer in @buffers { buffer.face = none }
  @drawing = none
  @next = Face { serial, side: :front }
}
