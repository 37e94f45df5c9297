// The few page images that the driver holds. Pages are rendered in reading order, as buffers come
// free, and each is kept only until it's printed.

import ./queue { Page, Queue, Side, Span }

// A sheet isn't picked up until both of its pages are rendered, which takes two buffers.
pub type ImageLimit = Int where it >= 2

// One side of the sheet that has this serial number.
pub data Face { serial: Size, side: Side }

// Its place in reading order.
pub spec fn Face.position(self) -> Int { 2 * @serial + Int(@side == :back) }

fn Face.next(self) -> Face {
  require Size.of(@serial + 1) is not none
  claim result.position() == @position() + 1

  match @side {
    :front => Face { serial: @serial, side: :back }
    :back => Face { serial: @serial + 1, side: :front }
  }
}

// What this face is called once those sheets are cancelled, or none if it's on one of them.
fn Face.without(self, cancelled: Span) -> Face? {
  if @serial < cancelled.first { return self }
  if @serial < cancelled.end { return none }
  Face { serial: @serial - cancelled.size(), side: @side }
}

// A buffer keeps its memory from page to page, until a cancel.
type Buffer {
  face: Face? = none,
  image: List<u8> = [],
  // The size of the largest earlier page whose memory it still has.
  kept: Size = 0,
}

// Gives back any memory that isn't for the image that it holds.
fn Buffer.trim(edit self) {
  if @face is none {
    @image = []
  } else if @kept > @image.size {
    // This copies the image, which takes a few ticks for a large one.
    @image.shrink_to_fit()
  }

  @kept = 0
}

pub type Images {
  pub readonly limit: ImageLimit,
  buffers: List<Buffer> = [],
  // Every face before this one has been rendered.
  pub readonly next: Face = Face { serial: 0, side: :front },
  // The buffer that has the first part of `next`.
  drawing: Size? = none,
}
  claim @buffers.size <= @limit
  claim every method { @limit == old @limit }
  claim if @drawing is some(index) { index < @buffers.size and @buffers[index].face == @next }

  // A face has at most one buffer, and none before its turn.
  claim every i, buffer in @buffers {
    if buffer.face is some(face) { face.position() < @next.position() or @drawing == i }
  }

  claim every i, buffer in @buffers {
    every j in 0..i { buffer.face is none or @buffers[j].face != buffer.face }
  }

// The image that's held for a face. For `next`, it's the part that has been drawn so far.
pub spec fn Images.image(self, face: Face) -> [u8]? {
  @buffers[try @buffers.find_where(buffer => buffer.face == face)].image
}

// Whether it has just the images that it had before, apart from those of these sheets, and the same
// ones count as complete.
pub spec fn Images.has_moved_up_from(self, before: Images, cancelled: Span) -> Bool {
  every face: Face {
    if Size.of(cancelled.old_serial(face.serial)) is some(serial) {
      was = Face { serial, side: face.side }
      @image(face) == before.image(was)
        and (face.position() < @next.position()) == (was.position() < before.next.position())
    } else {
      @image(face) is none
    }
  }
}

pub fn Images.new(limit: ImageLimit) -> Images {
  claim every face: Face { result.image(face) is none }

  Images { limit }
}

// How many images are held, counting one that's partly rendered.
pub fn Images.held(self) -> Size { @buffers.count(buffer => buffer.face is not none) }

// Whether all of this sheet's pages have been rendered.
pub fn Images.is_ready(self, serial: Int) -> Bool { serial < @next.serial }

// Works on the next page, if there's one and a buffer for it. `draw` adds to the image, and returns
// true once it's complete.
pub fn Images.render(edit self, queue: Queue, draw: fn(Page, edit List<u8>) -> Bool) {
  require queue.delivered <= @next.serial
  claim @next == old @next
    or (old @next.serial < queue.submitted and @next.position() == old @next.position() + 1)
  claim every face: Face { face == old @next or @image(face) == (old self).image(face) }

  if @next.serial >= queue.submitted { return }
  if queue.sheet(@next.serial).page(@next.side) is some(page) {
    index = @drawing else @take_buffer() else return
    if not draw(page, edit @buffers[index].image) { return }
  }

  (@next, @drawing) = (@next.next(), none)
}

fn Images.take_buffer(edit self) -> Size? {
  proved require @drawing is none
  claim result == @drawing and @next == old @next
  claim if result is some(index) { @buffers[index].image.is_empty() }
  claim every face: Face { face == @next or @image(face) == (old self).image(face) }

  index = @buffers.find_where(buffer => buffer.face is none) else {
    if @buffers.size == @limit { return none }
    @buffers.push(Buffer {})
    @buffers.size - 1
  }

  @buffers[index].face = @next
  @buffers[index].kept = max(@buffers[index].kept, @buffers[index].image.size)
  @drawing = index

  // Nothing of the last page, which may be another customer's, can be left to show through.
  @buffers[index].image.clear()
  index
}

// Lends out a face's image, and then frees its buffer.
pub fn Images.spend(edit self, face: Face, print: fn([u8])) {
  require @is_ready(face.serial)
  proved require @image(face) is not none
  claim @image(face) is none
  claim every other: Face { other == face or @image(other) == (old self).image(other) }

  index = @buffers.find_where(buffer => buffer.face == face) else panic("a face is printed once")
  print(@buffers[index].image)
  @buffers[index].face = none
}

// Drops every image, and starts again from the front of this sheet.
pub fn Images.rewind(edit self, serial: Size) {
  claim every face: Face { @image(face) is none }

  for edit buffer in @buffers { buffer.face = none }
  @drawing = none
  @next = Face { serial, side: :front }
}

// Drops the images of these sheets. Those of later sheets move up, as the sheets do in the queue.
// It keeps memory only for the images that are left.
pub fn Images.cancel(edit self, cancelled: Span) {
  claim @next
    == ((old @next).without(cancelled) else Face { serial: cancelled.first, side: :front })
  claim @has_moved_up_from(old self, cancelled)

  for edit buffer in @buffers {
    if buffer.face is some(face) { buffer.face = face.without(cancelled) }
    buffer.trim()
  }

  if @next.without(cancelled) is some(next) {
    @next = next
  } else {
    (@next, @drawing) = (Face { serial: cancelled.first, side: :front }, none)
  }
}
