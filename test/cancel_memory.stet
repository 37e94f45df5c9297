// A cancel has to give memory back, which only the running program can show.

import paperpath { Driver, Page, Renderer }
import random
import runtime
import tasks
import ../printer { Printer }
import ../simulator { Simulator }

const megabyte = 1_000_000

// It's a power of two, so that the runtime doesn't round it up.
const large_page = 1 << 24

// The bytes that this program has in use. That leaves out what's been freed, which the runtime
// returns to the system in its own time.
fn memory() -> Int {
  // The figure is a sample, which may be 10 ms old.
  _ = tasks.sleep(20ms)
  runtime.read(:memory) else panic("a native program knows its memory")
}

// Fills each page with its document's number, half at a time, and counts each document's bytes.
type Painter { page_sizes: List<Int>, drawn: Map<Int, Int> = Map() }

Painter is Renderer {
  fn render(edit self, page: Page, edit image: List<u8>) -> Bool {
    half = @page_sizes[page.document] / 2
    image.grow_by(half, u8(page.document))
    @drawn.get_or_insert(page.document, 0) += half
    image.size > half
  }
}

// Counts them again as they're printed, in place of the simulator, which would keep a copy of each.
type Meter { printed: Map<Int, Int> = Map() }

Meter is Printer {
  forward covered, has_paper, drive

  fn print(edit self, image: [u8]) { @printed.get_or_insert(Int(image[0]), 0) += image.size }
}

// A Bench won't do here, since its renderer and its records would be weighed too.
type Shop { driver: Driver, machine: Simulator, painter: Painter, meter: Meter = Meter {} }

fn Shop.new(sheets: Size, image_limit: Int = 4) -> Shop {
  Shop {
    driver: Driver.new(:a4, image_limit),
    machine: Simulator.new(:a4, sheets),
    painter: Painter { page_sizes: [] },
  }
}

fn Shop.submit(edit self, pages: Int, page_size: Int) {
  _ = @driver.submit(pages)
  @painter.page_sizes.push(page_size)
}

// Runs for this long, or until it has resumed after a jam.
fn Shop.run(edit self, ticks: Int) {
  for _ in 0..ticks {
    with Printer = edit @machine, Renderer = edit @painter {
      with Printer = edit @meter { _ = @driver.tick() }
    }

    jam = @driver.jam() else continue
    @machine.clear_jam(jam)
    with Printer = edit @machine { @driver.resume() }
    (@painter.drawn, @meter.printed) = (Map(), Map())
    return
  }
}

fn Shop.cancel(edit self, document: Int) {
  @driver.cancel(document)
  _ = @painter.drawn.swap_remove(document)
}

// The size of the images that have been drawn and are still to be printed.
fn Shop.bytes_held(self) -> Int {
  @painter.drawn.values().sum() - @meter.printed.values().sum()
}

// Cancels a document of four pages that have been rendered, and says whether that freed enough.
fn frees_four_pages(is_after_jam: Bool) -> Bool {
  var shop = Shop.new(sheets: if is_after_jam { 9 } else { 0 })
  shop.submit(4, 30 * megabyte)
  shop.machine.inject(:stall(:engine))
  shop.run(1000)
  before = memory()
  shop.cancel(0)
  freed = before - memory()
  Console.print("The cancel freed {freed / megabyte} MB.")
  shop.driver.images_held() == 0 and freed > 100 * megabyte
}

// Cancels at random among large and small pages, with jams, and returns the most memory that any
// cancel left in use beyond the images that were still held.
fn most_left_over(seed: Int, at_start: Int) -> Int {
  var rng = random.new(seed), shop = Shop.new(sheets: 999, image_limit: rng.between(2, 6))
  var most = 0, cancels = 0
  while cancels < 10 {
    shop.submit(rng.between(1, 4), if rng.chance(0.4) { large_page } else { 2 })
    if rng.chance(0.2) { shop.machine.inject(:stall(:engine)) }
    shop.run(rng.below(if rng.chance(0.5) { 9 } else { 3000 }))
    shop.cancel(shop.driver.finished_documents() + rng.below(4)) catch _ { continue }
    most = max(most, memory() - at_start - shop.bytes_held())
    cancels += 1
  }

  most
}

fn main() -> u8 {
  at_start = memory()
  outcomes = [frees_four_pages(is_after_jam: false), frees_four_pages(is_after_jam: true)]
  left_over =
    List.filled_by(20, seed => most_left_over(seed, at_start)).max() else panic("there are 20")
  Console.print("Random cancels left up to {left_over / megabyte} MB that no image needed.")

  if outcomes.has(false) or left_over > megabyte { 1 } else { 0 }
}
