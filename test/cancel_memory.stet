// A cancel has to give memory back, which only the running program can show.

import io
import paperpath { Driver, Page, Renderer, Status }
import ../printer { Printer }
import ../simulator { Simulator }

const megabyte = 1_000_000

// The bytes of this program that are in memory.
fn memory() -> Int {
  status = io.read_text("/proc/self/status")
  line = status.lines().first_where(line => line.starts_with("VmRSS:")) else panic("Linux gives it")
  1024 * (line.words().get(1)?.to_int() else panic("it's a number of KiB"))
}

type Painter {}

Painter is Renderer {
  fn render(self, _page: Page, edit image: List<u8>) -> Bool {
    image.grow_by(30 * megabyte, 1)
    true
  }
}

fn tick(edit driver: Driver, edit machine: Simulator) -> Status {
  with Printer = edit machine, Renderer = Painter {} { driver.tick() }
}

// Cancels a document of four pages that have been rendered, and says whether that freed enough.
fn frees_four_pages(is_after_jam: Bool) -> Bool {
  var machine = Simulator.new(:a4, sheets: if is_after_jam { 9 } else { 0 })
  var driver = Driver.new(:a4)
  document = driver.submit(4)
  machine.inject(:stall(:engine))
  while tick(edit driver, edit machine) is :busy | :stopping {}
  if driver.jam() is some(jam) {
    machine.clear_jam(jam)
    with Printer = edit machine { driver.resume() }
  }

  before = memory()
  driver.cancel(document)
  freed = before - memory()
  Console.print("The cancel freed {freed / megabyte} MB.")

  // This also keeps the driver alive until its memory has been measured.
  driver.images_held() == 0 and freed > 100 * megabyte
}

fn main() -> u8 {
  if not io.exists("/proc/self/status") {
    io.save("{Env.get("SKIP_FILE") else return 1}", "it measures memory as Linux reports it")
    return 0
  }

  outcomes = [frees_four_pages(is_after_jam: false), frees_four_pages(is_after_jam: true)]
  if outcomes.has(false) { 1 } else { 0 }
}
