// Prints three policies on the simulated printer, which jams partway through.

import paperpath { Driver, Page, Renderer }
import ../printer { Printer }
import ../simulator { Simulator }

// A real renderer would draw pixels. The driver doesn't look inside an image.
type Policies { customers: List<Text> }

Policies is Renderer {
  fn render(self, page: Page, edit image: List<u8>) -> Bool {
    image.extend("{@customers[page.document]} p{page.number}")
    true
  }
}

fn caption(image: List<u8>?) -> Text { image.map(bytes => bytes.utf8_lossy()) else "(blank)" }

fn main() {
  var machine = Simulator.new(:a4, sheets: 500), driver = Driver.new(:a4)
  policies = Policies { customers: ["Ann", "Bo", "Cy"] }
  for pages in [3, 4, 5] { _ = driver.submit(pages) }

  loop {
    if machine.ticks == 3400 { machine.inject(:stall(:loop)) }
    match with Printer = edit machine, Renderer = policies { driver.tick() } {
      :idle => break
      :busy | :stopping => {}
      :out_of_paper => machine.load_paper(500)
      :jammed => if driver.jam() is some(jam) {
        Console.print(jam.text())
        machine.clear_jam(jam)
        with Printer = edit machine { driver.resume() }
      }
    }
  }

  Console.print("\nThe output tray, after {printer.tick_time * machine.ticks}:")
  for sheet in machine.output {
    Console.print("  {caption(sheet.front)} | {caption(sheet.back)}")
  }
}
