# paperpath

A driver for a two-sided printer, and a simulated printer to run it on. It keeps up to five sheets
moving, with fronts and backs taking turns in the engine, while it holds four page images. It times
every sheet between six sensors. After a jam it lists the sheets to remove, and prints just those
again.

## Using it

Add it to a Stet program with `stet add DIR office/paperpath`, where DIR is this folder.

```stet
import office/paperpath { Driver, Page, Renderer }
import office/paperpath/printer { Printer }
import office/paperpath/simulator { Simulator }

type Labels {}

Labels is Renderer {
  fn render(self, page: Page, edit image: List<u8>) -> Bool {
    image.extend("document {page.document}, page {page.number}")
    true  // The image is complete.
  }
}

fn main() {
  var machine = Simulator.new(:a4, sheets: 500), driver = Driver.new(:a4)
  for pages in [3, 4] { _ = driver.submit(pages) }
  machine.inject(:stall(:loop))

  loop {
    match with Printer = edit machine, Renderer = Labels {} { driver.tick() } {
      :idle => break
      :busy | :stopping => {}
      :out_of_paper => machine.load_paper(500)
      :jammed => if driver.jam() is some(jam) {
        Console.print(jam.text())
        machine.clear_jam(jam)  // This is the operator's part.
        with Printer = edit machine { driver.resume() }
      }
    }
  }

  Console.print("{driver.finished_documents()} documents on {machine.output.size} sheets")
}
```

```text
Jam: overlong pulse at the flipper sensor.
Open and empty: engine, flipper, loop.
Remove sheet 1 of document 0 (page 1): flipper, loop.
Remove sheet 2 of document 0 (page 3): engine.
2 documents on 4 sheets
```

demo/main.stet is a longer one: `stet build demo/main.stet -o tmp/demo && tmp/demo`.

| Call | What it does |
|-|-|
| `Driver.new(paper, image_limit = 4)` | Makes a driver for `:a4`, `:letter` or `:legal`. Two images are enough to print, and four for full speed. More give a slow renderer a head start. |
| `submit(pages)` | Queues a document at any time, and returns its number, from 0. |
| `tick()` | Runs the printer for one tick, which is 4 ms or 1 mm of paper. The driver has no other clock. |
| `jam()` | Once everything has stopped, gives the alarms and each sheet to remove: its pages, and where it may be. |
| `resume()` | Starts again from the first sheet that isn't confirmed. It fails while a sensor is covered. |
| `finished_documents()`, `delivered_sheets()` | Say what's confirmed to be in the output tray. |

You provide `Renderer`, which has to be able to draw any page of an unfinished document again. To
drive something other than the simulator, provide `Printer` too. printer.stet has that port and a
drawing of the path, and simulator.stet lists the faults that you can inject.

At full speed it prints 21.6 sheets a minute on A4, 22.0 on letter and 13.6 on legal. A tick costs
the driver about 30 ns. With the simulator, 5,000 documents and 1,000 jams take 2 seconds.

## What's proved

- No two sheets in the path ever have the same millimeter booked at once, or the flipper. A booking
  allows for a sheet being 24 mm behind or 6 mm ahead, with 20 mm to spare.
- Each document gets sheets of its own, after those of all earlier ones. A sheet's front and back
  are assigned consecutive pages of one document.
- Each pickup is of the next sheet. Sheets are confirmed one at a time, and only when the oldest is
  recorded as having cleared the exit sensor without being stopped.
- A section doesn't run while one of its sensors has an alarm, starting with the tick that raises it.
- The list after a jam has exactly the sheets that were picked up and not confirmed. Resuming goes
  back to the first of them, and a refused resume changes nothing.
- The driver never has more image buffers than its limit.
- The driver has no index out of range, and no overflow except in a counter.

## What's only tested

These are tested against the simulator, which knows where each sheet really is.

- The right image lands on the right face, and every job finishes, in order and at full speed. That
  an image is there when its sheet arrives is also checked at run time, by a panic.
- The bookings match the real path, so that no sheet collides, tears or is caught in the gate.
- A bad pulse raises its alarm, the stop spreads in time, and the sheets ahead of it finish.
- The list is right about where each sheet is, and what's printed on it.
- The output is right after each kind of fault at several stages of a job, and after random mixes of
  faults with worn rollers and an operator who leaves sheets in the path.

Timing can't reveal a double feed whose sheets overlap almost exactly, or an unconfirmed sheet that
the operator leaves in the output tray. NOTES.md starts with both.
