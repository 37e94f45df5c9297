# paperpath

A driver for a two-sided printer, and a simulated printer to run it on. It keeps up to five sheets
moving, with fronts and backs taking turns in the engine, while it holds four page images. It times
every sheet between six sensors. A thickness sensor catches double feeds, and a tray sensor reports
each landing. After a jam it lists the sheets to remove, and prints just those again.

## Using it

Add it to a Stet program with `stet add DIR office/paperpath`, where DIR is this folder.

```stet
import office/paperpath { Driver, Page, Renderer }
import office/paperpath/printer { Printer }
import office/paperpath/simulator { Simulator }

type Labels {}

Labels is Renderer {
  fn render(self, page: Page, edit image: List<u8>) -> Bool {
    image.extend("document {page.document}, page {page.number}")
    true  // The image is complete.
  }
}

fn main() {
  var machine = Simulator.new(:a4, sheets: 500), driver = Driver.new(:a4)
  for pages in [3, 4] { _ = driver.submit(pages) }
  machine.inject(:stall(:loop))

  loop {
    match with Printer = edit machine, Renderer = Labels {} { driver.tick() } {
      :idle => break
      :busy | :stopping => {}
      :out_of_paper => machine.load_paper(500)
      :jammed => if driver.jam() is some(jam) {
        Console.print(jam.text())
        machine.clear_jam(jam)  // This is the operator's part.
        with Printer = edit machine { driver.resume() }
      }
    }
  }

  Console.print("{driver.finished_documents()} documents on {machine.output.size} sheets")
}
```

```text
Jam: overlong pulse at the flipper sensor.
Open and empty: engine, flipper, loop.
Remove sheet 1 of document 0 (page 1): flipper, loop.
Remove sheet 2 of document 0 (page 3): engine.
2 documents on 4 sheets
```

demo/main.stet is a longer one: `stet build demo/main.stet -o tmp/demo && tmp/demo`.

| Call | What it does |
|-|-|
| `Driver.new(paper, image_limit = 4)` | Makes a driver for `:a4`, `:letter` or `:legal`. Two images are enough to print, and four for full speed. More give a slow renderer a head start. |
| `submit(pages)` | Queues a document at any time, and returns its number, from 0. |
| `tick()` | Runs the printer for one tick, which is 4 ms or 1 mm of paper. The driver has no other clock. |
| `jam()` | Once everything has stopped, gives the alarms and each sheet to remove: its pages, and where it may be. If `stray` is some, stray paper may be on top of the output tray, and `last_confirmed` in it is the sheet that has to stay. |
| `resume()` | Starts again from the first sheet that isn't confirmed. It fails while a sensor in the path is covered, or the thickness sensor reports. |
| `finished_documents()`, `delivered_sheets()` | Say what's confirmed to be in the output tray. |

You provide `Renderer`, which has to be able to draw any page of an unfinished document again. To
drive something other than the simulator, provide `Printer` too. printer.stet has that port and a
drawing of the path, and simulator.stet lists the faults that you can inject. Your printer has to
leave its gate as it is when `Controls.gate` is none. Its `covered()` has to include `:thickness`
while more than one sheet lies there, and `:tray` for exactly one tick at each landing.

At full speed it prints 21.6 sheets a minute on A4, 22.0 on letter and 13.6 on legal. A tick costs
the driver about 30 ns. With the simulator, 5,000 documents and 1,000 jams take 2 seconds.

## What's proved

The proofs are about what the driver is told and what it commands. It *reckons* where a sheet is from
the last edge that a sensor showed, and *holds* a sheet that it has given up on. That real paper is
where the driver reckons is only tested.

**Pages**
- Each document gets a new number and sheets of its own, after those of all earlier ones. A sheet's
  front and back are assigned consecutive pages of one document.
- The renderer begins each page on an empty image, and nothing else changes that image.
- When a sheet's face reaches the registration sensor, the engine gets exactly the image that the
  renderer finished for that face's page. That image is always there, and nothing else is printed.
- Between one resume and the next, no page is printed twice. No sheet is confirmed until all of its
  pages have been sent to the engine.
- The driver never has more image buffers than its limit.

**The path**
- No two sheets in the path ever have the same millimeter booked at once, or the flipper. A booking
  allows for a sheet being 24 mm behind or 6 mm ahead, with 20 mm to spare.
- A moving sheet is always reckoned to be inside its booking, so any two are reckoned to be at least
  20 mm apart along their route.
- An edge counts only if its sensor has just changed that way, while that sheet is due there by its
  timetable.

**Stops**
- A late or overlong pulse holds its sheet in that tick, and raises an alarm at one of the sensors
  where that sheet's pulse is bad. A landing that's missing when its sheet is due to be confirmed is
  a late pulse. A section doesn't run while one of its sensors has an alarm.
- In the first tick of a report from the thickness sensor, the feed stops, and any sheet that's timed
  as over the feed sensor is held and gets no image.
- Until a resume, a held sheet gets no more images and isn't confirmed.
- No section runs in which a held sheet may be. That allows for it having stuck at any time since
  its last edge, or gone the wrong way at the gate.
- Any other sheet has every section running that's within 12 mm of it, so none is driven into a
  stopped one.
- An alarm about an unexpected pulse makes the status `jammed` in that tick. While it's `jammed`, no
  roller runs and the gate isn't told to move.

**Delivery and jams**
- Each pickup is of the next sheet. Sheets are confirmed one at a time, and only when the oldest has
  cleared the exit sensor and run 20 mm further without being held. The status is `idle` only once
  every sheet is confirmed.
- No sheet is confirmed without a landing that the tray sensor reported, and no landing counts for
  two sheets. A landing counts only for the oldest sheet, and at most 18 mm ahead of its timetable.
- Any other landing makes the status `jammed` in that tick. The list then warns of stray paper, and
  names the last sheet that was confirmed, if there is one.
- The list after a jam has exactly the sheets that were picked up and not confirmed. Each line has
  the pages that were sent for its sheet, and every section in which it may be.
- Resuming goes back to the first of them, and a refused resume changes nothing.

The driver also has no index out of range, and no overflow except in a counter.

## What's only tested

These are tested against the simulator, which knows where each sheet really is. It counts any harm
to a sheet as the driver's mistake, unless a fault has put that sheet, or the one that it hit, where
no driver could know. A slip of up to 10 mm is no excuse.

- Every job finishes, in order and at full speed, and a healthy printer raises no alarm.
- The reckoning matches the real path, and the gate and the flipper move in time. So each image
  lands on its face, and no sheet collides, tears or is caught in the gate.
- A short or unexpected pulse raises its alarm, and so does an edge that's over 8 mm early. A stop
  spreads no further than it has to, and the sheets ahead of it finish.
- A double feed gets its own alarm and one line in the list, and is stopped before its front is
  printed. A report of one with no sheet there is an unexpected pulse.
- A sheet's real landing is taken as its own, and paper that was left in the path lands as stray.
- The list names every section whose sensor shows paper.
- The empty run finds a sheet that was left in the path, and a new driver can take over in the middle
  of a job without harming one.
- Clearing a jam by its list takes just the unconfirmed sheet and any stray paper out of the output
  tray, whatever else the tray holds.
- The wording of the list.
- The output is right, no sheet is harmed, and each line of each list is true of its own sheet. That's
  checked after each kind of fault at several stages of a job, after random mixes of faults with worn
  rollers and an operator who leaves sheets in the path, and over 5,000 documents. The faults include
  each sensor staying silent or reporting falsely.

## Limits

No single fault spoils a document when the operator follows the list. That's only tested, and these
are beyond it.

- **Nothing checks that the operator takes paper off the output tray.** If a listed sheet or stray
  paper stays there, a document can have a sheet twice.
- **A sheet that lands just as the program restarts is on no list.** That's in the 80 ms before it
  would be confirmed. If the program prints it again, its document has it twice.
- **A thickness or tray sensor can fail together with the fault that it's there to catch.**
  - With the thickness sensor silent, timing catches a double feed only if it overhangs by more than
    8 mm, or 10 mm if the sheets are cut short. Otherwise its pages land on two sheets, with no alarm.
  - A sheet that's held up in the exit is confirmed if the exit sensor fakes its leaving and the tray
    sensor fakes its landing.
  - With the tray sensor silent, a sheet that's left in the path can land unnoticed.
- **Resuming doesn't ask whether a failed sensor was mended.** The empty run finds only a sheet that
  moves past a working sensor. One that it misses can be caught in the gate, or be taken for a new
  sheet until the two jam. That list can be wrong about which of them is where, and what's on it.
- **A faked edge can make a line wrong.** A sensor that fails within about 8 mm of when an edge is due
  passes for that edge. If that sheet has also stalled, slipped badly or gone the wrong way, it's
  still listed and printed again. But its line can name a page that it doesn't have, or leave out one
  of the sections that it lies in.

The random mixes leave out faked edges, and a small overhang with the thickness sensor silent. They
mend the sensors at each jam, and don't judge the list after the empty run has missed a sheet.
tests/fooled_sensors.tests, tests/double_feeds.tests and tests/taking_over.tests show what happens
at those limits.
