# paperpath

A driver for a two-sided printer, and a simulated printer to run it on. It keeps up to five sheets
moving, with fronts and backs taking turns in the engine, while it holds four page images. It times
every sheet between six sensors. A thickness sensor catches double feeds, and a tray sensor reports
each landing. After a jam it lists the sheets to remove, and prints just those again. With a
reject bin, it can print unattended through misfeeds, double feeds and flickering sensors.

## Using it

Add it to a Stet program with `stet add DIR office/paperpath`, where DIR is this folder.

```stet
import office/paperpath { Driver, Page, Renderer }
import office/paperpath/printer { Printer }
import office/paperpath/simulator { Simulator }

type Labels {}

Labels is Renderer {
  fn render(self, page: Page, edit image: List<u8>) -> Bool {
    image.extend("document {page.document}, page {page.number}")
    true  // The image is complete.
  }
}

fn main() {
  var machine = Simulator.new(:a4, sheets: 500), driver = Driver.new(:a4)
  for pages in [3, 4] { _ = driver.submit(pages) }
  machine.inject(:stall(:loop))

  loop {
    match with Printer = edit machine, Renderer = Labels {} { driver.tick() } {
      :idle => break
      :busy | :stopping => {}
      :out_of_paper => machine.load_paper(500)
      :jammed => if driver.jam() is some(jam) {
        Console.print(jam.text())
        machine.clear_jam(jam)  // This is the operator's part.
        with Printer = edit machine { driver.resume() }
      }
    }
  }

  Console.print("{driver.finished_documents()} documents on {machine.output.size} sheets")
}
```

```text
Jam: overlong pulse at the flipper sensor.
Open and empty: engine, flipper, loop.
Remove sheet 1 of document 0 (page 1): flipper, loop.
Remove sheet 2 of document 0 (page 3): engine.
2 documents on 4 sheets
```

demo/main.stet is a longer one: `stet build demo/main.stet -o tmp/demo && tmp/demo`.

| Call | What it does |
|-|-|
| `Driver.new(paper, image_limit = 4, is_unattended = false)` | Makes a driver for `:a4`, `:letter` or `:legal`. Two images are enough to print, and four for full speed. More give a slow renderer a head start. |
| `submit(pages)` | Queues a document at any time, and returns its number, from 0. |
| `cancel(document)` | Drops a document that hasn't begun to print, or fails with `:unknown` or `:too_late`. See below. |
| `tick()` | Runs the printer for one tick, which is 4 ms or 1 mm of paper. The driver has no other clock. |
| `jam()` | Once everything has stopped, gives the alarms and each sheet to remove: its pages, and where it may be. If `stray` is some, stray paper may be on top of the output tray, and `last_confirmed` in it is the sheet that has to stay. A line's `may_be_in_bin` says that its sheet may be in the reject bin, where it can stay. |
| `resume()` | Starts again from the first sheet that isn't confirmed. It fails while a sensor in the path is covered, or the thickness sensor reports. |
| `finished_documents()`, `delivered_sheets()` | Say how far the job has got. Every document whose number is below the first is complete or cancelled. The second counts the sheets that are confirmed to be in the output tray. |
| `counts()` | Gives the run-outs that have begun, as `misfeeds` and `double_feeds`, and each sensor's ignored flickers, by `flickers_at(sensor)`. A resume doesn't reset them. |

You provide `Renderer`, which has to be able to draw any page of an unfinished document again. To
drive something other than the simulator, provide `Printer` too. printer.stet has that port and a
drawing of the path, and simulator.stet lists the faults that you can inject. Your printer has to
set its gate by `Controls.gate` and its diverter by `Controls.diverter`, and leave either as it is
when that's none. A printer with no diverter ignores that control. Its `covered()` has to include
`:thickness` while more than one sheet lies there, and `:tray` for exactly one tick at each landing.

**Your printer has to report each sensor with no delay,** in the very tick that it changes. A delay
uses up the allowance for slipping, so a healthy printer jams. On worn rollers, one tick on every
sensor jams 1 to 3 in 100 five-sheet jobs, and four ticks jam about 40. Five ticks jam every job,
even with no wear.

At full speed it prints 21.6 sheets a minute on A4, 22.0 on letter and 13.6 on legal. A tick costs
the driver about 30 ns. With the simulator, 5,000 documents and 800 jams take 2 seconds.

## Cancelling a document

You can call `cancel` at any time, on any driver. This uses the imports from above.

```stet
fn main() {
  var driver = Driver.new(:a4)
  for pages in [2, 4, 3] { _ = driver.submit(pages) }
  for document in [1, 1, 7] {
    driver.cancel(document) catch reason {
      Console.print(match reason {
        :unknown => "There's no document {document}."
        :too_late => "It's too late for document {document}."
      })
      continue
    }

    Console.print("Document {document} is cancelled.")
  }
}
```

```text
Document 1 is cancelled.
It's too late for document 1.
There's no document 7.
```

The document's images are freed at once, and the next document takes its place. If your renderer was
partway through one of its pages, it isn't asked for the rest. Every document keeps its number, and
no number is used again. `finished_documents()` passes over a cancelled one as soon as every earlier
one is finished or cancelled.

The driver reuses an image's memory from page to page. Straight after a cancel that works, it keeps
memory only for the images that it still holds, with any spare room that your renderer gave their
buffers. Stet's runtime may keep freed memory for reuse before it returns it to the system. A freed
image isn't wiped, so the old page can stay in the program's memory until it's written over.

It's too late if the document is finished or already cancelled, and in these two cases:

- **One of its sheets is in the path.** That's from the sheet's pickup until it's confirmed, and while
  paper is run out or waited for in its place. After a jam, the listed sheets are in the path until
  the resume. So to be rid of a document that jams, cancel it straight after `resume()`.
- **One of its sheets is confirmed,** since part of a document would be left in the output tray. So
  one that always jams on a later sheet, or whose later page is never rendered, holds up the queue.
  In the second case the status just stays `busy`. The way out is a restart by the steps below,
  leaving that document out.

A cancel takes time in proportion to the queue, which is about 0.01 ms for 5,000 documents.
Giving memory back adds about 0.5 ms for each 30 MB. A held image whose buffer has had a larger page
is moved to a smaller one, which takes about 10 ms for 30 MB.

## Restarting

The driver saves nothing, so a new one knows nothing of the job or of the paper that's in the printer.
Your program has to record which documents are finished, by `finished_documents()`, and which it has
cancelled.

**If you just submit the unfinished documents again, sheets can come out twice.** That goes for every
sheet of theirs that had reached the output tray, confirmed or not, including one that a jam had
listed as maybe there. No list of the new driver's names them. So after any restart:

1. Run the new driver with nothing submitted until it's `idle`, clearing any jam.
2. Take off the output tray all of this job's paper above the last document that the program recorded
   as finished.
3. Submit every later document again, whole, unless it was cancelled.

The new driver numbers those from 0.

## Printing unattended

An unattended driver needs a printer with a reject bin, and is just as fast. This uses the imports
and the renderer from above.

```stet
fn main() {
  var machine = Simulator.new(:a4, sheets: 500), driver = Driver.new(:a4, is_unattended: true)
  _ = driver.submit(8)
  machine.inject(:misfeed)
  machine.inject(:double_feed(9))
  machine.inject(:flicker(:loop))

  loop {
    match with Printer = edit machine, Renderer = Labels {} { driver.tick() } {
      :idle => break
      :busy | :stopping => {}
      :out_of_paper | :jammed => return Console.print("Somebody has to come.")
    }
  }

  counts = driver.counts()
  Console.print("{machine.output.size} sheets in the tray, and {machine.bin.size} in the bin")
  Console.print("Run-outs: {counts.misfeeds} misfeed and {counts.double_feeds} double feed")
  Console.print("Flickers at the loop sensor: {counts.flickers_at(:loop)}")
}
```

```text
4 sheets in the tray, and 2 in the bin
Run-outs: 1 misfeed and 1 double feed
Flickers at the loop sensor: 1
```

- **A misfeed or a double feed is run out.** The feed stops, and the sheets ahead finish. The paper
  then goes once through the engine, with no image, and into the bin, and the sheet is picked up
  afresh. It's still a jam if there's another alarm, if a pair is in the way of the sheets ahead, or
  if a sheet's third pickup fails.
- **A flicker is ignored.** That's one of the six timing sensors changing for one tick while no edge
  is due there. If the change lasts, its alarm comes one tick later than it otherwise would.

**Treat what's in the reject bin as confidential waste,** since it may hold a customer's page.

Your printer has to report `:bin` for exactly one tick at each landing there. Only an unattended
driver uses the bin or heeds that sensor. Every driver sends its sheets to the output tray, however
the diverter was left.

## What's proved

The proofs are about what the driver is told and what it commands. It *reckons* where a sheet is from
the last edge that a sensor showed. It *holds* a sheet that it has given up on, and *confirms* one
that it takes to be in the output tray. A sheet's *timetable* is where it would be if it never slipped.

The rules below all share three gaps:

- That real paper is where the driver reckons, and that the gate, the flipper and the diverter send it
  the right way, is only tested. So it's tested, and not proved, that each document really reaches the
  output tray complete and in order, with every back on its own front.
- They cover only the sheets that the driver is following. That leaves out one that was in the path
  before a start or a resume, and one that an unattended driver took for a misfeed and never saw.
- Paper that's being run out no longer counts as a sheet. Its timing is only tested, and so is the
  reckoning of when it has left the exit.

**Pages**
- Each document gets a new number and sheets of its own, after those of all earlier ones. A sheet's
  front and back are assigned consecutive pages of one document.
- The renderer begins each page on an empty image, and nothing else changes that image.
- When a sheet's face reaches the registration sensor, the engine gets exactly the image that the
  renderer finished for that face's page. That image is always there, and nothing else is printed.
- Between one resume and the next, no page is printed twice, unless its sheet was run out. No sheet
  is confirmed until all of its pages have been sent to the engine.
- The driver never has more image buffers than its limit.

**The path**
- No two sheets are ever scheduled into the same stretch of path, or the flipper, at once. That allows
  for each being 24 mm behind its timetable or 6 mm ahead, with 20 mm to spare.
- A moving sheet is always reckoned to be within that allowance, so any two are reckoned to be at
  least 20 mm apart along their route.
- A sheet is taken to have reached or cleared a sensor only if that sensor has just changed that way,
  while the sheet is due there by its timetable.
- Once a sheet's back is taken to have reached the fuser sensor, the diverter is told to be toward the
  output tray until that sheet is confirmed or the printer jams. Only an unattended driver ever tells
  it to turn toward the bin. That it turns in time, and with no paper in it, is only tested.

**Stops**
- A sheet whose pulse is late or overlong is held in that tick, with an alarm about it. A landing
  that's missing when its sheet is due to be confirmed is a late pulse.
- A section doesn't run while one of its sensors has an alarm.
- In the first tick of a report from the thickness sensor, the feed stops unless it's running paper
  out, and any sheet that's timed as over the feed sensor is held and gets no image.
- Until a resume or its run-out, a held sheet gets no more images and isn't confirmed.
- No section runs in which a held sheet may be. That allows for it having stuck at any time since
  its last edge, or gone the wrong way at the gate.
- Every section within 12 mm of a moving sheet is running, so no sheet is driven into a stopped one.
- An alarm about an unexpected pulse makes the status `jammed` in that tick. While it's `jammed`, no
  roller runs and the gate isn't told to move.

**Delivery and jams**
- Each pickup is of the next sheet. Sheets are confirmed one at a time, and only when the oldest has
  cleared the exit sensor and run 20 mm further without being held. The status is `idle` only once
  every sheet is confirmed or cancelled.
- No sheet is confirmed without a landing that the tray sensor reported, and no landing counts for
  two sheets. A landing counts only for the oldest sheet, and at most 18 mm ahead of its timetable.
- Any other landing that the tray sensor reports makes the status `jammed` in that tick. The list then
  warns of stray paper, and names the last sheet that was confirmed, if there is one.
- The list after a jam has exactly the sheets that were picked up and not confirmed, and any paper
  that's still being run out. A sheet's line has the pages that were sent for it, and every section in
  which it may be. For paper that's being run out, the pages and the sections are only tested.
- Resuming goes back to the first sheet that isn't confirmed, and a refused resume changes nothing.

**Running out**
- Only an unattended driver runs paper out, and only a held sheet that's alone in the path. Nothing is
  picked up, printed or confirmed until that ends.
- During a run-out, any alarm or any report from the tray sensor makes the status `jammed` in that tick.
- A run-out ends only with a reported landing in the bin or a jam, unless the driver is still waiting
  for paper to reach the feed sensor. If the paper is reckoned to have left the exit, that jam's list
  warns of stray paper.
- If the bin sensor reports a landing when no run-out is due there, an unattended driver is `jammed`
  in that tick, and confirms nothing. The line for each sheet that may have left the exit then says
  that it may be in the bin.

**Cancelling**
- A cancel works exactly when the document's first sheet is still to be picked up, and no paper is
  being run out or waited for in its place. A refusal is `unknown` exactly when the number was never
  given out, and it changes nothing.
- No sheet of a cancelled document is left in the queue or ever comes back. The renderer is never
  asked for its pages again, and none is printed.
- None of its images is held. That their memory is given back is only tested, and they aren't wiped.
- Every other sheet keeps its pages, its images and its place in the order.
- A cancel changes nothing for a sheet that's in the path or confirmed, though it may reset the count
  of failed pickups. That a jam's list comes out the same is only tested.

The driver also has no index out of range, and no overflow except in a counter.

## What's only tested

These are tested against the simulator, which knows where each sheet really is. It counts any harm
to a sheet as the driver's mistake, unless a fault has put that sheet, or the one that it hit, where
no driver could know. A slip of up to 10 mm is no excuse.

- Every job finishes, in order and at full speed, and a healthy printer raises no alarm.
- The reckoning matches the real path, and the gate and the flipper move in time. So each image
  lands on its face, and no sheet collides, tears or is caught in the gate.
- No single fault of a sensor makes the driver harm a sheet, however briefly it lasts. That's tried
  with each edge of a job shown up to 10 ticks early or late, and with sensors that lag, chatter or
  stick for a while, on each paper, attended or not, and in run-outs. The limits give one exception,
  for paper that a new driver takes over.
- A short or unexpected pulse raises its alarm, and so does an edge that's over 8 mm early. A stop
  spreads no further than it has to, and the sheets ahead of it finish.
- A double feed gets its own alarm and one line in the list, and is stopped before its front is
  printed. A report of one with no sheet there is an unexpected pulse.
- A sheet's real landing is taken as its own, and paper that was left in the path lands as stray.
- The list names every section whose sensor shows paper.
- The empty run finds a sheet that was left in the path, and a new driver can take over in the middle
  of a job without harming one.
- After a restart by the steps, the output tray ends up with each document once, complete and in
  order. slow/restarts.stet tries every tick of a job on each paper, with either kind of driver before
  and after, and with a double feed or a silent tray sensor too. The tests try a sample of those.
- Clearing a jam by its list takes just the unconfirmed sheet and any stray paper out of the output
  tray, whatever else the tray holds.
- A misfeed or a double feed does get run out, to the bin, and its pulses are timed. No paper is
  caught in the diverter, each sheet gets three pickups, and the counts are right.
- A flicker changes nothing but its count, and a change that lasts raises its alarm a tick later.
- A cancelled document takes no time if the next can be rendered for its turn, and `images_held()`
  drops at once, as does the memory that's in use. The sheet that takes its place gets three pickups
  of its own.
- The wording of the list.
- The output is right, no sheet is harmed, and each line of each list is true of its own sheet. That's
  checked after each kind of fault at several stages of a job, after random mixes of faults with worn
  rollers and an operator who leaves sheets in the path, and over 5,000 documents. The faults include
  each sensor staying silent or reporting falsely, and the diverter sticking. It's all done unattended
  too, and with each kind of fault during a run-out. The random mixes and the 5,000 documents are also
  run with cancels.

## Limits

No single fault spoils a document when the operator follows the list. That's only tested, and these
are beyond it.

- **Nothing checks that the operator takes paper off the output tray.** If a listed sheet or stray
  paper stays there, a document can have a sheet twice.
- **Nothing checks that a restart follows the steps above.** If it doesn't, an unfinished document's
  sheets can be in the output tray twice, with no warning.
- **A new driver knows of paper in the path only from the sensors.** If one is silent just as the driver
  starts, a sheet that the last driver left can be torn at the flipper or caught in the gate. That
  sheet was to be thrown away in any case.
- **A thickness or tray sensor can fail together with the fault that it's there to catch.**
  - With the thickness sensor silent, timing catches a double feed only if it overhangs by more than
    8 mm, or 10 mm if the sheets are cut short. Otherwise its pages land on two sheets, with no alarm.
  - A sheet that's held up in the exit is confirmed if the exit sensor fakes its leaving and the tray
    sensor fakes its landing.
  - With the tray sensor silent, a sheet that's left in the path can land unnoticed.
- **Resuming doesn't ask whether a failed sensor was mended.** The empty run finds only a sheet that
  moves past a working sensor. One that it misses can be caught in the gate, or be taken for a new
  sheet until the two jam. That list can be wrong about which of them is where, and what's on it.
- **A faked edge can make a line wrong.** A sensor that fails within about 8 mm of when an edge is due
  passes for that edge. If that sheet has also stalled, slipped badly or gone the wrong way, it's
  still listed and printed again. But its line can name a page that it doesn't have, or leave out one
  of the sections that it lies in.
- **The bin is taken never to fill.**
- **A sheet that's stuck short of the feed sensor looks like a misfeed,** so an unattended driver's
  later pickups may run into it, and it has no line of its own. If they get past, the driver can end
  `idle` with that blank sheet still stuck there, and the only sign is one misfeed in its counts. A
  sheet that passes a silent feed sensor looks like a misfeed too, if the registration sensor doesn't
  show it during the wait.
- **The bin sensor can fail together with the diverter.**
  - If the diverter sticks toward the bin and that sensor is silent, the sheet that lands there is
    listed and printed again, but its line doesn't mention the bin. It's confirmed if the tray sensor
    fakes its landing too. To a driver that isn't unattended, that sensor is always silent.
  - Paper that's run out can reach the output tray with no warning if the diverter sticks, the tray
    sensor is silent and the bin sensor fakes the landing.

The random mixes of several faults leave out faked edges, except in a run-out, and a small overhang
with the thickness sensor silent. They also leave out a faked bin landing for paper that has reached
the output tray unreported. They mend the sensors at each jam. They don't judge the list after the
empty run or a run-out has missed a sheet, or after a sheet has gone to the bin unreported.
tests/fooled_sensors.tests, tests/double_feeds.tests, tests/taking_over.tests, tests/restarts.tests
and tests/run_out_limits.tests show what happens at those limits.
