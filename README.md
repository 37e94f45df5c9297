# paperpath

This package drives a two-sided printer, for work in which one stray page could reach the wrong
customer. It keeps several sheets moving at once while it holds only a few page images. After a jam,
it tells the operator which sheets to remove, and prints just those again. A simulated printer comes
with it, so you can try it without hardware.

## Printing a job

Add the package to a Stet program with `stet add DIR office/paperpath`, where DIR is this folder.
This program prints two documents, and gets through a jam on the way.

```stet
import office/paperpath { Driver, Page, Renderer }
import office/paperpath/printer { Printer }
import office/paperpath/simulator { Simulator }

type Labels {}

Labels is Renderer {
  fn render(self, page: Page, edit image: List<u8>) -> Bool {
    image.extend("document {page.document}, page {page.number}")
    true  // The image is complete.
  }
}

fn main() {
  var machine = Simulator.new(:a4, sheets: 500), driver = Driver.new(:a4)
  for pages in [3, 4] { _ = driver.submit(pages) }
  machine.inject(:stall(:loop))

  loop {
    match with Printer = edit machine, Renderer = Labels {} { driver.tick() } {
      :idle => break
      :busy | :stopping => {}
      :out_of_paper => machine.load_paper(500)
      :jammed => if driver.jam() is some(jam) {
        Console.print(jam.text())
        machine.clear_jam(jam)  // This is the operator's part.
        with Printer = edit machine { driver.resume() }
      }
    }
  }

  Console.print("{driver.finished_documents()} documents on {machine.output.size} sheets")
}
```

```text
Jam: overlong pulse at the flipper sensor.
Open and empty: engine, flipper, loop.
Remove sheet 1 of document 0 (page 1): flipper, loop.
Remove sheet 2 of document 0 (page 3): engine.
2 documents on 4 sheets
```

The paper can be `:a4`, `:letter` or `:legal`, on which the driver prints 21.6, 22.0 and 13.6 sheets
a minute. That speed takes the default `image_limit` of four images, though two are enough to print.
You can `submit` a document at any time, and it gets the next number, from 0. Your `Renderer` has to
be able to draw any page of an unfinished document again.

Call `tick` once every 4 ms, in which the paper moves 1 mm. The driver has no other clock. It
*confirms* a sheet once it takes it to be in the output tray, and `delivered_sheets()` counts those.
Every document whose number is below `finished_documents()` is complete or cancelled. An empty paper
tray isn't a jam, and printing carries on when it's filled.

### Getting through a jam

When a sensor shows trouble, the status is `stopping` while the sheets ahead of it finish, and then
`jammed`. Show the operator the list from `jam()`. It may also say to take a sheet or stray paper
off the output tray. Then call `resume()`, which fails while a sensor still shows paper in the path.

At the start and after each resume, the rollers make an *empty run* of 2 seconds, to find any sheet
that was left inside. Printing then starts from the first sheet that isn't confirmed.

### Driving a real printer

Provide the `Printer` port in printer.stet, which also has a drawing of the path. Your printer has
these duties:

- **It has to report each sensor in the very tick that it changes.** On worn rollers, a delay of one
  tick jams 1 to 3 in 100 five-sheet jobs, and four ticks jam about 40. Five ticks jam every job,
  even with no wear.
- It has to report `:thickness` while more than one sheet lies there, and `:tray` for exactly one
  tick at each landing. For an unattended driver, it has to report `:bin` in the same way.
- It has to set its gate and its diverter as the controls say, and leave either as it is when its
  control is none. A printer with no diverter ignores that control.

### Cancelling a document

`driver.cancel(document)` drops a document that hasn't begun to print, and the next takes its place.
Its images are freed at once, but they aren't wiped, so a page can stay in the program's memory
until it's written over. A cancel usually takes far less than a tick. If it moves a held image out
of a buffer that a larger page had grown, that takes about 10 ms for 30 MB.

It fails with `:unknown` if no document has that number. It fails with `:too_late` if the document
is finished or already cancelled, and in two more cases:

- **One of its sheets is in the path,** or has paper being run out or waited for in its place. After
  a jam, the listed sheets count until the resume. So to be rid of a document that jams, cancel it
  straight after `resume()`.
- **One of its sheets is confirmed,** since part of a document would be left in the output tray. So
  a document that always jams on a later sheet holds up the queue. So does one whose later page is
  never rendered, and the status then just stays `busy`. The way out is a restart that leaves it
  out.

### Restarting

The driver saves nothing, so your program has to record which documents are finished and which it
has cancelled. **If you just submit the unfinished ones again, their sheets can come out twice,**
with no warning. So after any restart:

1. Run the new driver with nothing submitted until it's `idle`, clearing any jam.
2. Take off the output tray all of this job's paper above the last document that the program
   recorded as finished.
3. Submit every later document again, whole, unless it was cancelled. The new driver numbers them
   from 0.

### Printing unattended

If the printer has a reject bin, `Driver.new(:a4, is_unattended: true)` is just as fast, and deals
with two kinds of trouble by itself. `counts()` says how often it has, and a resume doesn't reset
that.

- It *runs out* a misfeed or a double feed. Once the sheets ahead have finished, that paper goes to
  the bin with no image, and the sheet is picked up afresh. It's still a jam if there's another
  alarm, if a pair is in the way of the sheets ahead, or if a sheet's third pickup fails.
- It ignores a *flicker*, which is one of the six timing sensors changing for one tick while no edge
  is due there. The thickness, tray and bin sensors get no such grace.

**Treat what's in the reject bin as confidential waste,** since it may hold a customer's page.

## What's proved

The proofs are about what the driver is told and what it commands, and not about real paper. The
driver *reckons* where a sheet is from the last edge that a sensor showed, and *holds* a sheet that
it has given up on. The proofs cover only the sheets that it's following. That leaves out one from
before a start or a resume, and one that it took for a misfeed. They don't cover the timing of paper
that's run out, or the pages and sections on its line of a list.

- **Each page goes to its own place.** A sheet is assigned consecutive pages of one document. The
  renderer begins each page on an empty image. When a face reaches the registration sensor, the
  engine gets exactly the image that the renderer finished for its page, and nothing else is
  printed. Between one resume and the next, no page is printed twice unless its sheet was run out.
  The driver never has more image buffers than its limit.
- **No two sheets are scheduled into the same stretch of path.** That allows for each being 24 mm
  behind its timetable or 6 mm ahead, with 20 mm to spare, and a moving sheet is always reckoned to
  be within that allowance.
- **Trouble stops the path.** A sheet is held in the tick that its pulse is late or overlong, or
  that the thickness sensor begins to report while it's timed as over the feed sensor. It then gets
  no more images and isn't confirmed. No section runs that has an alarm or may have a held sheet in
  it, and no sheet is driven into a stopped one. An alarm about an unexpected pulse stops every
  roller in that tick.
- **Sheets are confirmed in order.** Each has had all of its pages, has cleared the exit sensor and
  run 20 mm further, and has a landing of its own from the tray sensor. A missing landing is a late
  pulse. Any other landing is a jam, whose list warns of stray paper and names the last confirmed
  sheet. The status is `idle` only once every sheet is confirmed or cancelled.
- **A jam's list has exactly the sheets that were picked up and not confirmed,** and any paper
  that's being run out. A sheet's line has the pages that were sent for it, and every section in
  which it may be. A resume goes back to the first unconfirmed sheet.
- **Only an unattended driver runs paper out or turns the diverter toward the bin.** It runs out
  only a held sheet that's alone in the path, and nothing is picked up, printed or confirmed until
  that ends. Once paper has come, a run-out ends only with a reported landing in the bin or a jam.
  Until it jams, every driver tells the diverter to send its leaving sheets to the output tray.
- **A cancel works exactly when the rules above allow it,** and a refused one changes nothing. No
  page of a cancelled document is rendered, printed or held afterward. Every other sheet keeps its
  pages, its images and its place in the order.

The driver also has no index out of range, and no overflow except in a counter.

## What's only tested

The tests run the driver on the simulator, which knows where each sheet really is. It counts any
harm to a sheet as the driver's mistake, unless a fault put the paper where no driver could know.

- Real paper is where the driver reckons, and the gate, the flipper and the diverter move in time.
  So it's tested, and not proved, that **each document really reaches the output tray complete and
  in order, with every back on its own front.**
- Every job finishes at full speed, and a healthy printer raises no alarm.
- No single fault spoils a document when the operator follows the list, and each line of the list is
  true of its own sheet. That's tried with each kind of fault at many stages of a job, with random
  mixes of faults on worn rollers, and over 5,000 documents. The mixes mend the sensors at each jam,
  and steer clear of the limits below.
- No single fault of a sensor, however brief, makes the driver harm a sheet. The limits give the one
  exception.
- A short or unexpected pulse raises its alarm, and a stop spreads no further than it has to.
- The empty run finds a sheet that was left in the path. After a restart by the steps, at any tick,
  the output tray ends up with each document once.
- Misfeeds and double feeds do get run out to the bin, and a flicker changes nothing but its count.
- A cancel gives its images' memory back, and leaves a jam's list as it was.

## Limits

- **Nothing checks that the operator takes paper off the output tray,** after a jam or a restart. If
  it stays there, a document can have a sheet twice.
- **A new driver knows of paper in the path only from the sensors.** If one is silent just as the
  driver starts, a sheet that the last driver left can be torn at the flipper or caught in the gate.
  That sheet was to be thrown away in any case.
- **A thickness or tray sensor can fail together with the fault that it's there to catch.**
  - With the thickness sensor silent, timing catches a double feed only if it overhangs by more than
    8 mm, or 10 mm if the sheets are cut short. Otherwise its pages land on two sheets, with no
    alarm.
  - A sheet that's held up in the exit is confirmed if the exit sensor fakes its leaving and the
    tray sensor fakes its landing.
  - With the tray sensor silent, a sheet that's left in the path can land unnoticed.
- **Resuming doesn't ask whether a failed sensor was mended.** The empty run finds only a sheet that
  moves past a working sensor. One that it misses can be caught in the gate, or be taken for a new
  sheet until the two jam. That list can be wrong about which of them is where, and what's on it.
- **A faked edge can make a line wrong.** A sensor that fails within about 8 mm of when an edge is
  due passes for that edge. If that sheet has also stalled, slipped badly or gone the wrong way,
  it's still listed and printed again. But its line can name a page that it doesn't have, or leave
  out a section.
- **A sheet that's stuck short of the feed sensor looks like a misfeed,** and gets no line of its
  own. An unattended driver's later pickups may run into it, or the job can end `idle` with that
  blank sheet still there. A sheet that passes a silent feed sensor looks like a misfeed too, if the
  registration sensor doesn't show it during the wait.
- **The bin sensor can fail together with the diverter.**
  - If the diverter sticks toward the bin and that sensor is silent, the sheet that lands there is
    listed and printed again, but its line doesn't mention the bin. It's confirmed if the tray
    sensor fakes its landing too. To a driver that isn't unattended, that sensor is always silent.
  - Paper that's run out can reach the output tray with no warning if the diverter sticks, the tray
    sensor is silent and the bin sensor fakes the landing.
- **The bin is taken never to fill.**

## Working on the package

Start with `Driver.tick` in paperpath.stet, which leads into driver/. NOTES.md has the rules that
must always hold. The spec functions, tests/audit.stet and the simulator check the driver, so keep
them apart from its code, even where they look like copies.

The tests in tests/ are filed by subject, and share the bench in tests/bench.stet. Run
`stet prove --thorough` and then `stet test --thorough --scripts` before you land a change.
slow/restarts.stet is too slow for that, and says how to run it. demo/main.stet is a longer example.
