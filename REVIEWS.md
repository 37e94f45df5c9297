# Reviews

## 2027-01-07, at bb4994b

**No bug was found.**

### What was tried
The callers weren't committed. In the fault runs, the operator went only by the list and by what was
printed on the paper, and the output tray was checked at every confirmation.

- One fault at a time, on each of a five-sheet job's first 4,700 ticks, on every paper, attended and
  unattended: 1.35 million runs. None spoiled a document or hung.
- Two million random pairs of faults, faked edges included, and a million runs with up to four
  faults aimed at a landing. Each spoiled document came from a limit that README.md gives. A tray or
  bin sensor need only be silent for the one tick of the landing.
- 30,000 jobs with cancels, late submits, slow renderers, 2 to 9 images, paper running out and
  faults. No page of the 89,000 cancelled documents was rendered afterward or delivered.
- 600,000 sheets on worn rollers, with no false alarm.
- From a separate package: README.md's three examples, the extreme page counts, a restart during a
  jam, and image limits from 2 to the largest Int.

### For the owner to decide
Each of these was seen. All are on A4.

1. **A cancelled document's pages stay in memory.** Submit four pages of 30 MB each, with no paper in
   the tray, and cancel once they're rendered. `images_held()` is 0, but 1,000 ticks later the process
   still has 117 MB, and all four pages can be read from its memory. The buffers are kept for reuse,
   as after printing. If "freed at once" and "no image of it is held" are meant for confidentiality
   or to get memory back, they aren't met.
2. **A document with a confirmed sheet can't be cancelled,** which is the open question in NOTES.md.
   Submit four pages, let the second pickup misfeed, clear the jam and resume. The cancel is too late,
   though the ticket would allow it. So a wrongly addressed policy has to be printed to its end.
3. **A restart during a jam loses the list.** README.md gives the risk of a restart as 80 ms, but it
   lasts as long as a jam that lists a sheet as maybe on the output tray. Print two pages with the
   tray sensor silent. A minute into the jam, mend it, make a new driver and submit the document
   again. That ends `idle`, with no warning and the sheet in the tray twice.
4. **An unattended driver can end `idle` with a sheet stuck in the feed.** Inject `:stall(:feed)`
   before a two-page job. The document is right, and the only sign of the blank sheet that's left in
   the path is one misfeed in the counts. README.md's limit says only that later pickups may run into
   it. A slip of 520 mm at the pickup also leaves a sheet with no line on the next list.
5. **A cancel can leave the diverter toward the bin,** as NOTES.md says. With two sheets of paper,
   let an unattended driver run a double feed out, and cancel that document. Then load paper and make
   a driver that isn't unattended. Each try puts the customer's printed sheet in the bin and jams,
   with a line that says "exit, or on top of the output tray". No call turns the diverter back,
   short of printing a sheet unattended.
6. **Two or three faults together can still spoil a document with no alarm,** as README.md's limits
   say. Just one pair did: a silent thickness sensor, and a double feed that overhung by 9 mm or less.

A tick's cost also grows with the image limit. Simulating 5,000 six-page documents takes 1.3 s with
4 images, 7 s with 1,000 and 41 s with 10,000. That's still only 4 µs of a 4 ms tick.

## 2027-01-07, at d2a252d

**One bug was found.** It wrecks a sheet and stops the printer, but it spoiled no document.

### The bug: the gate swings on a sheet when the fuser sensor is 6 to 8 ticks late
- **Input.** Use A4 and the simulator, with no wear, and submit one document of two pages. Call
  `inject(:blind_sensor(:fuser))` when `machine.ticks` is 2825, which is when the back reaches that
  sensor. Call `repair()` 6, 7 or 8 ticks later, and keep ticking.
- **Right answer.** `machine.mistakes` stays empty. Either the sheet is delivered, as it is after
  5 ticks of silence, or it's stopped unharmed by a late pulse, as it is after 9. README.md says that
  the gate moves in time and no sheet is caught in it. This is a single fault, the edge is within the
  8 mm that NOTES.md allows, and the sheet is exactly on its timetable. The limit on faked edges
  excuses only a wrong line in the list.
- **What it did.** It took the edge as on time, and had the gate swinging as the sheet ran into it.
  `machine.mistakes` is `[:caught_in_gate]`, which the simulator counts as the driver's mistake.
  - With 20 pages and 7 ticks of silence, the sheet is caught at tick 2841 while the status is
    `busy`. At tick 2953 the printer jams with "overlong pulse at the feed sensor", and four sheets
    are thrown away.
  - It happens on all three papers, attended or not, and in a run-out. For that, start an unattended
    job with `:double_feed(0)`, and silence the sensor at tick 1091 for 6 to 8 ticks.

### What was tried
The last review doesn't mention a sensor that fails for a while and recovers, so this one looked
there, and at restarts. The callers were in a separate package, and weren't committed. The
operator went only by the list and the printed pages, and the tray was checked at every confirmation.

- 300,000 jobs in which one sensor was silent, stuck on, inverted, frozen, chattering or noisy for
  up to 900 ticks and then recovered, and 300,000 more with that around a run-out. Only the bug above
  came of it. In 30,000 more, the sensor stayed broken for a minute, through every resume.
- 150,000 slips of up to 2,700 mm, and 140,000 misfeeds, late feeds and double feeds of any overhang,
  with slow renderers and 2 to 6 images. No document was spoiled, and no printed sheet lacked a line.
- 180,000 restarts at a random tick, over half of them in jobs with a feed fault. With one-sheet
  documents, only the 80 ms that README.md gives spoiled one.
- The worst wear, at every phase of its slips, with no false alarm.
- A printer whose sensors and landings report late, and a release of a program that uses the package.

### For the owner to decide
Each of these was seen. The first three are on A4.

1. **A restart partway through a document leaves its first sheets in the tray, on no list.** Submit
   four pages, make a new driver at tick 3500 and submit them again, since `finished_documents()` was
   0. The one jam says only to empty the engine, and the tray ends up with sheets 1, 1 and 2. NOTES.md
   leaves the record to the program, but README.md gives only the 80 ms as a restart's risk, and
   doesn't say how to go on from `delivered_sheets()`.
2. **A page that can't be rendered holds up the queue with no sign.** Submit four pages and then two,
   and have the renderer never finish page 3. An hour later the status is still `busy`, with one sheet
   in the tray. A renderer has no way to give up, and the cancel is too late. That's another cost of
   the open question in NOTES.md.
3. **A restart can leave the diverter toward the bin,** with no cancel, unlike the last review's
   fifth point. Let an unattended driver run out a first double feed, and replace it at tick 2500 with
   one that isn't unattended. Every try puts the customer's sheet in the bin, and its line says "exit,
   or on top of the output tray". README.md does say that the diverter has to be toward the tray.
4. **Ordinary wear leaves no room for a sensor's delay.** With every sensor reporting one tick late,
   159 of about 10,000 five-sheet jobs on worn rollers had a false jam. None did without the wear.
   README.md doesn't tell whoever writes a `Printer` that it has to report in the same tick.
