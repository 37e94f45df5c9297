# Reviews

## 2027-01-07, at bb4994b

**No bug was found.**

### What was tried
The callers weren't committed. In the fault runs, the operator went only by the list and by what was
printed on the paper, and the output tray was checked at every confirmation.

- One fault at a time, on each of a five-sheet job's first 4,700 ticks, on every paper, attended and
  unattended: 1.35 million runs. None spoiled a document or hung.
- Two million random pairs of faults, faked edges included, and a million runs with up to four
  faults aimed at a landing. Each spoiled document came from a limit that README.md gives. A tray or
  bin sensor need only be silent for the one tick of the landing.
- 30,000 jobs with cancels, late submits, slow renderers, 2 to 9 images, paper running out and
  faults. No page of the 89,000 cancelled documents was rendered afterward or delivered.
- 600,000 sheets on worn rollers, with no false alarm.
- From a separate package: README.md's three examples, the extreme page counts, a restart during a
  jam, and image limits from 2 to the largest Int.

### For the owner to decide
Each of these was seen. All are on A4.

1. **A cancelled document's pages stay in memory.** Submit four pages of 30 MB each, with no paper in
   the tray, and cancel once they're rendered. `images_held()` is 0, but 1,000 ticks later the process
   still has 117 MB, and all four pages can be read from its memory. The buffers are kept for reuse,
   as after printing. If "freed at once" and "no image of it is held" are meant for confidentiality
   or to get memory back, they aren't met.
2. **A document with a confirmed sheet can't be cancelled,** which is the open question in NOTES.md.
   Submit four pages, let the second pickup misfeed, clear the jam and resume. The cancel is too late,
   though the ticket would allow it. So a wrongly addressed policy has to be printed to its end.
3. **A restart during a jam loses the list.** README.md gives the risk of a restart as 80 ms, but it
   lasts as long as a jam that lists a sheet as maybe on the output tray. Print two pages with the
   tray sensor silent. A minute into the jam, mend it, make a new driver and submit the document
   again. That ends `idle`, with no warning and the sheet in the tray twice.
4. **An unattended driver can end `idle` with a sheet stuck in the feed.** Inject `:stall(:feed)`
   before a two-page job. The document is right, and the only sign of the blank sheet that's left in
   the path is one misfeed in the counts. README.md's limit says only that later pickups may run into
   it. A slip of 520 mm at the pickup also leaves a sheet with no line on the next list.
5. **A cancel can leave the diverter toward the bin,** as NOTES.md says. With two sheets of paper,
   let an unattended driver run a double feed out, and cancel that document. Then load paper and make
   a driver that isn't unattended. Each try puts the customer's printed sheet in the bin and jams,
   with a line that says "exit, or on top of the output tray". No call turns the diverter back,
   short of printing a sheet unattended.
6. **Two or three faults together can still spoil a document with no alarm,** as README.md's limits
   say. Just one pair did: a silent thickness sensor, and a double feed that overhung by 9 mm or less.

A tick's cost also grows with the image limit. Simulating 5,000 six-page documents takes 1.3 s with
4 images, 7 s with 1,000 and 41 s with 10,000. That's still only 4 µs of a 4 ms tick.
