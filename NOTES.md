# Notes

## Rules that must always hold
The limits in README.md say where these stop.

1. Every document reaches the output tray complete and in order, with every back on its own front and
   nothing else among its sheets. No sheet carries pages of two documents.
2. No single fault, in a sensor or anywhere else, spoils a document when the operator follows the
   list. Nor does a restart at any tick, by the steps in README.md.
3. No single fault of a sensor, however briefly it lasts, makes the driver harm a sheet. The one
   exception is a sensor that's silent as a new driver takes over paper in the path.
4. Two sheets are never scheduled into the same stretch of path.
5. A late or overlong pulse stops the affected section, and no sheet is driven into a stopped one.
6. After a jam, the list has every sheet that has to come out, and none that was delivered. Exactly
   the sheets that weren't confirmed are printed again, unless their document is cancelled.
7. No sheet is confirmed unless the tray sensor reported its landing, and no landing confirms two
   sheets. No sheet in the bin counts as delivered.
8. Nothing is printed on paper after it's been reported as a double feed, and it's never confirmed.
9. Paper is run out only when no other sheet is in the path, and nothing is picked up, printed or
   confirmed until that ends. It never reaches the output tray without a warning.
10. Every driver sends its sheets to the output tray, however the diverter was left. Only an
    unattended driver ever turns the diverter toward the bin, and none turns it with paper in it.
11. The driver never holds more page images than it was allowed. Straight after a cancel, it keeps
    memory only for the images that it still holds.
12. Once a document is cancelled, none of it is rendered, printed, delivered or held as an image. A
    cancel changes nothing for another document's images or its sheets in the path, or for a jam's
    list, and a refused cancel changes nothing at all.
13. Every document keeps its number, and no number is used again.

## Other rules

### Printing
- A document needs at least one page. With an odd number, its last back is blank, and that sheet still
  goes round the loop.
- A sheet isn't picked up until both of its pages are rendered.
- The gate swings when paper is reckoned to reach the fuser sensor, or when that sensor shows it, if
  that's sooner.
- The diverter is set when the paper that's to leave reaches the fuser sensor, and so never during an
  empty run or a jam. After a run-out, it stays toward the bin until another sheet is to leave, even
  if the driver is idle or has been replaced.
- A landing is the oldest sheet's if that sheet is moving, has had none, and is reckoned to be within
  12 mm of leaving the exit, or past it. Each tick of a report from the tray or bin sensor counts as a
  landing, whatever has stopped.

### Jams
- A pulse's edge is late if it's over 8 mm later than the sheet's last edge implies, or if the sheet
  is over 24 mm behind its timetable. An edge that's too early is a jam too.
- After a double feed or a late, overlong or short pulse, the other sections run only while they can
  still deliver a sheet in order. So if the oldest sheet is caught up in it, the whole path stops at
  once, unless that sheet is to be run out. Good sheets behind a jammed one are printed again.
- A double feed gets one line in the list.
- A pulse that no sheet accounts for stops the whole path, unless its own section has stopped
  already. A report from the thickness sensor with no sheet there is such a pulse.
- A warning of stray paper has the exit opened too. A landing during a jam adds the warning to that
  jam's list.
- A report from the tray or bin sensor doesn't refuse a resume. If it goes on, the next tick is a new
  jam.
- Paper that the empty run finds is a new jam, which names no sheet, but each section whose sensor
  shows paper. A sheet between two sensors is found by a later run.

### Run-outs
- After a misfeed or a double feed, the status is `stopping` for at least a tick, and `busy` during
  the run-out. The next pickup comes in the tick that the run-out ends, if its pages are rendered.
- Misfeeds and double feeds share a sheet's three pickups. If its document is cancelled between two
  of them, the sheet that takes its place gets three of its own.
- A false thickness report can come after a sheet's front is printed. That sheet is run out like any
  double feed, and its front is printed again.
- Paper that comes after a misfeed is timed from the feed sensor, once that has shown it for two
  ticks. So a flicker there is ignored during the wait too.
- A thickness report about paper that's being run out isn't an alarm. That paper is then timed as a
  pair, and its run-out is counted only for what began it.
- A bin landing ends a run-out from 12 mm before a single sheet would be due. It's overdue 20 mm after
  the exit sensor has cleared. A sensor that still reports at the end has an overlong pulse.
- Any other landing in the bin jams an unattended driver in that tick. The line of each sheet that may
  have left the exit then says that it may be in the bin.
- The list of a jam during a run-out leaves out the alarm that led to it. Once the paper may have left
  the exit, its line says that it may be in the bin or on top of the output tray, and the list warns of
  stray paper. A stuck diverter with a silent tray sensor looks just like a silent bin sensor.

### Flickers
- To an unattended driver, a change that's too early for an edge raises its alarm on the next tick,
  even if an edge could have come by then. If something else jams the printer first, an unexpected
  pulse gets no grace, so that the list is complete.
- If a sensor shows paper in the first tick after a start or a resume, an unattended driver's rollers
  and gate wait for the next reading. That tick still counts toward the empty run.
- A flicker is counted even if its section has stopped.
