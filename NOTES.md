# Notes

## Open questions
- Does rule 17 cover a sensor that's silent just as a new driver takes over paper in the path? It's
  taken not to. If the fuser sensor hides a sheet that's in the gate, the readings are those of an
  empty path, and the empty run can wreck that sheet. It would have been thrown away anyway. Sparing
  it would mean leaving the gate open to the exit, and no setting of the flipper is safe both for it
  and for a sheet that's backing out.

That limit is at the end of README.md, with those that the owner has accepted.

## Rules that must always hold
1. Every document reaches the output tray complete and in order, with nothing else among its sheets.
   If it's cancelled, none of it does.
2. Every back is printed on its own front, and no sheet carries pages of two documents.
3. Two sheets are never scheduled into the same stretch of path.
4. A late or overlong pulse stops the affected section, and no sheet is driven into a stopped one.
5. After a jam, the list has every sheet that has to come out, and none that was delivered.
6. After a jam, exactly the sheets that weren't confirmed as delivered are printed again, unless
   their document is cancelled.
7. The driver never holds more page images than it was allowed.
8. Nothing is printed on paper after it's been reported as a double feed, and it's never confirmed.
9. No sheet is confirmed unless the tray sensor reported its landing, and no landing confirms two
   sheets.
10. No single fault, in any sensor or anywhere else, spoils a document when the operator follows
    the list.
11. Paper is run out only when no other sheet is in the path, and nothing is picked up, printed or
    confirmed until that ends.
12. Paper that's run out never reaches the output tray without a warning, and no sheet in the bin
    counts as delivered.
13. Once a document is cancelled, none of its pages is rendered or printed, and no image of it is
    held. Straight after the cancel, the driver keeps memory only for the images that it still holds.
14. A cancel changes nothing for a sheet of another document that's in the path, or for a jam's list.
15. A refused cancel changes nothing at all.
16. Every document keeps its number, and no number is used again.
17. No single fault of a sensor, however briefly it lasts, makes the driver harm a sheet.
18. Every driver sends its sheets to the output tray, however the diverter was left. Only an
    unattended driver ever turns the diverter toward the bin, and none turns it with paper in it.
19. After a restart by the steps in README.md, at any tick, the output tray ends up with each document
    once, complete and in order.

## Other rules
- A pulse's edge is late if it's over 8 mm later than the sheet's last edge implies, or if the sheet
  is over 24 mm behind its timetable. An edge that's too early is a jam too.
- The gate swings when paper is reckoned to reach the fuser sensor, or when that sensor shows it, if
  that's sooner.
- The diverter is set when the paper that's to leave reaches the fuser sensor, and so never during an
  empty run or a jam. After a run-out, it stays toward the bin until another sheet is to leave, even
  if the driver is idle or has been replaced.
- In the first tick of a report from the thickness sensor, the sheet that's over the feed sensor is
  held as a double feed. The pair gets one line in the list.
- After a double feed or a late, overlong or short pulse, the other sections run only while they can
  still deliver a sheet in order. So if the oldest sheet is caught up in it, the whole path stops at
  once, unless that sheet is to be run out.
- A pulse that no sheet accounts for stops the whole path, unless its own section has stopped
  already. A report from the thickness sensor with no sheet there is one. A landing that no sheet
  accounts for is one too, and counts whatever has stopped.
- After such a landing, the list warns of stray paper on top of the output tray, and names the last
  sheet that this driver confirmed, if any, as the one to stay. It has the exit opened too. A landing
  during a jam adds the warning to that jam's list.
- Good sheets behind a jammed one are removed and printed again, since they can't be kept in order.
- A sheet is confirmed once the exit has run 20 mm past its trailing edge, if its landing has been
  reported by then. Otherwise that's a late pulse at the tray sensor, and everything stops.
- A landing is the oldest sheet's if that sheet is moving, has had none, and is reckoned to be within
  12 mm of leaving the exit, or past it. Each tick of a report counts as a landing.
- Resuming is refused while any sensor reports, except the tray's and the bin's. If one of those goes
  on reporting, the next tick is a new jam.
- At the start and after each jam, the path runs empty for 2 seconds. Paper that it finds is a new
  jam, which names no sheet, but each section whose sensor shows paper. A sheet between two sensors
  is found by a later run.
- A document with an odd number of pages has a blank last back. That sheet still goes round the loop.
- A document needs at least one page.
- A sheet isn't picked up until both of its pages are rendered.
- An empty paper tray isn't a jam. Printing carries on when it's filled.
- A cancel keeps the images of later documents, even one that's partly rendered.

## Other rules for an unattended driver
- After a misfeed or a double feed, the status is `stopping` for at least a tick, and `busy` during
  the run-out. The next pickup comes in the tick that the run-out ends, if its pages are rendered.
- Misfeeds and double feeds share a sheet's three pickups. If its document is cancelled between two
  of them, the sheet that takes its place gets three of its own.
- A false thickness report can come after a sheet's front is printed. That sheet is run out like any
  double feed, and its front is printed again.
- The alarm that led to a run-out isn't on the list of a jam that comes during it.
- Paper that comes after a misfeed is timed from the feed sensor, once that has shown it for two
  ticks. So a flicker there is ignored during the wait too.
- A thickness report about paper that's being run out isn't an alarm. That paper is then timed as a
  pair, and its run-out is counted only for what began it.
- A bin landing ends a run-out from 12 mm before a single sheet would be due. It's overdue 20 mm after
  the exit sensor has cleared. A sensor that still reports at the end has an overlong pulse.
- If a run-out jams once its paper may have left the exit, its line says that it may be in the bin or
  on top of the output tray, and the list warns of stray paper. A stuck diverter with a silent tray
  sensor looks just like a silent bin sensor.
- Each tick of a report from the bin sensor counts as a landing, whatever has stopped.
- A change that's too early for an edge raises its alarm on the next tick, even if an edge could have
  come by then. If something else jams the printer first, an unexpected pulse gets no grace, so that
  the list is complete.
- If a sensor shows paper in the first tick after a start or a resume, the rollers and the gate wait
  for the next reading. That tick still counts toward the empty run.
- A flicker is counted even if its section has stopped.
