# Notes

## Open questions
None. The limits that the owner has accepted are at the end of README.md.

## Rules that must always hold
1. Every document reaches the output tray complete and in order, with nothing else among its sheets.
2. Every back is printed on its own front, and no sheet carries pages of two documents.
3. Two sheets are never scheduled into the same stretch of path.
4. A late or overlong pulse stops the affected section, and no sheet is driven into a stopped one.
5. After a jam, the list has every sheet that has to come out, and none that was delivered.
6. After a jam, exactly the sheets that weren't confirmed as delivered are printed again.
7. The driver never holds more page images than it was allowed.
8. Nothing is printed on paper after it's been reported as a double feed, and it's never confirmed.
9. No sheet is confirmed unless the tray sensor reported its landing, and no landing confirms two
   sheets.
10. No single fault, in any sensor or anywhere else, spoils a document when the operator follows
    the list.

## Other rules
- A pulse's edge is late if it's over 8 mm later than the sheet's last edge implies, or if the sheet
  is over 24 mm behind its timetable. An edge that's too early is a jam too.
- In the first tick of a report from the thickness sensor, the sheet that's over the feed sensor is
  held as a double feed. The pair gets one line in the list.
- After a double feed or a late, overlong or short pulse, the other sections run only while they can
  still deliver a sheet in order. So if the oldest sheet is caught up in it, the whole path stops at
  once.
- A pulse that no sheet accounts for stops the whole path, unless its own section has stopped
  already. A report from the thickness sensor with no sheet there is one. A landing that no sheet
  accounts for is one too, and counts whatever has stopped.
- After such a landing, the list warns of stray paper on top of the output tray, and names the last
  sheet that this driver confirmed, if any, as the one to stay. It has the exit opened too. A landing
  during a jam adds the warning to that jam's list.
- Good sheets behind a jammed one are removed and printed again, since they can't be kept in order.
- A sheet is confirmed once the exit has run 20 mm past its trailing edge, if its landing has been
  reported by then. Otherwise that's a late pulse at the tray sensor, and everything stops.
- A landing is the oldest sheet's if that sheet is moving, has had none, and is reckoned to be within
  12 mm of leaving the exit, or past it. Each tick of a report counts as a landing.
- Resuming is refused while any sensor reports, except the tray's. If that one goes on reporting, the
  next tick is a new jam.
- At the start and after each jam, the path runs empty for 2 seconds. Paper that it finds is a new
  jam, which names no sheet, but each section whose sensor shows paper. A sheet between two sensors
  is found by a later run.
- A document with an odd number of pages has a blank last back. That sheet still goes round the loop.
- A document needs at least one page.
- A sheet isn't picked up until both of its pages are rendered.
- An empty paper tray isn't a jam. Printing carries on when it's filled.
- The driver saves nothing. A program that has to survive a restart keeps its own record.
