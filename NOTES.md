# Notes

## Open questions
- **Can the printer tell two sheets that are stuck together from one?** Paper sensors only see a
  double feed that makes the pulse too long. Two sheets that overlap to within 8 mm pass as one, and
  could carry a front on one and its back on the other. SPEC.md names no thickness sensor, so there
  is none.
- **Who checks the output tray?** If the exit sensor fails while a sheet is under it, the sheet can
  land in the tray unconfirmed. It's listed for removal and printed again. No sensor can tell whether
  the operator took it out, and if they didn't, that document has the sheet twice.
- **What if a sensor fails just as a sheet's edge is due there?** Within about 8 mm of its time, the
  false reading passes for that edge. Alone, that does no harm. It matters if that sheet has also
  stalled or gone the wrong way:
  - If it stalls in the exit and that sensor goes blind, it's confirmed though it never reached the
    tray. It's on no list and isn't printed again, so its document lacks a sheet. This breaks rules
    1 and 5, and it would take a second sensor, at the tray, to see it.
  - Anywhere else it's still listed and printed again. Its line can name a page that never landed,
    or leave out one of the sections that it lies in.
- **What if the operator leaves a sheet in, and the empty run misses it?** That run finds only a sheet
  that moves past a working sensor. One that it misses can be taken for a new sheet until the two
  jam, and that list can be wrong about which of them is where, and what's on it.
- **Which printer is it?** SPEC.md gives no sizes or speeds, so those in printer.stet are our own.

## Rules that must always hold
1. Every document reaches the output tray complete and in order, with nothing else among its sheets.
2. Every back is printed on its own front, and no sheet carries pages of two documents.
3. Two sheets are never scheduled into the same stretch of path.
4. A late or overlong pulse stops the affected section, and no sheet is driven into a stopped one.
5. After a jam, the list has every sheet that has to come out, and none that was delivered.
6. After a jam, exactly the sheets that weren't confirmed as delivered are printed again.
7. The driver never holds more page images than it was allowed.

## Other rules
- A pulse's edge is late if it's over 8 mm later than the sheet's last edge implies, or if the sheet
  is over 24 mm behind its timetable. An edge that's too early is a jam too.
- After a late, overlong or short pulse, the other sections run only while they can still deliver a
  sheet in order. So if the oldest sheet is caught up in it, the whole path stops at once.
- A pulse that no sheet accounts for stops the whole path.
- Good sheets behind a jammed one are removed and printed again, since they can't be kept in order.
- A sheet is confirmed once the exit has run 20 mm past its trailing edge.
- At the start and after each jam, the path runs empty for 2 seconds. Paper that it finds is a new
  jam, which names a section and no sheet.
- A document with an odd number of pages has a blank last back. That sheet still goes round the loop.
- A document needs at least one page.
- A sheet isn't picked up until both of its pages are rendered.
- An empty paper tray isn't a jam. Printing carries on when it's filled.
- The driver saves nothing. A program that has to survive a restart keeps its own record.
