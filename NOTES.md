# Notes

## Open questions
- **Can the printer tell two sheets that are stuck together from one?** Paper sensors only see a
  double feed that makes the pulse too long. Two sheets that overlap to within 8 mm pass as one, and
  could carry a front on one and its back on the other. SPEC.md names no thickness sensor, so there
  is none.
- **Who checks the output tray?** If the exit sensor fails while a sheet is under it, the sheet can
  land in the tray unconfirmed. It's listed for removal and printed again. No sensor can tell whether
  the operator took it out, and if they didn't, that document has the sheet twice.
- **Which printer is it?** SPEC.md gives no sizes or speeds, so those in printer.stet are our own.

## Rules that must always hold
1. Every document reaches the output tray complete and in order, with nothing else among its sheets.
2. Every back is printed on its own front, and no sheet carries pages of two documents.
3. Two sheets are never scheduled into the same stretch of path.
4. A late or overlong pulse stops the affected section, and no sheet is driven into a stopped one.
5. After a jam, the list has every sheet that has to come out, and none that was delivered.
6. After a jam, exactly the sheets that weren't confirmed as delivered are printed again.
7. The driver never holds more page images than it was allowed.
