// Judges a driver's list by where the simulator's sheets really are. The tests and the scripts in
// test/ share it.

import paperpath { Counts, Jam }
import ../printer
import ../simulator { Fault, Printed, Simulator }

// The image that the tests draw for a page.
pub fn label(document: Int, page: Int) -> List<u8> { copy "{document}:{page}".bytes }

// What a document should come out as.
pub fn sheets_of(document: Int, pages: Int) -> List<Printed> {
  var sheets = List<Printed>()
  for page in 1..=pages by 2 {
    back = if page < pages { label(document, page + 1) } else { none }
    sheets.push(Printed { front: label(document, page), back })
  }

  sheets
}

pub fn labels(printed: Printed) -> List<List<u8>> {
  [printed.front, printed.back].filter_map(it => it)
}

pub fn is_of(printed: Printed, document: Int) -> Bool {
  printed.front is some(front) and front.starts_with("{document}:")
}

// Whether one more fault could get a double feed past every sensor, which README.md gives as a
// limit. Timing allows for 8 mm of overhang, and an uneven cut can hide 2 more.
pub fn would_hide_double_feed(next: Fault, unmended: [Fault]) -> Bool {
  faults = unmended + [next]
  faults.has(:blind_sensor(:thickness))
    and faults.any(fault => fault is :double_feed(overhang) and overhang <= 10)
}

// Whether one more fault could pass off paper that has just gone to the output tray as a landing in
// the bin, which README.md gives as a limit.
pub fn would_fake_bin_landing(
  next: Fault,
  unmended: [Fault],
  machine: Simulator,
  delivered_sheets: Int,
) -> Bool {
  faults = unmended + [next]
  machine.output.size > delivered_sheets
    and faults.has(:stuck_diverter)
    and faults.has(:blind_sensor(:tray))
    and faults.any(fault => fault is :flicker(:bin) | :blocked_sensor(:bin))
}

// Whether a listed sheet has gone to the bin past a silent sensor, which README.md gives as a
// limit.
pub fn has_binned_unseen(jam: Jam, machine: Simulator, unmended: [Fault]) -> Bool {
  unmended.has(:stuck_diverter)
    and unmended.has(:blind_sensor(:bin))
    and machine.pickups_in(:bin).last() is some(pickup)
    and pickup == machine.pickups - jam.remove.size
}

// A sheet that no sensor shows while a run-out waits for it is taken for none, and is on no later
// line. README.md gives that as a limit. This notes whether it has happened since the last jam.
pub data Waits { has_missed: Bool = false, misfeeds: Int = 0 }

pub fn Waits.note_pickup(edit self, machine: Simulator, counts: Counts) {
  is_alone = machine.sheets_in_path().all(lying => lying.pickup == machine.pickups - 1)
  if counts.misfeeds > @misfeeds and not is_alone { @has_missed = true }
  @misfeeds = counts.misfeeds
}

// A way in which a list is false. Each number is that of a line, from 0.
pub type Falsehood =
  | wrong_deliveries    // The tray doesn't start with the sheets that are said to be delivered.
  | unlisted_in_output  // Only the first line's sheet can lie on top of those.
  | wrong_sheet(Int)    // The line isn't for the sheet that comes next.
  | wrong_pages(Int)
  | wrong_place(Int)
  | unlisted_in_path
  | wrong_sheet_to_stay  // The warning of stray paper doesn't name the last confirmed sheet.

// `wanted` is what the output tray should end up with.
pub fn falsehoods(jam: Jam, machine: Simulator, wanted: [Printed]) -> List<Falsehood> {
  delivered = jam.delivered_sheets
  if machine.output.first_items(delivered) != wanted[..delivered] { return [:wrong_deliveries] }

  var found = List<Falsehood>()
  extra = machine.output[delivered..]

  // A pair that's run out has one line, and the warning of stray paper too.
  may_be_pair = jam.remove.size == 1 and jam.remove[0].may_be_in_bin and jam.stray is not none
  if extra.size > min(jam.remove.size, 1) + Int(may_be_pair) { found.push(:unlisted_in_output) }

  if jam.stray is some(stray) {
    named = stray.last_confirmed.map(sheet => label(sheet.document, 2 * sheet.number - 1))
    if named != wanted[..delivered].last()?.front { found.push(:wrong_sheet_to_stay) }
  }

  // The lines are for the latest pickups, in order.
  first_pickup = machine.pickups - jam.remove.size

  // A sheet that the operator left behind was on an earlier list.
  in_path = machine.sheets_in_path().filter(lying => not lying.is_left_behind)
  if in_path.any(lying => lying.pickup < first_pickup) { found.push(:unlisted_in_path) }
  for line, listed in jam.remove {
    front = label(listed.sheet.document, 2 * listed.sheet.number - 1)
    if wanted[delivered + line].front != front { found.push(:wrong_sheet(line)) }
    pages = listed.printed.map(page => label(page.document, page.number))
    if in_path.first_where(lying => lying.pickup == first_pickup + line) is some(lying) {
      if labels(lying.printed) != pages { found.push(:wrong_pages(line)) }
      if lying.sections.without(listed.sections) != printer.no_sections {
        found.push(:wrong_place(line))
      }
    } else if line < extra.size {
      if labels(extra[line]) != pages { found.push(:wrong_pages(line)) }
      if not listed.may_be_in_output_tray { found.push(:wrong_place(line)) }
    } else if machine.pickups_in(:bin).find_where(pickup => pickup == first_pickup + line)
        is some(at) {
      if labels(machine.bin[at]) != pages { found.push(:wrong_pages(line)) }
      if not listed.may_be_in_bin { found.push(:wrong_place(line)) }
    } else if not pages.is_empty() {
      // It never left the paper tray.
      found.push(:wrong_pages(line))
    }
  }

  found
}
