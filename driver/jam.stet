// What the operator is told after a jam.

import ../printer { Section, Sections }
import ./path { PaperPath }
import ./queue { Page, Queue, Sheet, Side }
import ./route { Leg }
import ./run_out { RunOut }
import ./transit { Alarm, Transit }

// A sheet that was picked up and isn't confirmed as delivered. It will be printed again.
pub data Removal {
  sheet: Sheet,
  // The pages that it has on it, which may be none.
  printed: List<Page>,
  // It's somewhere in these sections, unless it never left the paper tray or it's in the output.
  sections: Sections,
  may_be_in_output_tray: Bool,
  // If it's in the reject bin, it can stay there.
  may_be_in_bin: Bool = false,
}

// Whether this line agrees with all that the sensors have shown of a sheet.
spec fn Removal.describes(self, transit: Transit, now: Int, has_binned: Bool) -> Bool {
  opaque

  sides = [Side.front, Side.back].filter(side => transit.has_registered(side))
  @printed == sides.filter_map(side => @sheet.page(side))
    and @may_be_in_output_tray == (transit.mark_at(now) + 12 >= Leg.exit.end(transit.paper))
    and @may_be_in_bin == (@may_be_in_output_tray and has_binned)
    and every section: Section {
      if transit.may_lie_in(now, section) { @sections.has(section) }
    }
}

// The same, for paper that was being run out.
spec fn Removal.describes_run_out(self, paper: RunOut) -> Bool {
  @printed.size == Int(paper.has_front)
    and (every page in @printed { @sheet.page(:front) == page })
    and @may_be_in_output_tray == paper.may_have_left()
    and @may_be_in_bin == paper.may_have_left()
}

// A warning that paper which is on no line of the list may be on top of the output tray. The report
// may be false, so only what lies on top of the last confirmed sheet is to be taken off.
pub data StrayPaper {
  // It has to stay. It's none if this driver hasn't confirmed a sheet.
  last_confirmed: Sheet?,
}

pub data Jam {
  // In the order that they were raised, so the first is nearest to the cause.
  alarms: List<Alarm>,
  remove: List<Removal>,
  // How many sheets are confirmed, since the driver was made. It isn't how many to leave in the
  // output tray, which may hold an earlier job or have been emptied. Go by `remove` for that.
  delivered_sheets: Size,
  // It's some after a landing that no sheet accounts for, or if a run-out may have ended there.
  stray: StrayPaper? = none,
}

// Whether a list has a true line for each sheet that was picked up and isn't confirmed, and no
// other.
pub spec fn lists_sheets(jam: Jam, path: PaperPath, documents: Queue) -> Bool {
  jam.remove.size == path.sheets.size + Int(path.run_out is not none)
    and documents.delivered + jam.remove.size <= documents.submitted
    and every index, listed in jam.remove {
      listed.sheet == documents.sheet(documents.delivered + index)
        and if path.run_out is some(paper) {
          listed.describes_run_out(paper)
        } else {
          listed.describes(path.sheets[index], path.now, path.has_bin_alarm())
        }
    }
}

pub fn describe(path: PaperPath, documents: Queue) -> Jam {
  require documents.delivered + path.sheets.size <= documents.submitted
  require path.run_out is none or documents.delivered < documents.submitted
  claim result.delivered_sheets == documents.delivered and lists_sheets(result, path, documents)
  claim result.alarms == path.alarms
  claim (result.stray is not none)
    == (path.has_stray_alarm() or (path.run_out is some(paper) and paper.may_have_left()))
  claim if result.stray is some(stray) { stray.last_confirmed == documents.last_delivered }

  has_binned = path.alarms.has(Alarm { sensor: :bin, symptom: :unexpected })
  var remove = List<Removal>()
  for index, transit in path.sheets {
    remove.push(
      removal(documents.sheet(documents.delivered + index), transit, path.now, has_binned)
    )
  }

  var has_stray = path.alarms.has(Alarm { sensor: :tray, symptom: :unexpected })
  if path.run_out is some(paper) {
    remove.push(run_out_removal(documents.sheet(documents.delivered), paper))

    // The diverter may have stuck, and the tray sensor may have missed the landing.
    if paper.may_have_left() { has_stray = true }
  }

  stray = if has_stray { StrayPaper { last_confirmed: documents.last_delivered } } else { none }
  Jam { alarms: path.alarms, remove, delivered_sheets: documents.delivered, stray }
}

fn removal(sheet: Sheet, transit: Transit, now: Size, has_binned: Bool) -> Removal {
  claim result.sheet == sheet and result.describes(transit, now, has_binned)

  var printed = List<Page>()
  if transit.has_reached(:front_registration) and sheet.page(:front) is some(page) {
    printed.push(page)
  }

  if transit.has_reached(:back_registration) and sheet.page(:back) is some(page) {
    printed.push(page)
  }

  sections = transit.possible_sections(now)
  may_have_left = transit.may_have_left(now)
  Removal {
    sheet,
    printed,
    sections,
    may_be_in_output_tray: may_have_left,
    may_be_in_bin: may_have_left and has_binned,
  }
}

fn run_out_removal(sheet: Sheet, paper: RunOut) -> Removal {
  Removal {
    sheet,
    printed: if paper.has_front and sheet.page(:front) is some(page) { [page] } else { [] },
    sections: paper.possible_sections(),
    may_be_in_output_tray: paper.may_have_left(),
    may_be_in_bin: paper.may_have_left(),
  }
}

// Where the listed sheets may be, and where any other paper was seen.
pub fn Jam.sections_to_open(self) -> List<Section> {
  claim every listed in @remove {
    every section: Section {
      if listed.sections.has(section) { result.has(section) }
    }
  }

  claim every alarm in @alarms { result.has(alarm.sensor.section) }

  Section.all.filter(section => {
    @remove.any(listed => listed.sections.has(section))
      or @alarms.any(alarm => alarm.sensor.section == section)
  })
}

Jam is Shown {
  fn text(self) -> Text {
    var lines = @alarms.map(headline)
    lines.push("Open and empty: {names(@sections_to_open())}.")
    for listed in @remove { lines.push(instruction(listed)) }
    if @stray is some(stray) { lines.push(warning(stray)) }
    lines.join("\n")
  }
}

fn headline(alarm: Alarm) -> Text {
  trouble = if alarm.symptom == :double_feed { "double feed" } else { "{alarm.symptom} pulse" }
  "Jam: {trouble} at the {alarm.sensor} sensor."
}

fn instruction(listed: Removal) -> Text {
  pages = match listed.printed {
    [front] => "page {front.number}"
    [front, back] => "pages {front.number} and {back.number}"
    else => "blank"
  }

  places = names(listed.sections.list())
  tray = if listed.may_be_in_output_tray { ", or on top of the output tray" } else { "" }
  bin = if listed.may_be_in_bin { " It may be in the bin, where it can stay." } else { "" }
  "Remove {sheet_name(listed.sheet)} ({pages}): {places}{tray}.{bin}"
}

fn warning(stray: StrayPaper) -> Text {
  advice = match stray.last_confirmed {
    some(sheet) => "Take off any that's above {sheet_name(sheet)}, which has to stay."
    none => "Take off any that you find, but leave earlier jobs."
  }

  "Stray paper may be on top of the output tray. {advice}"
}

fn sheet_name(sheet: Sheet) -> Text { "sheet {sheet.number} of document {sheet.document}" }

fn names(sections: [Section]) -> Text { sections.map(section => section.name).join(", ") }
