// A simulated printer. Each call of `drive` runs it for one tick.
//
// It shares only the printer's measurements with the driver. It knows where each sheet really is,
// and notes anything that a driver does to harm one.

pub module

import ./printer { Controls, Gate, Paper, Printer, Section, Sections, Sensor, Sensors }

// An image lands on a sheet whose leading edge is this close to the registration sensor.
const print_reach = 16

// What's on a sheet. The front is the face that was up in the paper tray.
pub data Printed { front: List<u8>? = none, back: List<u8>? = none }

// Harm that a driver has done.
pub type Mistake =
  | collision       // One sheet ran into another, or into the end of the flipper.
  | tear            // Two sections' rollers pulled a sheet different ways.
  | caught_in_gate  // The gate swung with a sheet in it.
  | wasted_image    // There was no blank face to print on.

// No section that a sheet can run through is so short that the sheet could lie in three.
type Sheet {
  length: Int,
  // The leading edge is `nose` mm into `section`. That's negative while a sheet backs out of the
  // flipper and hasn't reached the loop yet.
  section: Section = :feed,
  nose: Int = 0,
  came_from: Section? = none,
  is_flipped: Bool = false,
  is_stuck: Bool = false,
  printed: Printed = Printed {},
}

// The section that has the sheet's trailing part, if that isn't the one with its leading edge.
fn Sheet.behind(self) -> Section? {
  if @nose < @length { @came_from } else { none }
}

fn Sheet.sections(self) -> Sections {
  var sections = printer.no_sections
  if @nose >= 0 { sections.add(@section) }
  if @behind() is some(section) { sections.add(section) }
  sections
}

fn Sheet.covers(self, section: Section, offset: Int) -> Bool {
  if section == @section { return @nose - @length < offset <= @nose }
  if @came_from != section { return false }

  // How far that point is from where the sheet leaves the section.
  distance = if section == :flipper { offset } else { section.length - offset + 1 }
  0 < distance + @nose <= @length
}

fn Sheet.is_in_gate(self) -> Bool { @behind() == :engine }

pub type Simulator {
  paper: Paper,
  pub readonly paper_left: Size,
  // The output tray, from the bottom up.
  pub readonly output: List<Printed> = [],
  pub readonly mistakes: List<Mistake> = [],
  pub readonly controls: Controls = Controls {},
  pub readonly ticks: Size = 0,
  path: List<Sheet> = [],
  swing_left: Size = 0,
  gate: Gate = :to_exit,
}

pub fn Simulator.new(paper: Paper, sheets: Size) -> Simulator {
  Simulator { paper, paper_left: sheets }
}

pub fn Simulator.load_paper(edit self, sheets: Size) { @paper_left += sheets }

pub Simulator is Printer {
  fn covered(self) -> Sensors {
    var covered = printer.no_sensors
    for sheet in @path {
      for sensor in Sensor.all {
        if sheet.covers(sensor.section, sensor.offset) { covered.add(sensor) }
      }
    }

    covered
  }

  fn has_paper(self) -> Bool { @paper_left > 0 }

  fn print(edit self, image: [u8]) {
    for edit sheet in @path {
      distance = (sheet.nose - Sensor.registration.offset).abs()
      if sheet.section != :engine or distance > print_reach { continue }
      edit face = if sheet.is_flipped { sheet.printed.back } else { sheet.printed.front }
      if face is not none { break }
      face = copy image
      return
    }

    @mistakes.push(:wasted_image)
  }

  fn drive(edit self, controls: Controls) {
    @ticks += 1
    @controls = controls
    @swing_gate()
    if controls.pickup { @pick_up() }
    for index in 0..@path.size { @move(index) }
    for index in 0..@path.size { @look_for_harm(index) }
    if @path.find_where(has_left) is some(index) { @output.push(@path.remove(index).printed) }
  }
}

fn has_left(sheet: Sheet) -> Bool {
  sheet.section == :exit and sheet.nose - sheet.length >= Section.exit.length
}

fn Simulator.swing_gate(edit self) {
  if @gate != @controls.gate {
    @gate = @controls.gate
    @swing_left = printer.gate_swing
  } else if @swing_left > 0 {
    @swing_left -= 1
  }
}

fn Simulator.pick_up(edit self) {
  if @paper_left == 0 { return }
  @paper_left -= 1
  @path.push(Sheet { length: @paper.length })
}

fn Simulator.move(edit self, index: Size) {
  edit sheet = @path[index]
  gripped_by = sheet.sections()
  if sheet.is_stuck or not gripped_by.overlaps(@controls.running) { return }

  // A sheet that's wholly in the flipper turns around when the rollers do.
  if sheet.section == :flipper and sheet.behind() is none and @controls.flipper == :outward {
    sheet.section = :loop
    sheet.came_from = :flipper
    sheet.nose = sheet.length - sheet.nose
    sheet.is_flipped = not sheet.is_flipped
  }

  is_against_flipper = match @controls.flipper {
    :inward => sheet.behind() == :flipper
    :outward => sheet.section == :flipper
  }

  if is_against_flipper or gripped_by.without(@controls.running) != printer.no_sections {
    @wreck(index, :tear)
    return
  }

  sheet.nose += 1
  if sheet.nose > sheet.section.length and section_after(sheet.section, @gate) is some(next) {
    sheet.came_from = sheet.section
    sheet.section = next
    sheet.nose = 1
  }
}

table section_after(section: Section, gate: Gate) -> Section? {
  :feed or :loop    | _           => :engine
  :engine           | :to_flipper => :flipper
  :engine           | :to_exit    => :exit
  :flipper or :exit | _           => none
}

fn Simulator.look_for_harm(edit self, index: Size) {
  sheet = @path[index]
  if sheet.is_stuck { return }
  if @swing_left > 0 and sheet.is_in_gate() {
    @wreck(index, :caught_in_gate)
  } else if sheet.section == :flipper and sheet.nose > Section.flipper.length {
    @wreck(index, :collision)
  } else if @obstacle(index) is not none {
    @wreck(index, :collision)
  }
}

// Finds the sheet that this one's leading edge has run into.
fn Simulator.obstacle(self, index: Size) -> Size? {
  sheet = @path[index]
  if sheet.nose <= 0 { return none }
  for other_index, other in @path {
    if other_index == index { continue }
    is_in_the_way = if sheet.section == :flipper {
      other.sections().has(:flipper)
    } else {
      other.covers(sheet.section, sheet.nose)
    }

    if is_in_the_way { return other_index }
  }

  none
}

fn Simulator.wreck(edit self, index: Size, mistake: Mistake) {
  @path[index].is_stuck = true
  @mistakes.push(mistake)
}
