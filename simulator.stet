// A simulated printer. Each call of `drive` runs it for one tick.
//
// It shares only the printer's measurements with the driver. It knows where each sheet really is,
// and notes anything that a driver does to harm one.

pub module

part simulator/excuses

import random
import ./paperpath { Jam }
import ./printer {
  Controls, Direction, Diverter, Gate, Paper, Printer, Section, Sections, Sensor, Sensors,
}

// An image lands on a sheet whose leading edge is this close to the registration sensor.
const print_reach = 16

// What's on a sheet. The front is the face that was up in the paper tray.
pub data Printed { front: List<u8>? = none, back: List<u8>? = none }

// Where paper can land, and the sensor that reports it there.
pub table Pile | sensor: Sensor {
  output       | :tray
  bin          | :bin
}

const pile_count = Pile.all.size

// How far the second sheet of a double feed sticks out behind the first.
pub type Overhang = Int where 0 <= it <= 90

// Something that goes wrong with the printer. The first four happen to one sheet, which is the next
// that's picked up, or the next that moves with its leading edge in that section.
pub type Fault =
  | misfeed
  | double_feed(Overhang)
  | stall(Section)
  | slip(Section, Size)  // The sheet loses this many millimeters.
  | stuck_gate
  | stuck_diverter
  | blind_sensor(Sensor)
  | blocked_sensor(Sensor)
  | flicker(Sensor)  // The sensor reads wrong for one tick.

// A sheet in the path, which pickup brought it in (from 0), and the sections that it lies in.
pub data Lying { pickup: Size, printed: Printed, sections: Sections, is_left_behind: Bool }

// Harm that a driver has done. It isn't counted if the sheet, or the one that it ran into, had
// stalled, gone the wrong way, or slipped or stuck out by more than 10 mm between two sensors. Nor
// is it if that sheet was left in the path after a jam, and has since reached a blind sensor, or if
// it came into the engine with the feed and registration sensors both blind.
pub type Mistake =
  | collision           // One sheet ran into another, or into the end of the flipper.
  | tear                // Two sections' rollers pulled a sheet different ways.
  | caught_in_gate      // The gate swung with a sheet in it.
  | caught_in_diverter  // So did the diverter.
  | wasted_image        // There was no blank face to print on.

// No section that a sheet can run through is so short that the sheet could lie in three.
type Sheet {
  pickup: Size,
  length: Int,
  // The leading edge is `nose` mm into `section`. That's negative while a sheet backs out of the
  // flipper and hasn't reached the loop yet.
  section: Section = :feed,
  nose: Int = 0,
  came_from: Section? = none,
  is_flipped: Bool = false,
  // How the diverter was set when the leading edge got there.
  sent: Diverter? = none,
  printed: Printed = Printed {},
  // It's some for two sheets that were fed as one.
  overhang: Overhang? = none,
  // It has stalled or been wrecked, and never moves again.
  is_stuck: Bool = false,
  // It was still in the path after a jam was cleared.
  is_left_behind: Bool = false,
  // A fault has put it somewhere other than where a driver could expect it.
  is_astray: Bool = false,
  // The sensors that time it and that it's over, and the millimeters that it has lost since they
  // last changed.
  sensors: Sensors = printer.no_sensors,
  lag: Size = 0,
  // The millimeters that it's about to lose, and how often worn rollers add one.
  slip_left: Size = 0,
  slip_interval: Size? = none,
}

// The section that has the sheet's trailing part, if that isn't the one with its leading edge.
fn Sheet.behind(self) -> Section? {
  if @nose < @length { @came_from } else { none }
}

fn Sheet.sections(self) -> Sections {
  var sections = printer.no_sections
  if @nose >= 0 { sections.add(@section) }
  if @behind() is some(section) { sections.add(section) }
  sections
}

fn Sheet.covers(self, section: Section, offset: Int) -> Bool {
  if section == @section { return @nose - @length < offset <= @nose }
  if @came_from != section { return false }

  // How far that point is from where the sheet leaves the section.
  distance = if section == :flipper { offset } else { section.length - offset + 1 }
  0 < distance + @nose <= @length
}

fn Sheet.is_in_gate(self) -> Bool { @behind() == :engine }
fn Sheet.is_in_diverter(self) -> Bool { @covers(:exit, Sensor.exit.offset) }

// What it leaves where it lands, which is two sheets if it's a double feed.
fn Sheet.landed(self) -> List<Printed> {
  if @overhang is none { return [@printed] }
  [Printed { front: @printed.front }, Printed { back: @printed.back }]
}

// Whether both sheets of a double feed lie over the thickness sensor.
fn Sheet.is_seen_double(self) -> Bool {
  overhang = @overhang else return false
  spot = Sensor.thickness.offset
  @covers(:feed, spot + overhang) and @covers(:feed, spot - overhang)
}

fn Sheet.note_sensors(edit self) {
  var sensors = printer.no_sensors
  for sensor in Sensor.all {
    if sensor is :thickness | :tray | :bin { continue }
    if @covers(sensor.section, sensor.offset) { sensors.add(sensor) }
  }

  if sensors != @sensors { (@sensors, @lag) = (sensors, 0) }
}

pub type Simulator {
  paper: Paper,
  pub readonly paper_left: Size,
  // What's in each pile, from the bottom up. Neither ever fills. Callers read these two by name,
  // and the code here goes through `sheets_in`.
  pub readonly output: List<Printed> = [],
  pub readonly bin: List<Printed> = [],
  pub readonly mistakes: List<Mistake> = [],
  pub readonly controls: Controls = Controls {},
  pub readonly ticks: Size = 0,
  // How often the pickup roller has turned, whether or not it took a sheet.
  pub readonly pickups: Size = 0,
  // Which pickup brought in each sheet of each pile, in the order of `Pile.all`.
  pile_pickups: [List<Size>; pile_count] = [[], []],
  // The pile that paper landed on in the last tick.
  landing: Pile? = none,
  // The pickup of the latest paper that the driver met with a jam as it landed, or meant for the
  // bin. It can't have been confirmed, so this is how the operator, who can't read the images,
  // knows stray paper.
  stray_pickup: Size? = none,
  path: List<Sheet> = [],
  swing_left: Size = 0,
  gate: Gate = :to_exit,
  diverter_swing_left: Size = 0,
  diverter: Diverter = :to_tray,
  faults: List<Fault> = [],
  wear: random.Rng? = none,
}

pub fn Simulator.new(paper: Paper, sheets: Size) -> Simulator {
  Simulator { paper, paper_left: sheets }
}

pub fn Simulator.load_paper(edit self, sheets: Size) { @paper_left += sheets }

// From now on, each sheet is up to 2 mm long or short, and slips by up to 1 mm in 150. That's
// ordinary wear, which a driver should print through.
pub fn Simulator.wear_out(edit self, seed: Int) { @wear = random.new(seed) }

pub fn Simulator.inject(edit self, fault: Fault) { @faults.push(fault) }

// Mends the gate, the diverter and the sensors, and cancels the faults that haven't struck yet.
pub fn Simulator.repair(edit self) { @faults.clear() }

pub fn Simulator.sheets_in_path(self) -> List<Lying> {
  @path.map(sheet => Lying {
    pickup: sheet.pickup,
    printed: sheet.printed,
    sections: sheet.sections(),
    is_left_behind: sheet.is_left_behind,
  })
}

// Which pickup brought in each of a pile's sheets, from the bottom up.
pub fn Simulator.pickups_in(self, pile: Pile) -> [Size] { @pile_pickups[Int(pile)] }

fn Simulator.sheets_in(self, pile: Pile) -> edit List<Printed> {
  match pile {
    :output => @output
    :bin => @bin
  }
}

// Takes out every sheet that's even partly in this section.
pub fn Simulator.empty_section(edit self, section: Section) {
  @path.retain(sheet => not sheet.sections().has(section))
}

// Takes off whatever lies on top of this many sheets in the output tray.
pub fn Simulator.trim_output(edit self, sheets: Size) {
  @output.truncate(sheets)
  @pile_pickups[Int(Pile.output)].truncate(sheets)
}

// Does what the driver's list asks of an operator, and no more, and repairs the faults.
pub fn Simulator.clear_jam(edit self, jam: Jam) {
  for section in jam.sections_to_open() { @empty_section(section) }
  if jam.stray is not none and @stray_pickup is some(pickup) { @take_off_top(pickup) }
  for line, listed in jam.remove {
    // The lines are for the latest pickups, in order.
    if listed.may_be_in_output_tray { @take_off_top(@pickups - jam.remove.size + line) }
  }

  for edit sheet in @path { sheet.is_left_behind = true }
  @repair()
}

// Takes this pickup's paper out of the output tray, if it's on top.
fn Simulator.take_off_top(edit self, pickup: Int) {
  while @pickups_in(:output).last() == pickup { @trim_output(@output.size - 1) }
}

pub Simulator is Printer {
  fn covered(self) -> Sensors {
    var covered = printer.no_sensors
    for sheet in @path {
      covered = covered.union(sheet.sensors)
      if sheet.is_seen_double() { covered.add(:thickness) }
    }

    if @landing is some(pile) { covered.add(pile.sensor) }
    if @faults.is_empty() { covered } else { @misread(covered) }
  }

  fn has_paper(self) -> Bool { @paper_left > 0 }

  fn print(edit self, image: [u8]) {
    for edit sheet in @path {
      distance = (sheet.nose - Sensor.registration.offset).abs()
      if sheet.section != :engine or distance > print_reach { continue }
      edit face = if sheet.is_flipped { sheet.printed.back } else { sheet.printed.front }
      if face is not none { break }
      face = copy image
      return
    }

    if not @excuses_wasted_image() { @mistakes.push(:wasted_image) }
  }

  fn drive(edit self, controls: Controls) {
    @ticks += 1
    @controls = controls

    // A driver that has only run out of work stops the rollers too, but still sets the gate.
    is_jammed = controls.running == printer.no_sections and controls.gate is none
    if @landing == :output and is_jammed { @stray_pickup = @pickups_in(:output).last() }
    @landing = none

    @faults.retain(fault => fault is not :flicker(_))
    @swing_gate()
    @swing_diverter()
    if controls.pickup { @pick_up() }
    for index in 0..@path.size {
      has_moved = @move(index)
      @note_if_astray(index, has_moved)
    }

    for index in 0..@path.size { @look_for_harm(index) }
    if @path.find_where(has_left) is some(index) { @stack(@path.remove(index)) }
  }
}

fn Simulator.is_blind(self, sensor: Sensor) -> Bool { @faults.has(:blind_sensor(sensor)) }

fn Simulator.misread(self, covered: Sensors) -> Sensors {
  var read = printer.no_sensors
  for sensor in Sensor.all {
    if @is_blind(sensor) { continue }
    is_flickering = @faults.has(:flicker(sensor))
    if @faults.has(:blocked_sensor(sensor)) or covered.has(sensor) != is_flickering {
      read.add(sensor)
    }
  }

  read
}

fn Simulator.stack(edit self, take sheet: Sheet) {
  pile: Pile = if sheet.sent == :to_bin { :bin } else { :output }
  @sheets_in(pile).append(sheet.landed())
  @pile_pickups[Int(pile)].grow_to(@sheets_in(pile).size, sheet.pickup)
  @landing = pile
  if pile == :output and @controls.diverter == :to_bin { @stray_pickup = sheet.pickup }
}

// Uses up the first waiting fault of this kind.
fn Simulator.strike(edit self, is_due: fn(Fault) -> Bool) -> Fault? {
  @faults.remove(try @faults.find_where(is_due))
}

fn has_left(sheet: Sheet) -> Bool {
  sheet.section == :exit and sheet.nose - sheet.length >= Section.exit.length
}

fn Simulator.swing_gate(edit self) {
  if @controls.gate is some(wanted) and @gate != wanted and not @faults.has(:stuck_gate) {
    @gate = wanted
    @swing_left = printer.gate_swing
  } else if @swing_left > 0 {
    @swing_left -= 1
  }
}

fn Simulator.swing_diverter(edit self) {
  if @controls.diverter is some(wanted)
      and @diverter != wanted
      and not @faults.has(:stuck_diverter) {
    @diverter = wanted
    @diverter_swing_left = printer.diverter_swing
  } else if @diverter_swing_left > 0 {
    @diverter_swing_left -= 1
  }
}

fn Simulator.pick_up(edit self) {
  fault = @strike(fault => fault is :misfeed | :double_feed(_))
  @pickups += 1
  if @paper_left == 0 or fault == :misfeed { return }
  @paper_left -= 1
  var sheet = Sheet { pickup: @pickups - 1, length: @paper.length }
  if edit @wear is some(rng) {
    sheet.length += rng.between(-2, 2)
    sheet.slip_interval = rng.between(150, 1000)
  }

  if fault is some(:double_feed(overhang)) and @paper_left > 0 {
    @paper_left -= 1
    sheet.length += overhang
    sheet.overhang = overhang
  }

  @path.push(sheet)
}

// Whether the sheet goes along with its rollers in this tick.
fn Simulator.keeps_grip(edit self, index: Size) -> Bool {
  section = @path[index].section
  fault = @strike(fault => fault is :stall(place) | :slip(place, _) and place == section)
  edit sheet = @path[index]
  if fault is some(:stall(_)) { sheet.is_stuck = true }
  if fault is some(:slip(_, distance)) { sheet.slip_left += distance }
  if sheet.slip_interval is some(interval) and @ticks % interval == 0 { sheet.slip_left += 1 }
  if sheet.slip_left == 0 { return not sheet.is_stuck }
  sheet.slip_left -= 1
  sheet.lag += 1
  false
}

// Moves the sheet 1 mm if its rollers can, and says whether they did.
fn Simulator.move(edit self, index: Size) -> Bool {
  gripped_by = @path[index].sections()
  if @path[index].is_stuck or not gripped_by.overlaps(@controls.running) { return false }
  if not @keeps_grip(index) { return false }

  if @controls.flipper == :outward { @path[index].turn_if_in_flipper() }
  is_held_back = gripped_by.without(@controls.running) != printer.no_sections
  if is_held_back or @path[index].is_against_flipper(@controls.flipper) {
    @wreck(index, :tear)
    return false
  }

  @path[index].advance(@gate, @diverter)
  true
}

// A sheet that's wholly in the flipper turns around when the rollers do.
fn Sheet.turn_if_in_flipper(edit self) {
  if @section != :flipper or @behind() is not none { return }
  (@section, @came_from) = (:loop, :flipper)
  @nose = @length - @nose
  @is_flipped = not @is_flipped
}

fn Sheet.is_against_flipper(self, direction: Direction) -> Bool {
  match direction {
    :inward => @behind() == :flipper
    :outward => @section == :flipper
  }
}

// Moves it 1 mm, and the way that the gate or the diverter is set if it has come to one.
fn Sheet.advance(edit self, gate: Gate, diverter: Diverter) {
  @nose += 1
  if @nose > @section.length and section_after(@section, gate) is some(next) {
    @came_from = @section
    (@section, @nose) = (next, 1)
  }

  if @sent is none and @is_in_diverter() { @sent = diverter }
  @note_sensors()
}

table section_after(section: Section, gate: Gate) -> Section? {
  :feed or :loop    | _           => :engine
  :engine           | :to_flipper => :flipper
  :engine           | :to_exit    => :exit
  :flipper or :exit | _           => none
}

fn Simulator.look_for_harm(edit self, index: Size) {
  sheet = @path[index]
  if sheet.is_stuck { return }
  if @swing_left > 0 and sheet.is_in_gate() {
    @wreck(index, :caught_in_gate)
  } else if @diverter_swing_left > 0 and sheet.is_in_diverter() {
    @wreck(index, :caught_in_diverter)
  } else if sheet.section == :flipper and sheet.nose > Section.flipper.length {
    @wreck(index, :collision)
  } else if @obstacle(index) is some(other) {
    @wreck(index, :collision, ran_into: other)
  }
}

// Finds the sheet that this one's leading edge has run into.
fn Simulator.obstacle(self, index: Size) -> Size? {
  sheet = @path[index]
  if sheet.nose <= 0 { return none }
  for other_index, other in @path {
    if other_index == index { continue }
    is_in_the_way = if sheet.section == :flipper {
      other.sections().has(:flipper)
    } else {
      other.covers(sheet.section, sheet.nose)
    }

    if is_in_the_way { return other_index }
  }

  none
}

fn Simulator.wreck(edit self, index: Size, mistake: Mistake, ran_into: Size? = none) {
  if not @excuses_harm(index, ran_into) { @mistakes.push(mistake) }
  @path[index].is_stuck = true
}
