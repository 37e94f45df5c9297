// The printer that the driver is written for: its paper path, its sensors and its controls.
//
//                            registration      fuser  gate         diverter
//     paper tray ─── feed ──┬──o──── engine ─────o─────┬──── exit ────o output tray
//                     o     │                          │              └ reject bin
//                           └──────── loop ───o────────┤
//                                                      o flipper
//
// Each o is a sensor. A sheet gets its front in the engine, runs into the flipper, backs out into
// the loop, and passes the engine again for its back. It lands face down.
//
// The thickness sensor is at the same spot as the feed's. The tray sensor sees paper drop out of
// the exit, and is independent of the exit's own.
//
// Only an unattended driver needs the reject bin. The diverter is at the exit sensor's spot, and
// sends paper by how it's set when the leading edge gets there. The bin sensor is like the tray's.
//
// Distances are in millimeters. Time is in ticks, and in one tick the rollers move paper 1 mm.

pub module

// The rollers run at 250 mm a second.
pub const tick_time = 4ms

// The gate takes this many ticks to swing, and no sheet may be in it meanwhile.
pub const gate_swing = 10

// The same goes for the diverter.
pub const diverter_swing = 10

pub table Paper | length: Int {
  a4            | 297
  letter        | 279
  legal         | 356
}

// Each section has its own motor. The flipper is a dead end, which holds one sheet.
pub table Section | length: Int {
  feed            | 150
  engine          | 450
  flipper         | 420
  loop            | 938
  exit            | 150
}

// A sensor's offset is from the start of its section. The driver takes in a reading in this order,
// so it knows whose paper is too thick before that paper can get an image.
pub table Sensor | section: Section | offset: Int {
  feed           | :feed            | 60
  thickness      | :feed            | 60
  registration   | :engine          | 40
  fuser          | :engine          | 435
  flipper        | :flipper         | 25
  loop           | :loop            | 480
  exit           | :exit            | 150
  tray           | :exit            | 150
  bin            | :exit            | 150
}

// Whether it reports paper that has left the path, and not paper that's in it.
pub fn Sensor.reports_landings(self) -> Bool { self is :tray | :bin }

// A set of sections, with a bit for each.
pub type Sections { bits: u8 = 0 }

Sections is Equal

pub fn Sections.of(sections: [Section]) -> Sections {
  var set = Sections {}
  for section in sections { set.add(section) }
  set
}

pub const no_sections: Sections = Sections {}
pub const all_sections: Sections = Sections.of(Section.all)

pub fn Sections.has(self, section: Section) -> Bool { (@bits & (1 << Int(section))) != 0 }
pub fn Sections.add(edit self, section: Section) { @bits |= 1 << Int(section) }
pub fn Sections.union(self, other: Sections) -> Sections { Sections { bits: @bits | other.bits } }

pub fn Sections.without(self, other: Sections) -> Sections {
  Sections { bits: @bits & ~other.bits }
}

pub fn Sections.overlaps(self, other: Sections) -> Bool { (@bits & other.bits) != 0 }
pub fn Sections.list(self) -> List<Section> { Section.all.filter(section => @has(section)) }

// A set of sensors, with a bit for each.
pub type Sensors { bits: u16 = 0 } where bits < 1 << Sensor.all.size

Sensors is Equal

pub const no_sensors: Sensors = Sensors {}

pub fn Sensors.has(self, sensor: Sensor) -> Bool { (@bits & (1 << Int(sensor))) != 0 }
pub fn Sensors.add(edit self, sensor: Sensor) { @bits |= 1 << Int(sensor) }
pub fn Sensors.union(self, other: Sensors) -> Sensors { Sensors { bits: @bits | other.bits } }
pub fn Sensors.list(self) -> List<Sensor> { Sensor.all.filter(sensor => @has(sensor)) }

pub type Gate = to_flipper | to_exit
pub type Diverter = to_tray | to_bin
pub type Direction = inward | outward

pub data Controls {
  running: Sections = no_sections,
  // Turns the pickup roller, which hands the paper tray's top sheet to the feed.
  pickup: Bool = false,
  // If it's none, the gate is left as it is.
  gate: Gate? = none,
  flipper: Direction = :outward,
  // If it's none, the diverter is left as it is. A printer with no diverter ignores this.
  diverter: Diverter? = none,
}

pub port Printer {
  // The sensors that have paper over them. The thickness sensor needs more than one sheet. The
  // tray sensor is among them for just one tick each time that paper lands in the output tray, and
  // so is the bin sensor for the bin. The reading has to be of this very tick, since the driver's
  // allowances leave no room for a delay.
  covered() readonly -> Sensors

  // Whether there's any paper in the paper tray.
  has_paper() readonly -> Bool

  // Prints on the upper face of the sheet that has just reached the registration sensor.
  print(image: [u8])

  // Sets the controls for the coming tick.
  drive(controls: Controls)
}
