// Tells a flicker from a change that lasts.
//
// When a timing sensor changes with no edge due, an unattended driver *doubts* that change until
// the next reading. If the sensor has changed back by then, it was a flicker, and is only counted.
// If it hasn't, the change raises the alarm that any other driver would have raised a tick sooner.
// Some changes raise none, such as one in a section that has stopped already, but they're doubted
// all the same, so that every flicker is counted.

import ../printer { Sensor, Sensors }

// What a doubted change turns out to be.
pub type Verdict =
  | flicker
  | unexpected_pulse  // The sensor has stayed covered.
  | short_pulse       // It has stayed uncovered.
  | harmless          // The change has lasted, but raises no alarm.

// The changes of one reading that are in doubt.
pub type Doubts {
  sensors: Sensors = printer.no_sensors,
  // Those of them that raise an alarm if they last.
  alarming: Sensors = printer.no_sensors,
}

pub const no_doubts: Doubts = Doubts {}

pub fn Doubts.add(edit self, sensor: Sensor, is_alarm_if_it_lasts: Bool) {
  @sensors.add(sensor)
  if is_alarm_if_it_lasts { @alarming.add(sensor) }
}

pub fn Doubts.is_empty(self) -> Bool { @sensors == printer.no_sensors }
pub fn Doubts.may_raise_alarm(self) -> Bool { @alarming != printer.no_sensors }

// Judges a sensor by the doubted reading and the next. It's none if that sensor wasn't in doubt.
pub fn Doubts.verdict(self, sensor: Sensor, doubted: Sensors, next: Sensors) -> Verdict? {
  if not @sensors.has(sensor) { return none }
  if next.has(sensor) != doubted.has(sensor) { return :flicker }
  if not @alarming.has(sensor) { return :harmless }
  if next.has(sensor) { :unexpected_pulse } else { :short_pulse }
}

// Whether a sensor is taken to be covered in the doubted reading. Its change doesn't count yet.
pub fn Doubts.shows_paper(self, sensor: Sensor, doubted: Sensors) -> Bool {
  doubted.has(sensor) != @sensors.has(sensor)
}

// Whether a sensor has an unexpected pulse in the doubted reading, unless that's a flicker.
pub fn Doubts.may_be_unexpected(self, sensor: Sensor, doubted: Sensors) -> Bool {
  @alarming.has(sensor) and doubted.has(sensor)
}
