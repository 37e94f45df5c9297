// When harm isn't the driver's mistake, because a fault has misled it. Every excuse is in this
// file.

part of simulator

// A driver has to keep a sheet from harm until it's this far from where the sensors last put it.
// That's the 8 mm that raise no alarm, and 2 mm that an uneven cut can hide.
const unseen_slip = 10

// Harm to a sheet is excused if that sheet is astray, or if it ran into one that's astray or stuck.
fn Simulator.excuses_harm(self, index: Size, ran_into: Size?) -> Bool {
  @path[index].is_astray
    or (ran_into is some(other) and (@path[other].is_astray or @path[other].is_stuck))
}

// Call this in each tick, once the sheet has had its turn to move.
fn Simulator.note_if_astray(edit self, index: Size, has_moved: Bool) {
  sheet = @path[index]
  if sheet.is_far_behind() or (has_moved and @has_misled_driver(sheet)) {
    @path[index].is_astray = true
  }
}

// Whether it has slipped, or sticks out, by more than a driver has to allow for.
fn Sheet.is_far_behind(self) -> Bool { @lag + (@overhang else 0) > unseen_slip }

// Whether the sheet's latest move is one that a driver couldn't know of.
fn Simulator.has_misled_driver(self, sheet: Sheet) -> Bool {
  @has_gone_wrong_way(sheet) or @has_escaped_empty_run(sheet) or @has_entered_unseen(sheet)
}

// It has just passed a gate that isn't set as the driver asked.
fn Simulator.has_gone_wrong_way(self, sheet: Sheet) -> Bool {
  sheet.nose == 1
    and sheet.came_from == :engine
    and @controls.gate is some(wanted)
    and @gate != wanted
}

// It was left in the path after a jam, and is over a sensor that doesn't show it.
fn Simulator.has_escaped_empty_run(self, sheet: Sheet) -> Bool {
  sheet.is_left_behind and sheet.sensors.list().any(sensor => @is_blind(sensor))
}

// It has just come into the engine with no sensor showing it. To an unattended driver, that's a
// misfeed with no paper.
fn Simulator.has_entered_unseen(self, sheet: Sheet) -> Bool {
  sheet.nose == Sensor.registration.offset
    and sheet.came_from == :feed
    and @is_blind(:feed)
    and @is_blind(:registration)
}

// An image that lands on no sheet is excused if the registration sensor made one up.
fn Simulator.excuses_wasted_image(self) -> Bool {
  @faults.any(fault => fault is :blocked_sensor(:registration) | :flicker(:registration))
}
