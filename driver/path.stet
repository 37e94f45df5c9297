// The sheets in the paper path, and the controls that move them. It takes in what the sensors see
// and says what to do, but uses no port.
//
// Each tick is a call of `sense` and then one of `advance`. The parts in path/ have what `sense`
// does with the edges in a reading, how an alarm stops the path, and how paper is run out.

part path/edges, path/stops, path/run_outs, path/vocabulary

import ../printer { Controls, Paper, Section, Sections, Sensor, Sensors }
import ./counts { Counts }
import ./empty_run { EmptyRun, empty_run_ticks }
import ./flickers { Doubts, no_doubts }
import ./queue { Side }
import ./route { Checkpoint }
import ./run_out { RunOut }
import ./steering { Heading, Steering, heading_after }
import ./timetable { ever_clash, is_on_beat }
import ./transit { Alarm, Transit }

// The sheet at this index is ready for this side's image.
pub data Registered { index: Size, side: Side }

pub type PaperPath {
  pub readonly paper: Paper,
  pub readonly is_unattended: Bool,
  // In the order that they were picked up, which is also the order that they leave in.
  pub readonly sheets: List<Transit> = [],
  // Paper that's on its way to the bin. It's no longer one of the sheets.
  pub readonly run_out: RunOut? = none,
  // How many pickups of the first unconfirmed sheet have been run out.
  failed_pickups: Size = 0,
  pub readonly counts: Counts,
  pub readonly alarms: List<Alarm> = [],
  stopped: Sections = printer.no_sections,
  // The ticks since a sheet last entered an empty path, which is when the beat starts.
  pub readonly now: Size = 0,
  covered: Sensors = printer.no_sensors,
  // The changes in that reading that may be flickers. Only an unattended driver has any.
  doubts: Doubts = no_doubts,
  empty_run: EmptyRun = EmptyRun.new(),
  steering: Steering = Steering.new(),
}
  claim every sheet in @sheets {
    sheet.paper == @paper and sheet.picked_at < @now and is_on_beat(@paper, sheet.picked_at)
  }

  claim every i in 0..@sheets.size {
    every j in 0..i { @sheets[j].picked_at < @sheets[i].picked_at }
  }

  // Paper is run out only when no other sheet is in the path.
  claim if @run_out is not none { @is_unattended and @sheets.is_empty() }

  // The diverter is set for any sheet that's leaving, and only an unattended driver uses the bin.
  claim every sheet in @sheets {
    not sheet.has_reached(:back_fuser) or @steering.diverter == :to_tray
  }
  claim @is_unattended or @steering.diverter != :to_bin

  // So one landing is never put down to two sheets.
  claim every i in 1..@sheets.size { not @sheets[i].has_landed }

  claim every sheet in @sheets { sheet.has_fresh_deadline() }
  claim every alarm in @alarms { @stopped.has(alarm.sensor.section) }

  // Wherever a held sheet may be is stopped.
  claim every sheet in @sheets {
    every section: Section {
      if sheet.is_held() and sheet.may_lie_in(@now, section) { @stopped.has(section) }
    }
  }

  // Nothing stops without an alarm, and only a run-out starts it again. Resuming makes a new path.
  claim if @alarms.is_empty() {
    @stopped == printer.no_sections and every sheet in @sheets { not sheet.is_held() }
  }

  claim every method except [begin_run_out] { @keeps_stops_of(old self) }
  claim every method except [begin_run_out, sense, watch_run_out] {
    (@run_out is none) == (old @run_out is none)
  }

// Two sheets are never scheduled into the same stretch of path.
pub proof fn sheets_never_clash(path: PaperPath, first: Size, second: Size) {
  require first < second < path.sheets.size
  claim not ever_clash(path.paper, path.sheets[first].picked_at, path.sheets[second].picked_at)

  // The path's own claims say that the two were picked up on different beats.
  timetable.beats_never_clash(
    path.paper,
    path.sheets[first].picked_at,
    path.sheets[second].picked_at,
  )
}

// Nor are two moving sheets ever reckoned to be in the same stretch, or within 20 mm of it.
pub proof fn sheets_keep_apart(
  path: PaperPath,
  first: Size,
  second: Size,
  section: Section,
  offset: Int,
) {
  require first < second < path.sheets.size
  require not path.sheets[first].is_held(), not path.sheets[second].is_held()
  require path.sheets[first].takes_up(path.now, section, offset)
  claim not path.sheets[second].takes_up(path.now, section, offset)

  // Each is inside its own booking, and those don't overlap.
  sheets_never_clash(path, first, second)
  transit.stays_in_booking(path.sheets[first], path.now, section, offset)
  if path.sheets[second].takes_up(path.now, section, offset) {
    transit.stays_in_booking(path.sheets[second], path.now, section, offset)
  }
}

pub fn PaperPath.new(paper: Paper, is_unattended: Bool, counts: Counts) -> PaperPath {
  claim result.sheets.is_empty() and result.alarms.is_empty() and result.run_out is none

  PaperPath { paper, is_unattended, counts }
}

// Whether everything has stopped, and is waiting for the operator.
pub fn PaperPath.is_jammed(self) -> Bool { @stopped == printer.all_sections }

pub fn PaperPath.is_running_empty(self) -> Bool { not @empty_run.is_over() }

// Takes in this tick's reading of the sensors.
pub fn PaperPath.sense(edit self, covered: Sensors) -> Registered? {
  claim @sheets.size == old @sheets.size
  claim if result is some(registered) { registered.index < @sheets.size }

  // It records only what the sensors show, and reports each face that reaches the engine.
  claim @follows(old self, covered) and @covered == covered
  claim @has_registered_only(old self, result)

  // No sheet goes on past its deadline, and none goes on into a stopped section.
  claim every sheet in @sheets { sheet.overdue(@now) is none }
  claim every sheet in @sheets { sheet.is_held() or sheet.is_on_time(@now) }
  claim @is_settled()
  claim every alarm in @alarms { alarm.symptom != :unexpected or @is_jammed() }

  // A late or overlong pulse raises its alarm, unless that sheet has just raised another.
  claim every i, sheet in @sheets {
    old @sheets[i].is_held() or sheet.is_on_time(@now) or @has_alarm_for(sheet)
  }

  // A sheet that's held stays just as it is, so it gets no more images and is never delivered.
  claim every i, sheet in old @sheets { not sheet.is_held() or @sheets[i] == sheet }

  // Paper that's reported as too thick is held at once, and misses even this tick's image.
  claim if (old self).is_new_thickness_report(covered) and old @run_out is none {
    @keeps_feed_from_engine(result)
  }

  // A landing is the oldest sheet's first, or else an alarm.
  claim if covered.has(:tray) { @has_taken_landing_since(old self) }

  // The same goes for the bin and a run-out, in which any alarm stops everything.
  claim @has_watched_bin_since(old self, covered)
  claim @run_out is none or @alarms.is_empty() or @is_jammed()

  // Each tick of this sensor's report is a landing, so one that's stuck on can't pass for a sheet.
  if covered.has(:tray) { @take_landing() }
  if covered.has(:bin) and @is_unattended { @take_bin_landing() }
  is_quiet = covered == @covered and @doubts.is_empty()
  registered = if is_quiet { none } else { @take_edges(covered) }
  @hold_overdue_sheets()
  if @alarms.is_empty() { @watch_run_out() }
  if not @alarms.is_empty() {
    @spread_stop()
    if @is_jammed() { @raise_doubted_pulses() }
  }

  // This comes last, so that the gate doesn't swing for a sheet that has just been held.
  if @heading_of_unseen_paper() is some(heading) { @steering.swing_gate(heading) }
  registered
}

// Forgets the oldest sheet if it's now in the output tray, and says whether it was.
pub fn PaperPath.take_delivered(edit self) -> Bool {
  claim result == (old @sheets.size > 0 and old @sheets[0].is_delivered(@now))
  claim @sheets.size == old @sheets.size - Int(result)
  claim @sheets == (old @sheets)[Int(result)..] and @now == old @now
  claim if (old self).is_settled() { @is_settled() and not (result and @is_jammed()) }
  claim if result {
    old @sheets[0].has_cleared(:exit)
      and old @sheets[0].has_landed
      and not old @sheets[0].is_held()
      and old @sheets[0].mark_at(@now) >= Checkpoint.exit.departure(@paper) + 20
  }

  oldest = @sheets.first() else return false
  if not oldest.is_delivered(@now) { return false }
  @sheets.remove(0)
  @failed_pickups = 0
  true
}

pub fn PaperPath.can_pick_up(self) -> Bool {
  if not @alarms.is_empty() or @is_running_empty() or @run_out is not none { return false }
  newest = @sheets.last() else return true
  newest.picked_at < @now and is_on_beat(@paper, @now)
}

// Ends the tick, and returns the controls for the next millimeter.
pub fn PaperPath.advance(edit self, pickup: Bool) -> Controls {
  require not pickup or @can_pick_up()
  claim result.pickup == pickup and @sheets.size == old @sheets.size + Int(pickup)

  // Each sheet gets one tick older, and a new one starts from the paper tray.
  claim @sheets == old @sheets + if pickup { [Transit.new(@paper, @now - 1)] } else { [] }
  claim (old @sheets).is_empty() or @now == old @now + 1

  claim every alarm in @alarms { not result.running.has(alarm.sensor.section) }
  claim if (old self).is_settled() { @is_safe_under(result) }
  claim @is_diverted_by(result)

  if @sheets.is_empty() { @now = 0 }
  if pickup { @sheets.push(Transit.new(@paper, @now)) }
  @now += 1
  if @alarms.is_empty() and edit @run_out is some(paper) { paper.advance() }

  var is_needed = not @sheets.is_empty() or @run_out is not none, is_unsure = false
  if @is_running_empty() {
    // A new driver can't tell which way the gate and the flipper are set, and may have found a
    // sheet in them. So it starts nothing until it knows whether its first reading was a flicker.
    is_unsure = @empty_run.is_starting() and @doubts.may_raise_alarm()
    if not is_unsure { is_needed = true }
    @empty_run.advance()
  }

  wanted = if is_needed { printer.all_sections } else { printer.no_sections }

  // Nor does it move the gate once it has jammed.
  gate = if @is_jammed() or is_unsure { none } else { @steering.gate }
  diverter = if @is_jammed() { none } else { @steering.diverter }
  Controls { running: wanted.without(@stopped), pickup, gate, flipper: @steering.flipper, diverter }
}
