// The sheets in the paper path, and the controls that move them. It takes in what the sensors see
// and says what to do, but uses no port.
//
// An alarm holds its sheet, and stops the sections that the sheet may be in. The other sheets go on
// until they'd meet a stopped section, and are then held in turn. Once the oldest sheet is held,
// nothing more can be delivered in order, so everything stops. But if that's just a misfeed or a
// double feed, an unattended driver runs the paper out to the bin, and picks the sheet up again.

part path/vocabulary

import ../printer { Controls, Paper, Section, Sections, Sensor, Sensors }
import ./counts { Counts }
import ./empty_run { EmptyRun, empty_run_ticks }
import ./flickers { Doubts, no_doubts }
import ./queue { Side }
import ./route { Checkpoint }
import ./run_out { RunOut }
import ./steering { Heading, Steering, heading_after }
import ./timetable { ever_clash, is_on_beat }
import ./transit { Alarm, Transit }

// How many pickups an unattended driver gives a sheet.
const max_pickups = 3

const misfeed = Alarm { sensor: :feed, symptom: :late }
const double_feed = Alarm { sensor: :thickness, symptom: :double_feed }

fn unexpected(sensor: Sensor) -> Alarm { Alarm { sensor, symptom: :unexpected } }

// The sheet at this index is ready for this side's image.
pub data Registered { index: Size, side: Side }

pub type PaperPath {
  pub readonly paper: Paper,
  pub readonly is_unattended: Bool,
  // In the order that they were picked up, which is also the order that they leave in.
  pub readonly sheets: List<Transit> = [],
  // Paper that's on its way to the bin. It's no longer one of the sheets.
  pub readonly run_out: RunOut? = none,
  // How many pickups of the first unconfirmed sheet have been run out.
  failed_pickups: Size = 0,
  pub readonly counts: Counts,
  pub readonly alarms: List<Alarm> = [],
  stopped: Sections = printer.no_sections,
  // The ticks since a sheet last entered an empty path, which is when the beat starts.
  pub readonly now: Size = 0,
  covered: Sensors = printer.no_sensors,
  // The changes in that reading that may be flickers. Only an unattended driver has any.
  doubts: Doubts = no_doubts,
  empty_run: EmptyRun = EmptyRun.new(),
  steering: Steering = Steering.new(),
}
  claim every sheet in @sheets {
    sheet.paper == @paper and sheet.picked_at < @now and is_on_beat(@paper, sheet.picked_at)
  }

  claim every i in 0..@sheets.size {
    every j in 0..i { @sheets[j].picked_at < @sheets[i].picked_at }
  }

  // Paper is run out only when no other sheet is in the path.
  claim if @run_out is not none { @is_unattended and @sheets.is_empty() }

  // The diverter is set for any sheet that's leaving, and only an unattended driver uses the bin.
  claim every sheet in @sheets {
    not sheet.has_reached(:back_fuser) or @steering.diverter == :to_tray
  }
  claim @is_unattended or @steering.diverter != :to_bin

  // So one landing is never put down to two sheets.
  claim every i in 1..@sheets.size { not @sheets[i].has_landed }

  claim every sheet in @sheets { sheet.has_fresh_deadline() }
  claim every alarm in @alarms { @stopped.has(alarm.sensor.section) }

  // Wherever a held sheet may be is stopped.
  claim every sheet in @sheets {
    every section: Section {
      if sheet.is_held() and sheet.may_lie_in(@now, section) { @stopped.has(section) }
    }
  }

  // Nothing stops without an alarm, and only a run-out starts it again. Resuming makes a new path.
  claim if @alarms.is_empty() {
    @stopped == printer.no_sections and every sheet in @sheets { not sheet.is_held() }
  }

  claim every method except [begin_run_out] { @keeps_stops_of(old self) }
  claim every method except [begin_run_out, sense, watch_run_out] {
    (@run_out is none) == (old @run_out is none)
  }

// Two sheets are never scheduled into the same stretch of path.
pub proof fn sheets_never_clash(path: PaperPath, first: Size, second: Size) {
  require first < second < path.sheets.size
  claim not ever_clash(path.paper, path.sheets[first].picked_at, path.sheets[second].picked_at)

  // The path's own claims say that the two were picked up on different beats.
  timetable.beats_never_clash(
    path.paper,
    path.sheets[first].picked_at,
    path.sheets[second].picked_at,
  )
}

// Nor are two moving sheets ever reckoned to be in the same stretch, or within 20 mm of it.
pub proof fn sheets_keep_apart(
  path: PaperPath,
  first: Size,
  second: Size,
  section: Section,
  offset: Int,
) {
  require first < second < path.sheets.size
  require not path.sheets[first].is_held(), not path.sheets[second].is_held()
  require path.sheets[first].takes_up(path.now, section, offset)
  claim not path.sheets[second].takes_up(path.now, section, offset)

  // Each is inside its own booking, and those don't overlap.
  sheets_never_clash(path, first, second)
  transit.stays_in_booking(path.sheets[first], path.now, section, offset)
  if path.sheets[second].takes_up(path.now, section, offset) {
    transit.stays_in_booking(path.sheets[second], path.now, section, offset)
  }
}

pub fn PaperPath.new(paper: Paper, is_unattended: Bool, counts: Counts) -> PaperPath {
  claim result.sheets.is_empty() and result.alarms.is_empty() and result.run_out is none

  PaperPath { paper, is_unattended, counts }
}

// Whether everything has stopped, and is waiting for the operator.
pub fn PaperPath.is_jammed(self) -> Bool { @stopped == printer.all_sections }

pub fn PaperPath.is_running_empty(self) -> Bool { not @empty_run.is_over() }

// Takes in this tick's reading of the sensors.
pub fn PaperPath.sense(edit self, covered: Sensors) -> Registered? {
  claim @sheets.size == old @sheets.size
  claim if result is some(registered) { registered.index < @sheets.size }

  // It records only what the sensors show, and reports each face that reaches the engine.
  claim @follows(old self, covered) and @covered == covered
  claim @has_registered_only(old self, result)

  // No sheet goes on past its deadline, and none goes on into a stopped section.
  claim every sheet in @sheets { sheet.overdue(@now) is none }
  claim every sheet in @sheets { sheet.is_held() or sheet.is_on_time(@now) }
  claim @is_settled()
  claim every alarm in @alarms { alarm.symptom != :unexpected or @is_jammed() }

  // A late or overlong pulse raises its alarm, unless that sheet has just raised another.
  claim every i, sheet in @sheets {
    old @sheets[i].is_held() or sheet.is_on_time(@now) or @has_alarm_for(sheet)
  }

  // A sheet that's held stays just as it is, so it gets no more images and is never delivered.
  claim every i, sheet in old @sheets { not sheet.is_held() or @sheets[i] == sheet }

  // Paper that's reported as too thick is held at once, and misses even this tick's image.
  claim if (old self).is_new_thickness_report(covered) and old @run_out is none {
    @keeps_feed_from_engine(result)
  }

  // A landing is the oldest sheet's first, or else an alarm.
  claim if covered.has(:tray) { @has_taken_landing_since(old self) }

  // The same goes for the bin and a run-out, in which any alarm stops everything.
  claim @has_watched_bin_since(old self, covered)
  claim @run_out is none or @alarms.is_empty() or @is_jammed()

  // Each tick of this sensor's report is a landing, so one that's stuck on can't pass for a sheet.
  if covered.has(:tray) { @take_landing() }
  if covered.has(:bin) and @is_unattended { @take_bin_landing() }
  is_quiet = covered == @covered and @doubts.is_empty()
  registered = if is_quiet { none } else { @take_edges(covered) }
  @hold_overdue_sheets()
  if @alarms.is_empty() { @watch_run_out() }
  if not @alarms.is_empty() { @spread_stop() }
  if @is_jammed() { @raise_doubted_pulses() }

  // This comes last, so that the gate doesn't swing for a sheet that has just been held.
  if @heading_of_unseen_paper() is some(heading) { @steering.swing_gate(heading) }
  registered
}

// Where paper is heading that's due at the fuser sensor in this very tick, but isn't shown there.
// Its edge may still come 8 ticks late with the paper on time. The gate is only 15 mm further and
// takes 10 ticks, so it can't wait for that.
fn PaperPath.heading_of_unseen_paper(self) -> Heading? {
  // Either the edge has come and has set the gate, or a swing could catch whatever is there.
  if @covered.has(:fuser) { return none }

  if @run_out is some(paper) and paper.is_due_at(:fuser) { return :bin }
  for sheet in @sheets {
    if sheet.due_checkpoint(@now) is some(checkpoint)
        and heading_after(checkpoint) is some(heading) {
      return heading
    }
  }

  none
}

// Takes in each sensor that has changed, apart from those that report landings.
fn PaperPath.take_edges(edit self, covered: Sensors) -> Registered? {
  spec is_too_thick = (old self).is_new_thickness_report(covered)
  claim @awaits_paper() == (old self).awaits_paper()
  claim @has_held_for_cause_since(old self) and @has_landings_of(old self)
  claim if result is some(registered) { registered.index < @sheets.size }
  claim @follows(old self, covered) and @covered == covered
  claim @has_registered_only(old self, result)
  claim if is_too_thick { @keeps_feed_from_engine(result) }

  doubts = replace(edit @doubts, no_doubts)
  var registered: Registered? = none
  for at, sensor in Sensor.all {
    // At most one face has reached the engine, and that was at the registration sensor's turn.
    invariant @has_registered_only(old self, registered)
    invariant registered is none or at > Int(Sensor.registration)

    // Each edge is judged against the last reading, which isn't replaced until the end.
    invariant @follows(old self, covered) and @covered == old @covered
    invariant if is_too_thick and at > Int(Sensor.thickness) { @keeps_feed_from_engine(registered) }

    if sensor.reports_landings() { continue }
    has_changed = covered.has(sensor) != @covered.has(sensor)
    if sensor == :thickness {
      if has_changed and covered.has(sensor) { @take_thickness_report(covered) }
    } else if doubts.verdict(sensor, @covered, covered) is some(verdict) {
      match verdict {
        :flicker => @counts.flickers[Int(sensor)] += 1
        :unexpected_pulse => @raise_without_hold(unexpected(sensor))
        :short_pulse => @hold_for_short_pulse(sensor)
        :harmless => {}
      }
    } else if not has_changed {
      continue
    } else if @stopped.has(sensor.section) {
      if @is_unattended { @doubts.add(sensor, is_alarm_if_it_lasts: false) }
    } else if not covered.has(sensor) {
      @take_trailing_edge(sensor)
    } else if @take_leading_edge(sensor) is some(sheet) {
      registered = sheet
    }
  }

  @covered = covered
  registered
}

fn PaperPath.hold_overdue_sheets(edit self) {
  claim @has_held_for_cause_since(old self) and @has_only_held_since(old self)
  claim every sheet in @sheets { sheet.overdue(@now) is none }

  for index in 0..@sheets.size {
    invariant @has_held_for_cause_since(old self) and @has_only_held_since(old self)

    // A sheet that raises an alarm is held, and so is no longer overdue.
    invariant every i in 0..index { @sheets[i].overdue(@now) is none }

    if @sheets[index].overdue(@now) is some(alarm) { @raise_and_hold(alarm, index) }
  }
}

fn PaperPath.take_leading_edge(edit self, sensor: Sensor) -> Registered? {
  claim @has_held_for_cause_since(old self)
  claim if result is some(registered) { registered.index < @sheets.size }
  claim @has_registered_only(old self, result) and (result is none or sensor == :registration)
  claim @has_landings_of(old self)
  claim if result is some(registered) { not old @sheets[registered.index].is_held() }
  claim sensor == :feed or @has_no_more_at_feed_than(old self)
  claim every covered: Sensors {
    if covered.has(sensor) and not @covered.has(sensor) { @follows(old self, covered) }
  }

  if edit @run_out is some(paper) {
    // If it's no flicker, `watch_run_out` takes it for the paper on the next tick.
    if paper.is_awaited() and sensor == :feed {
      @doubts.add(sensor, is_alarm_if_it_lasts: false)
      return none
    }

    if paper.arrive(sensor) {
      if sensor == :fuser { @steering.steer(:bin) }
      return none
    }
  }

  for index in 0..@sheets.size {
    checkpoint = @sheets[index].arrive(sensor, @now) else continue
    if heading_after(checkpoint) is some(heading) { @steering.steer(heading) }
    return match checkpoint {
      :front_registration => Registered { index, side: :front }
      :back_registration => Registered { index, side: :back }
      else => none
    }
  }

  if @is_unattended {
    @doubts.add(sensor, is_alarm_if_it_lasts: true)
  } else {
    @raise_without_hold(unexpected(sensor))
  }

  none
}

fn PaperPath.take_trailing_edge(edit self, sensor: Sensor) {
  claim @has_held_for_cause_since(old self)
  claim @has_registered_only(old self, none)
  claim @has_landings_of(old self) and @has_no_more_at_feed_than(old self)
  claim every covered: Sensors {
    if @covered.has(sensor) and not covered.has(sensor) { @follows(old self, covered) }
  }

  if edit @run_out is some(paper) and paper.depart(sensor) { return }
  for index in 0..@sheets.size {
    checkpoint = @sheets[index].depart(sensor, @now) else continue
    if checkpoint == :flipper_in { @steering.reverse_flipper() }
    return
  }

  if @is_unattended {
    @doubts.add(sensor, is_alarm_if_it_lasts: true)
  } else {
    @hold_for_short_pulse(sensor)
  }
}

// The sensor has been uncovered too soon for the paper that's over it.
fn PaperPath.hold_for_short_pulse(edit self, sensor: Sensor) {
  claim @has_held_for_cause_since(old self) and @has_only_held_since(old self)

  short = Alarm { sensor, symptom: :short }
  if @run_out is some(paper) and paper.is_over(sensor) { @raise_without_hold(short) }
  for index in 0..@sheets.size {
    invariant @has_held_for_cause_since(old self) and @has_only_held_since(old self)

    if @sheets[index].is_over(sensor) { @raise_and_hold(short, index) }
  }
}

// Once everything has stopped, the list may be read at once, and has to name wherever paper shows.
fn PaperPath.raise_doubted_pulses(edit self) {
  require @is_jammed()
  claim identical(self, PaperPath { ..old self, alarms: @alarms })

  for sensor in Sensor.all {
    if @doubts.may_be_unexpected(sensor, @covered) { @raise_without_hold(unexpected(sensor)) }
  }
}

fn PaperPath.take_thickness_report(edit self, covered: Sensors) {
  claim @has_held_for_cause_since(old self) and @has_only_held_since(old self)
  claim @keeps_feed_from_engine(none)

  if edit @run_out is some(paper) {
    if paper.is_over(:feed) or (paper.is_awaited() and covered.has(:feed)) {
      paper.take_as_pair()
      return
    }
  }

  for index in 0..@sheets.size {
    invariant @has_held_for_cause_since(old self) and @has_only_held_since(old self)
    invariant every i in 0..index { @sheets[i].is_held() or not @sheets[i].is_at_feed() }

    if @sheets[index].is_over(:feed) and not @sheets[index].is_held() {
      @raise_and_hold(double_feed, index)
    }
  }

  // Any sheet that's there has stopped the feed by now.
  if not @stopped.has(:feed) { @raise_without_hold(unexpected(:thickness)) }
}

// Sheets leave in order, so only the oldest can have landed.
fn PaperPath.take_landing(edit self) {
  if not @sheets.is_empty() and @sheets[0].land(@now) { return }

  // This counts even if the exit has stopped, since the paper is in the tray all the same.
  @raise_without_hold(unexpected(:tray))
}

// The only paper that's meant for the bin is what's being run out.
fn PaperPath.take_bin_landing(edit self) {
  if @alarms.is_empty() and @run_out is some(paper) and paper.may_have_left() { return }
  @raise_without_hold(unexpected(:bin))
}

// Whether the only trouble is a misfeed or a double feed, and every sheet ahead of it is confirmed.
pub fn PaperPath.can_run_out(self) -> Bool {
  @is_unattended
    and @alarms.size == 1
    and (@alarms[0] == misfeed or @alarms[0] == double_feed)
    and @sheets.size == 1
    and @sheets[0].is_held()
    and @failed_pickups < max_pickups - 1
}

// Gives up on the sheet's pickup, and starts the rollers again.
pub fn PaperPath.begin_run_out(edit self) {
  require @can_run_out()
  claim @run_out is not none and @alarms.is_empty()

  is_pair = @alarms[0] == double_feed
  if is_pair { @counts.double_feeds += 1 } else { @counts.misfeeds += 1 }
  @failed_pickups += 1
  var paper = RunOut.new(@sheets[0], @now, is_pair, wait: empty_run_ticks)

  // A sheet that's held in the very tick that it's due for its front has missed that edge.
  if @doubts.shows_paper(:registration, @covered) { _ = paper.arrive(:registration) }

  (@sheets, @run_out) = ([], paper)
  (@alarms, @stopped) = ([], printer.no_sections)
}

// Ends any run-out that's done, and raises the alarm if it's overdue.
fn PaperPath.watch_run_out(edit self) {
  proved require @alarms.is_empty()
  claim identical(self, PaperPath {
    ..old self,
    run_out: @run_out,
    alarms: @alarms,
    stopped: @stopped,
  })

  claim old @run_out is not none or identical(self, old self)
  claim if old @run_out is not none and @run_out is none {
    @alarms.is_empty() and (@covered.has(:bin) or (old self).awaits_paper())
  }

  is_at_feed = @doubts.shows_paper(:feed, @covered)
  edit paper = @run_out else return
  if paper.is_awaited() and is_at_feed { paper.come() }

  // A landing that wasn't this paper's would have raised an alarm.
  if @covered.has(:bin) or (paper.has_waited_in_vain() and not @covered.has(:feed)) {
    for sensor in Sensor.all {
      if @doubts.shows_paper(sensor, @covered) and not sensor.reports_landings() {
        @raise_without_hold(Alarm { sensor, symptom: :overlong })
      }
    }

    if @alarms.is_empty() { @run_out = none }
  } else if paper.overdue() is some(alarm) {
    @raise_without_hold(alarm)
  }
}

// Stops the alarm's own section. Any sheet that needs that section is held later, in `spread_stop`,
// once the other sensors have been looked at too.
fn PaperPath.raise_without_hold(edit self, alarm: Alarm) {
  @alarms.push_unique(alarm)
  @stopped.add(alarm.sensor.section)
}

// Stops the alarm's own section, and holds the sheet that it's about.
fn PaperPath.raise_and_hold(edit self, alarm: Alarm, index: Size) {
  require index < @sheets.size
  claim @has_only_held_since(old self) and @sheets[index].is_held()
  claim @alarms == old @alarms + [alarm]
  claim every i, sheet in @sheets { i == index or sheet == old @sheets[i] }

  @alarms.push(alarm)
  @stopped.add(alarm.sensor.section)
  @hold(index)
}

// Gives up on a sheet, and stops every section that it may be in.
fn PaperPath.hold(edit self, index: Size) {
  require index < @sheets.size
  proved require not @alarms.is_empty()
  claim @has_only_held_since(old self) and @sheets[index].is_held()

  @sheets[index].hold(@now)
  @stopped = @stopped.union(@sheets[index].possible_sections(@now))
}

// Each sheet that's held stops more sections, which may hold more sheets.
fn PaperPath.spread_stop(edit self) {
  proved require not @alarms.is_empty()
  claim @has_only_held_since(old self) and @is_settled()
  claim every alarm in @alarms { alarm.symptom != :unexpected or @is_jammed() }
  claim @run_out is none or @is_jammed()

  loop {
    decreases @sheets.count(sheet => not sheet.is_held())

    // There's no telling where the rest of some unexpected paper lies, or whose it is.
    if @alarms.any(alarm => alarm.symptom == :unexpected) { @stopped = printer.all_sections }
    if @run_out is not none { @stopped = printer.all_sections }
    if @sheets.first() is some(oldest) and oldest.is_held() and not @can_run_out() {
      @stopped = printer.all_sections
    }

    index = @sheets.find_where(sheet => @is_blocked(sheet)) else return
    @hold(index)
  }
}

fn PaperPath.is_blocked(self, sheet: Transit) -> Bool {
  not sheet.is_held() and sheet.needed_sections(@now).overlaps(@stopped)
}

// Forgets the oldest sheet if it's now in the output tray, and says whether it was.
pub fn PaperPath.take_delivered(edit self) -> Bool {
  claim result == (old @sheets.size > 0 and old @sheets[0].is_delivered(@now))
  claim @sheets.size == old @sheets.size - Int(result)
  claim @sheets == (old @sheets)[Int(result)..] and @now == old @now
  claim if (old self).is_settled() { @is_settled() and not (result and @is_jammed()) }
  claim if result {
    old @sheets[0].has_cleared(:exit)
      and old @sheets[0].has_landed
      and not old @sheets[0].is_held()
      and old @sheets[0].mark_at(@now) >= Checkpoint.exit.departure(@paper) + 20
  }

  oldest = @sheets.first() else return false
  if not oldest.is_delivered(@now) { return false }
  @sheets.remove(0)
  @failed_pickups = 0
  true
}

// Another sheet has taken the place of the first unconfirmed one, and gets pickups of its own.
pub fn PaperPath.forget_failed_pickups(edit self) { @failed_pickups = 0 }

pub fn PaperPath.can_pick_up(self) -> Bool {
  if not @alarms.is_empty() or @is_running_empty() or @run_out is not none { return false }
  newest = @sheets.last() else return true
  newest.picked_at < @now and is_on_beat(@paper, @now)
}

// Ends the tick, and returns the controls for the next millimeter.
pub fn PaperPath.advance(edit self, pickup: Bool) -> Controls {
  require not pickup or @can_pick_up()
  claim result.pickup == pickup and @sheets.size == old @sheets.size + Int(pickup)

  // Each sheet gets one tick older, and a new one starts from the paper tray.
  claim @sheets == old @sheets + if pickup { [Transit.new(@paper, @now - 1)] } else { [] }
  claim (old @sheets).is_empty() or @now == old @now + 1

  claim every alarm in @alarms { not result.running.has(alarm.sensor.section) }
  claim if (old self).is_settled() { @is_safe_under(result) }
  claim @is_diverted_by(result)

  if @sheets.is_empty() { @now = 0 }
  if pickup { @sheets.push(Transit.new(@paper, @now)) }
  @now += 1
  if @alarms.is_empty() and edit @run_out is some(paper) { paper.advance() }

  // A new driver can't tell which way the gate and the flipper are set, and may have found a sheet
  // in them. So it starts nothing until it knows whether its first reading was a flicker.
  is_unsure = @empty_run.is_starting() and @doubts.may_raise_alarm()
  is_needed =
    (@is_running_empty() and not is_unsure) or not @sheets.is_empty() or @run_out is not none
  @empty_run.advance()
  wanted = if is_needed { printer.all_sections } else { printer.no_sections }

  // Nor does it move the gate once it has jammed.
  gate = if @is_jammed() or is_unsure { none } else { @steering.gate }
  diverter = if @is_jammed() { none } else { @steering.diverter }
  Controls { running: wanted.without(@stopped), pickup, gate, flipper: @steering.flipper, diverter }
}
