// How an alarm stops the path.
//
// An alarm stops its own section. If it's about a sheet, it holds that sheet, and stops the
// sections that the sheet may be in. The other sheets go on until they'd meet a stopped section,
// and are then held in turn. Once the oldest sheet is held, nothing more can be delivered in order,
// so everything stops, unless that sheet can be run out.

part of path

const misfeed = Alarm { sensor: :feed, symptom: :late }
const double_feed = Alarm { sensor: :thickness, symptom: :double_feed }

fn unexpected(sensor: Sensor) -> Alarm { Alarm { sensor, symptom: :unexpected } }

// Stops the alarm's own section. Any sheet that needs that section is held later, in `spread_stop`,
// once the other sensors have been looked at too.
fn PaperPath.raise_without_hold(edit self, alarm: Alarm) {
  @alarms.push_unique(alarm)
  @stopped.add(alarm.sensor.section)
}

// Stops the alarm's own section, and holds the sheet that it's about.
fn PaperPath.raise_and_hold(edit self, alarm: Alarm, index: Size) {
  require index < @sheets.size
  claim @has_only_held_since(old self) and @sheets[index].is_held()
  claim @alarms == old @alarms + [alarm]
  claim every i, sheet in @sheets { i == index or sheet == old @sheets[i] }

  @alarms.push(alarm)
  @stopped.add(alarm.sensor.section)
  @hold(index)
}

// Gives up on a sheet, and stops every section that it may be in.
fn PaperPath.hold(edit self, index: Size) {
  require index < @sheets.size
  proved require not @alarms.is_empty()
  claim @has_only_held_since(old self) and @sheets[index].is_held()

  @sheets[index].hold(@now)
  @stopped = @stopped.union(@sheets[index].possible_sections(@now))
}

fn PaperPath.hold_overdue_sheets(edit self) {
  claim @has_held_for_cause_since(old self) and @has_only_held_since(old self)
  claim every sheet in @sheets { sheet.overdue(@now) is none }

  for index in 0..@sheets.size {
    invariant @has_held_for_cause_since(old self) and @has_only_held_since(old self)

    // A sheet that raises an alarm is held, and so is no longer overdue.
    invariant every i in 0..index { @sheets[i].overdue(@now) is none }

    if @sheets[index].overdue(@now) is some(alarm) { @raise_and_hold(alarm, index) }
  }
}

// The sensor has been uncovered too soon for the paper that's over it.
fn PaperPath.hold_for_short_pulse(edit self, sensor: Sensor) {
  claim @has_held_for_cause_since(old self) and @has_only_held_since(old self)

  short = Alarm { sensor, symptom: :short }
  if @run_out is some(paper) and paper.is_over(sensor) { @raise_without_hold(short) }
  for index in 0..@sheets.size {
    invariant @has_held_for_cause_since(old self) and @has_only_held_since(old self)

    if @sheets[index].is_over(sensor) { @raise_and_hold(short, index) }
  }
}

// Once everything has stopped, the list may be read at once, and has to name wherever paper shows.
fn PaperPath.raise_doubted_pulses(edit self) {
  require @is_jammed()
  claim identical(self, PaperPath { ..old self, alarms: @alarms })

  for sensor in Sensor.all {
    if @doubts.may_be_unexpected(sensor, @covered) { @raise_without_hold(unexpected(sensor)) }
  }
}

// Each sheet that's held stops more sections, which may hold more sheets.
fn PaperPath.spread_stop(edit self) {
  proved require not @alarms.is_empty()
  claim @has_only_held_since(old self) and @is_settled()
  claim every alarm in @alarms { alarm.symptom != :unexpected or @is_jammed() }
  claim @run_out is none or @is_jammed()

  loop {
    decreases @sheets.count(sheet => not sheet.is_held())

    // There's no telling where the rest of some unexpected paper lies, or whose it is.
    if @alarms.any(alarm => alarm.symptom == :unexpected) { @stopped = printer.all_sections }
    if @run_out is not none { @stopped = printer.all_sections }
    if @sheets.first() is some(oldest) and oldest.is_held() and not @can_run_out() {
      @stopped = printer.all_sections
    }

    index = @sheets.find_where(sheet => @is_blocked(sheet)) else return
    @hold(index)
  }
}

fn PaperPath.is_blocked(self, sheet: Transit) -> Bool {
  not sheet.is_held() and sheet.needed_sections(@now).overlaps(@stopped)
}
