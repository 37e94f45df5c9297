// When a run-out begins and ends. If the only trouble is a misfeed or a double feed, an unattended
// driver runs the paper out to the bin, and picks the sheet up again. RunOut times that paper.

part of path

// How many pickups an unattended driver gives a sheet.
const max_pickups = 3

// Whether the only trouble is a misfeed or a double feed, and every sheet ahead of it is confirmed.
pub fn PaperPath.can_run_out(self) -> Bool {
  @is_unattended
    and @alarms.size == 1
    and (@alarms[0] == misfeed or @alarms[0] == double_feed)
    and @sheets.size == 1
    and @sheets[0].is_held()
    and @failed_pickups < max_pickups - 1
}

// Gives up on the sheet's pickup, and starts the rollers again.
pub fn PaperPath.begin_run_out(edit self) {
  require @can_run_out()
  claim @run_out is not none and @alarms.is_empty()

  is_pair = @alarms[0] == double_feed
  if is_pair { @counts.double_feeds += 1 } else { @counts.misfeeds += 1 }
  @failed_pickups += 1
  var paper = RunOut.new(@sheets[0], @now, is_pair, wait: empty_run_ticks)

  // A sheet that's held in the very tick that it's due for its front has missed that edge.
  if @doubts.shows_paper(:registration, @covered) { _ = paper.arrive(:registration) }

  (@sheets, @run_out) = ([], paper)
  (@alarms, @stopped) = ([], printer.no_sections)
}

// The only paper that's meant for the bin is what's being run out.
fn PaperPath.take_bin_landing(edit self) {
  if @alarms.is_empty() and @run_out is some(paper) and paper.may_have_left() { return }
  @raise_without_hold(unexpected(:bin))
}

// Ends any run-out that's done, and raises the alarm if it's overdue.
fn PaperPath.watch_run_out(edit self) {
  proved require @alarms.is_empty()
  claim identical(self, PaperPath {
    ..old self,
    run_out: @run_out,
    alarms: @alarms,
    stopped: @stopped,
  })

  claim old @run_out is not none or identical(self, old self)
  claim if old @run_out is not none and @run_out is none {
    @alarms.is_empty() and (@covered.has(:bin) or (old self).awaits_paper())
  }

  edit paper = @run_out else return
  if paper.is_awaited() and @doubts.shows_paper(:feed, @covered) { paper.come() }

  // A landing that wasn't this paper's would have raised an alarm.
  if @covered.has(:bin) or (paper.has_waited_in_vain() and not @covered.has(:feed)) {
    for sensor in Sensor.all {
      if @doubts.shows_paper(sensor, @covered) and not sensor.reports_landings() {
        @raise_without_hold(Alarm { sensor, symptom: :overlong })
      }
    }

    if @alarms.is_empty() { @run_out = none }
  } else if paper.overdue() is some(alarm) {
    @raise_without_hold(alarm)
  }
}

// Another sheet has taken the place of the first unconfirmed one, and gets pickups of its own.
pub fn PaperPath.forget_failed_pickups(edit self) { @failed_pickups = 0 }
