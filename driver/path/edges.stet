// Puts each change in a sensor down to the paper that's due there, or else raises an alarm.

part of path

// Takes in each sensor that has changed, apart from those that report landings.
fn PaperPath.take_edges(edit self, covered: Sensors) -> Registered? {
  spec is_too_thick = (old self).is_new_thickness_report(covered)
  claim @awaits_paper() == (old self).awaits_paper()
  claim @has_held_for_cause_since(old self) and @has_landings_of(old self)
  claim if result is some(registered) { registered.index < @sheets.size }
  claim @follows(old self, covered) and @covered == covered
  claim @has_registered_only(old self, result)
  claim if is_too_thick { @keeps_feed_from_engine(result) }

  doubts = replace(edit @doubts, no_doubts)
  var registered: Registered? = none
  for at, sensor in Sensor.all {
    // At most one face has reached the engine, and that was at the registration sensor's turn.
    invariant @has_registered_only(old self, registered)
    invariant registered is none or at > Int(Sensor.registration)

    // Each edge is judged against the last reading, which isn't replaced until the end.
    invariant @follows(old self, covered) and @covered == old @covered
    invariant if is_too_thick and at > Int(Sensor.thickness) { @keeps_feed_from_engine(registered) }

    if sensor.reports_landings() { continue }
    has_changed = covered.has(sensor) != @covered.has(sensor)
    if sensor == :thickness {
      if has_changed and covered.has(sensor) { @take_thickness_report(covered) }
    } else if doubts.verdict(sensor, @covered, covered) is some(verdict) {
      match verdict {
        :flicker => @counts.flickers[Int(sensor)] += 1
        :unexpected_pulse => @raise_without_hold(unexpected(sensor))
        :short_pulse => @hold_for_short_pulse(sensor)
        :harmless => {}
      }
    } else if not has_changed {
      continue
    } else if @stopped.has(sensor.section) {
      if @is_unattended { @doubts.add(sensor, is_alarm_if_it_lasts: false) }
    } else if not covered.has(sensor) {
      @take_trailing_edge(sensor)
    } else if @take_leading_edge(sensor) is some(face) {
      registered = face
    }
  }

  @covered = covered
  registered
}

fn PaperPath.take_leading_edge(edit self, sensor: Sensor) -> Registered? {
  claim @has_held_for_cause_since(old self)
  claim if result is some(registered) { registered.index < @sheets.size }
  claim @has_registered_only(old self, result) and (result is none or sensor == :registration)
  claim @has_landings_of(old self)
  claim if result is some(registered) { not old @sheets[registered.index].is_held() }
  claim sensor == :feed or @has_no_more_at_feed_than(old self)
  claim every covered: Sensors {
    if covered.has(sensor) and not @covered.has(sensor) { @follows(old self, covered) }
  }

  if edit @run_out is some(paper) {
    // If it's no flicker, `watch_run_out` takes it for the paper on the next tick.
    if paper.is_awaited() and sensor == :feed {
      @doubts.add(sensor, is_alarm_if_it_lasts: false)
      return none
    }

    if paper.arrive(sensor) {
      if sensor == :fuser { @steering.steer(:bin) }
      return none
    }
  }

  for index in 0..@sheets.size {
    checkpoint = @sheets[index].arrive(sensor, @now) else continue
    if heading_after(checkpoint) is some(heading) { @steering.steer(heading) }
    return match checkpoint {
      :front_registration => Registered { index, side: :front }
      :back_registration => Registered { index, side: :back }
      else => none
    }
  }

  if @is_unattended {
    @doubts.add(sensor, is_alarm_if_it_lasts: true)
  } else {
    @raise_without_hold(unexpected(sensor))
  }

  none
}

fn PaperPath.take_trailing_edge(edit self, sensor: Sensor) {
  claim @has_held_for_cause_since(old self)
  claim @has_registered_only(old self, none)
  claim @has_landings_of(old self) and @has_no_more_at_feed_than(old self)
  claim every covered: Sensors {
    if @covered.has(sensor) and not covered.has(sensor) { @follows(old self, covered) }
  }

  if edit @run_out is some(paper) and paper.depart(sensor) { return }
  for index in 0..@sheets.size {
    checkpoint = @sheets[index].depart(sensor, @now) else continue
    if checkpoint == :flipper_in { @steering.reverse_flipper() }
    return
  }

  if @is_unattended {
    @doubts.add(sensor, is_alarm_if_it_lasts: true)
  } else {
    @hold_for_short_pulse(sensor)
  }
}

fn PaperPath.take_thickness_report(edit self, covered: Sensors) {
  claim @has_held_for_cause_since(old self) and @has_only_held_since(old self)
  claim @keeps_feed_from_engine(none)

  if edit @run_out is some(paper) {
    if paper.is_over(:feed) or (paper.is_awaited() and covered.has(:feed)) {
      paper.take_as_pair()
      return
    }
  }

  for index in 0..@sheets.size {
    invariant @has_held_for_cause_since(old self) and @has_only_held_since(old self)
    invariant every i in 0..index { @sheets[i].is_held() or not @sheets[i].is_at_feed() }

    if @sheets[index].is_over(:feed) and not @sheets[index].is_held() {
      @raise_and_hold(double_feed, index)
    }
  }

  // Any sheet that's there has stopped the feed by now.
  if not @stopped.has(:feed) { @raise_without_hold(unexpected(:thickness)) }
}

// Sheets leave in order, so only the oldest can have landed.
fn PaperPath.take_landing(edit self) {
  if not @sheets.is_empty() and @sheets[0].land(@now) { return }

  // This counts even if the exit has stopped, since the paper is in the tray all the same.
  @raise_without_hold(unexpected(:tray))
}

// Where paper is heading that's due at the fuser sensor in this very tick, but isn't shown there.
// Its edge may still come 8 ticks late with the paper on time. The gate is only 15 mm further and
// takes 10 ticks, so it can't wait for that.
fn PaperPath.heading_of_unseen_paper(self) -> Heading? {
  // Either the edge has come and has set the gate, or a swing could catch whatever is there.
  if @covered.has(:fuser) { return none }

  if @run_out is some(paper) and paper.is_due_at(:fuser) { return :bin }
  for sheet in @sheets {
    checkpoint = sheet.next_checkpoint() else continue
    heading = heading_after(checkpoint) else continue
    if sheet.is_due_at(checkpoint, @now) { return heading }
  }

  none
}
