// The words that the claims about the path use. They're there to check the code, so don't merge one
// with the code that it looks like, or one slip would change both.

part of path

// Whether nothing has changed since then, unless it's the count of failed pickups.
pub spec fn PaperPath.is_undisturbed_since(self, before: PaperPath) -> Bool {
  identical(self, PaperPath { ..before, failed_pickups: @failed_pickups })
}

// Whether every alarm and every stop from before is still there.
spec fn PaperPath.keeps_stops_of(self, before: PaperPath) -> Bool {
  before.alarms.is_prefix_of(@alarms) and every section: Section {
    if before.stopped.has(section) { @stopped.has(section) }
  }
}

// Whether these controls, which led to this state, were safe for every sheet. Wherever a held sheet
// may be was stopped. Any other had all of its sections running, from where it was to where it is.
pub spec fn PaperPath.is_safe_under(self, controls: Controls) -> Bool {
  opaque

  every sheet in @sheets {
    every section: Section {
      if sheet.is_held() {
        if sheet.may_lie_in(@now, section) { not controls.running.has(section) }
      } else if sheet.is_near(@now - 1, section) or sheet.is_near(@now, section) {
        controls.running.has(section)
      }
    }
  }
}

// Whether these controls send every sheet that's leaving to the output tray, unless everything has
// stopped, and turn the diverter toward the bin only for an unattended driver.
pub spec fn PaperPath.is_diverted_by(self, controls: Controls) -> Bool {
  is_leaving = @sheets.any(sheet => sheet.has_reached(:back_fuser))
  (controls.diverter == :to_tray or not is_leaving or @is_jammed())
    and (controls.diverter != :to_bin or @is_unattended)
}

// Whether the stop has spread as far as it has to.
spec fn PaperPath.is_settled(self) -> Bool {
  every sheet in @sheets { not @is_blocked(sheet) }
}

// Whether every bad pulse so far has stopped all that it has to.
pub spec fn PaperPath.has_reacted(self) -> Bool {
  @is_settled()
    and (every sheet in @sheets { sheet.is_held() or sheet.is_on_time(@now) })
    and (@run_out is none or @alarms.is_empty() or @is_jammed())
    and every alarm in @alarms { alarm.symptom != :unexpected or @is_jammed() }
}

// Whether any sheet that's at the feed sensor is held.
pub spec fn PaperPath.holds_feed(self) -> Bool {
  every sheet in @sheets { sheet.is_held() or not sheet.is_at_feed() }
}

// Whether there's an alarm about one of this sheet's own pulses.
spec fn PaperPath.has_alarm_for(self, sheet: Transit) -> Bool {
  any alarm in @alarms {
    sheet.deserves(alarm, @now)
      or (alarm.symptom == :short and sheet.is_over(alarm.sensor))
      or (alarm.symptom == :double_feed and sheet.is_at_feed())
  }
}

// Whether each sheet that has been held since then has raised an alarm of its own.
spec fn PaperPath.has_held_for_cause_since(self, before: PaperPath) -> Bool {
  @now == before.now
    and @sheets.size == before.sheets.size
    and @keeps_stops_of(before)
    and every i, sheet in @sheets {
      if before.sheets[i].is_held() {
        sheet == before.sheets[i]
      } else {
        not sheet.is_held() or @has_alarm_for(sheet)
      }
    }
}

// Whether this reading is the first tick of a report from the thickness sensor.
pub spec fn PaperPath.is_new_thickness_report(self, covered: Sensors) -> Bool {
  covered.has(:thickness) and not @covered.has(:thickness)
}

// Whether any sheet at the feed sensor is held and isn't the one to be printed, and the feed has
// stopped unless it's running paper out.
spec fn PaperPath.keeps_feed_from_engine(self, registered: Registered?) -> Bool {
  (@stopped.has(:feed) or @run_out is not none)
    and @holds_feed()
    and if registered is some(face) {
      face.index < @sheets.size and not @sheets[face.index].is_at_feed()
    }
}

// Whether no sheet has come to the feed sensor since then.
spec fn PaperPath.has_no_more_at_feed_than(self, before: PaperPath) -> Bool {
  @sheets.size == before.sheets.size
    and every i, sheet in @sheets { before.sheets[i].is_at_feed() or not sheet.is_at_feed() }
}

// Whether the same sheets have landed as then.
spec fn PaperPath.has_landings_of(self, before: PaperPath) -> Bool {
  @sheets.size == before.sheets.size
    and every i, sheet in @sheets { sheet.has_landed == before.sheets[i].has_landed }
}

// Whether the oldest sheet has landed since then, or there's an alarm about stray paper.
spec fn PaperPath.has_taken_landing_since(self, before: PaperPath) -> Bool {
  (@has_landed_sheet() and not before.has_landed_sheet()) or @has_stray_alarm()
}

// Whether a sheet has landed, and is yet to be confirmed.
pub spec fn PaperPath.has_landed_sheet(self) -> Bool { @sheets.size > 0 and @sheets[0].has_landed }

pub spec fn PaperPath.has_stray_alarm(self) -> Bool {
  @alarms.has(Alarm { sensor: :tray, symptom: :unexpected })
}

pub spec fn PaperPath.has_bin_alarm(self) -> Bool {
  @alarms.has(Alarm { sensor: :bin, symptom: :unexpected })
}

// Whether there's a run-out, and the feed sensor has shown no paper for it.
pub spec fn PaperPath.awaits_paper(self) -> Bool { @run_out is some(paper) and paper.is_awaited() }

// Whether this reading has raised the alarm for any bin landing but a run-out's. Nor may it have
// begun a run-out, or ended one that has paper except by that paper's landing.
pub spec fn PaperPath.has_watched_bin_since(self, before: PaperPath, covered: Sensors) -> Bool {
  is_due = before.run_out is some(paper) and paper.may_have_left()
  (is_due or @has_bin_alarm() or not covered.has(:bin) or not @is_unattended)
    and if before.run_out is none {
      @run_out is none
    } else {
      @run_out is not none or (@alarms.is_empty() and (covered.has(:bin) or before.awaits_paper()))
    }
}

// Whether each sheet has changed only as this reading allows.
spec fn PaperPath.follows(self, before: PaperPath, covered: Sensors) -> Bool {
  @now == before.now and @sheets.size == before.sheets.size and every i, sheet in @sheets {
    sheet.follows(before.sheets[i], @now, before.covered, covered)
  }
}

// Whether `registered` is the one face that has reached the engine since then, or none if none has.
spec fn PaperPath.has_registered_only(self, before: PaperPath, registered: Registered?) -> Bool {
  @sheets.size == before.sheets.size and every index, sheet in @sheets {
    every side: Side {
      is_new = sheet.has_registered(side) and not before.sheets[index].has_registered(side)
      is_new == (registered is some(face) and face.index == index and face.side == side)
    }
  }
}

// Whether no sheet has changed, except by being held.
spec fn PaperPath.has_only_held_since(self, before: PaperPath) -> Bool {
  @now == before.now
    and @sheets.size == before.sheets.size
    and every i, sheet in @sheets { sheet.is_unmoved_from(before.sheets[i], @now) }
}
