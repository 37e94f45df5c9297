fn reading(is_covered: Bool) -> Sensors {
  var covered = printer.no_sensors
  if is_covered { covered.add(:loop) }
  covered
}

fn verdict_on(is_alarm_if_it_lasts: Bool, is_covered: Bool, is_covered_next: Bool) -> Verdict? {
  var doubts = no_doubts
  doubts.add(:loop, is_alarm_if_it_lasts)
  expect doubts.shows_paper(:loop, reading(is_covered)) == not is_covered
  expect doubts.verdict(:exit, reading(is_covered), reading(is_covered_next)) is none
  doubts.verdict(:loop, reading(is_covered), reading(is_covered_next))
}

test verdict_on {
  true, true, false   => :flicker
  true, false, true   => :flicker
  false, true, false  => :flicker
  true, true, true    => :unexpected_pulse
  true, false, false  => :short_pulse
  false, true, true   => :harmless
  false, false, false => :harmless
}
