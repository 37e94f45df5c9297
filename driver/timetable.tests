import ../tests/timings { a4_landing }

// Worked out from the printer's measurements alone: whether sheets that are picked up this many
// ticks apart would meet, either in the flipper or when the first comes back for its second pass.
fn would_meet(paper: Paper, apart: Int) -> Bool {
  slack = max_behind + max_ahead + clearance
  in_and_out = 2 * printer.Sensor.flipper.offset + paper.length
  round_trip = Section.engine.length + in_and_out + Section.loop.length
  apart < in_and_out + paper.length + slack or (apart - round_trip).abs() < paper.length + slack
}

fn is_safe_period(paper: Paper, ticks: Int) -> Bool {
  for beats in 1..10 {
    if would_meet(paper, beats * ticks) { return false }
  }

  true
}

test "each period is the shortest safe one" {
  paper = each(Paper.all)
  expect is_safe_period(paper, period(paper))
  for shorter in 1..period(paper) { expect not is_safe_period(paper, shorter) }
}

test "an A4 sheet's legs start and end where the simulator's tests find it" {
  expect Leg.all.map(leg => leg.start(:a4)) == [0, 150, 600, 947, 1885, 2335]
  expect Leg.all.map(leg => leg.end(:a4)) == [447, 897, 1244, 2182, 2632, a4_landing]
}
