import ../tests/timings { a4_landing }

data Edge { time: Int, sensor: Sensor, is_leading: Bool }

// The 18 edges of a sheet that's picked up at time 0 and keeps to its timetable.
fn punctual_edges(paper: Paper) -> List<Edge> {
  var edges = List<Edge>()
  for checkpoint in Checkpoint.all {
    sensor = checkpoint.sensor
    edges.push(Edge { time: checkpoint.arrival(paper), sensor, is_leading: true })
    edges.push(Edge { time: checkpoint.departure(paper), sensor, is_leading: false })
  }

  edges.sorted_by(edge => edge.time)
}

fn Transit.accepts(edit self, edge: Edge, delay: Int) -> Bool {
  now = edge.time + delay
  (if edge.is_leading { @arrive(edge.sensor, now) } else { @depart(edge.sensor, now) }) is not none
}

fn after_edges(paper: Paper, count: Int) -> Transit {
  var sheet = Transit.new(paper, 0)
  for edge in punctual_edges(paper)[..count] { expect sheet.accepts(edge, 0) }
  sheet
}

test "a sheet is delivered only when the exit has run on after its last edge" {
  var sheet = after_edges(:a4, 18)
  expect sheet.land(a4_landing)
  expect not sheet.is_delivered(a4_landing + 19) and sheet.is_delivered(a4_landing + 20)
  expect sheet.overdue(9999) is none
  sheet = after_edges(:a4, 17)
  expect sheet.land(a4_landing) and not sheet.is_delivered(9999)
}

test "a sheet with no landing is late at the tray when it would have been delivered" {
  sheet = after_edges(:a4, 18)
  expect sheet.overdue(a4_landing + 19) is none
  expect sheet.overdue(a4_landing + 20) == Alarm { sensor: :tray, symptom: :late }
  expect not sheet.is_delivered(9999)
}

test "a sheet accounts for one landing, from 12 ticks before it's due" {
  var sheet = after_edges(:a4, 17)
  expect not sheet.land(a4_landing - 13)
  expect sheet.land(a4_landing - 12)
  expect not sheet.land(a4_landing)
}

test "any edge may be up to 6 ticks early or 8 late" {
  paper = each(Paper.all)
  for count, edge in punctual_edges(paper) {
    for delay in -10..=10 {
      var sheet = after_edges(paper, count)
      expect sheet.accepts(edge, delay) == (-6 <= delay <= 8)
    }
  }
}

test "a sheet that has fallen behind can't make up more than 8 ticks at one edge" {
  paper = each(Paper.all)
  edges = punctual_edges(paper)
  for count in 2..edges.size {
    for early in 0..=20 {
      var sheet = Transit.new(paper, 0)
      expect sheet.accepts(edges[0], 8)
      for edge in edges[1..count] { expect sheet.accepts(edge, 16) }
      expect sheet.accepts(edges[count], 16 - early) == (early <= 8)
    }
  }
}

test "a missing edge raises its alarm on the last tick that it could have come" {
  paper = each(Paper.all)
  for count, edge in punctual_edges(paper) {
    sheet = after_edges(paper, count)
    symptom: Symptom = if edge.is_leading { :late } else { :overlong }
    expect sheet.overdue(edge.time + 7) is none
    expect sheet.overdue(edge.time + 8) == Alarm { sensor: edge.sensor, symptom }
  }
}

test "small slips can't add up to more than the booking allows" {
  edges = punctual_edges(:a4)
  var sheet = Transit.new(:a4, 0)
  for count in 0..4 { expect sheet.accepts(edges[count], 6 * (count + 1)) }
  expect sheet.overdue(edges[4].time + 23) is none and sheet.overdue(edges[4].time + 24) is not none
  expect not sheet.accepts(edges[4], 25)
}

test "an edge at another sensor isn't this sheet's" {
  var sheet = Transit.new(:a4, 0)
  expect sheet.arrive(:loop, 60) is none and sheet.depart(:feed, 60) is none
  expect sheet.arrive(:feed, 60) == :feed
  expect sheet.is_over(:feed) and not sheet.is_over(:loop)
}

test "a sheet that's missed at the flipper may have gone through the gate either way" {
  var sheet = after_edges(:a4, 5)
  expect sheet.overdue(633) == Alarm { sensor: :flipper, symptom: :late }
  sheet.hold(633)
  expect sheet.possible_sections(9999).list() == [:engine, :flipper, :exit]
  expect sheet.overdue(9999) is none
}

test "a sheet that's held is never delivered" {
  var sheet = after_edges(:a4, 18)
  expect sheet.land(a4_landing)
  sheet.hold(a4_landing + 8)
  expect not sheet.is_delivered(9999) and sheet.possible_sections(9999).list() == [:exit]
}
