import ../tests/timings { empty_run_ticks }

data Edge { mark: Int, sensor: Sensor, is_leading: Bool }

// The edges of an A4 sheet after the feed sensor has seen it, from the printer's measurements.
const edges: List<Edge> = [
  Edge { mark: 190, sensor: :registration, is_leading: true },
  Edge { mark: 357, sensor: :feed, is_leading: false },
  Edge { mark: 487, sensor: :registration, is_leading: false },
  Edge { mark: 585, sensor: :fuser, is_leading: true },
  Edge { mark: 750, sensor: :exit, is_leading: true },
  Edge { mark: 882, sensor: :fuser, is_leading: false },
  Edge { mark: 1047, sensor: :exit, is_leading: false },
]

fn RunOut.run_to(edit self, age: Int) {
  while @age < age { @advance() }
}

fn RunOut.accepts(edit self, edge: Edge, delay: Int) -> Bool {
  @run_to(edge.mark + delay)
  if edge.is_leading { @arrive(edge.sensor) } else { @depart(edge.sensor) }
}

// It was held at the feed sensor for a long time, and has since passed this many edges on time.
fn after_edges(count: Int, is_pair: Bool) -> RunOut {
  var sheet = Transit.new(:a4, 0)
  expect sheet.arrive(:feed, 60) == :feed
  sheet.hold(60)
  var paper = RunOut.new(sheet, 5000, is_pair, wait: empty_run_ticks)
  for edge in edges[..count] { expect paper.accepts(edge, 0) }
  paper
}

test "an edge may be 6 ticks early or 8 late, and a pair's trailing edge 90 later still" {
  is_pair = each(false, true)
  for count, edge in edges {
    limit = if is_pair and not edge.is_leading { 98 } else { 8 }
    for delay in -10..=100 {
      var paper = after_edges(count, is_pair)
      expect paper.accepts(edge, delay) == (-6 <= delay <= limit)
    }

    var paper = after_edges(count, is_pair)
    paper.run_to(edge.mark + limit - 1)
    expect paper.overdue() is none
    paper.advance()
    expect paper.overdue()
      == Alarm { sensor: edge.sensor, symptom: if edge.is_leading { :late } else { :overlong } }
  }
}

test "a run-out's small slips can't add up to more than a sheet's may" {
  var paper = after_edges(0, false)
  for count in 0..3 { expect paper.accepts(edges[count], 7 * (count + 1)) }
  expect not paper.accepts(edges[3], 25)
}

test "a run-out's landing is overdue 20 ticks after the exit sensor has cleared" {
  overhang = each(0, 90)
  var paper = after_edges(6, true)
  expect paper.accepts(edges[6], overhang)
  paper.run_to(1047 + overhang + 19)
  expect paper.overdue() is none
  paper.advance()
  expect paper.overdue() == Alarm { sensor: :bin, symptom: :late }
}

test "paper that's run out may have left from 12 ticks before it's due to" {
  var paper = after_edges(6, each(false, true))
  paper.run_to(1047 - 13)
  expect not paper.may_have_left()
  paper.advance()
  expect paper.may_have_left()
}

test "late paper may come at any time in the wait, and is timed from then on" {
  var sheet = Transit.new(:a4, 0)
  sheet.hold(68)
  var paper = RunOut.new(sheet, 69, is_pair: false, wait: empty_run_ticks)
  for _ in 0..empty_run_ticks {
    expect not paper.has_waited_in_vain() and not paper.arrive(:registration)
    paper.advance()
  }

  expect paper.has_waited_in_vain() and paper.overdue() is none
  expect paper.possible_sections().list() == [:feed, :engine]
  paper.come()
  expect paper.possible_sections().list() == [:feed]
  for edge in edges { expect paper.accepts(edge, 0) }
}

// Where it may be just after this many edges.
fn sections_after(count: Int, is_pair: Bool) -> List<Section> {
  after_edges(count, is_pair).possible_sections().list()
}

test sections_after {
  0, true  => [:feed]
  1, true  => [:feed, :engine]
  3, false => [:engine]
  3, true  => [:feed, :engine]
  5, true  => [:engine, :exit]
  7, true  => [:exit]
}

test "paper that's missed at the exit may have gone through the gate either way" {
  var paper = after_edges(4, false)
  paper.run_to(758)
  expect paper.possible_sections().list() == [:engine, :flipper, :exit]
}
