// Faults that look to the sensors just like a sheet that's on time. They're limits in README.md.

import paperpath { Jam }
import ../driver/route { Checkpoint }
import ../printer { Section }
import ../simulator { Fault }
import ./audit { Falsehood, falsehoods }
import ./bench { Bench, expect_to_finish }
import ./timings { a4_beat }

type Edge = leading | trailing

fn mark_of(checkpoint: Checkpoint, edge: Edge) -> Int {
  if edge == :leading { checkpoint.arrival(:a4) } else { checkpoint.departure(:a4) }
}

// The two ways in which the sensor can fake this edge.
fn fakes(checkpoint: Checkpoint, edge: Edge) -> [Fault; 2] {
  sensor = checkpoint.sensor
  [:flicker(sensor), if edge == :leading { :blocked_sensor(sensor) } else { :blind_sensor(sensor) }]
}

// Clears each jam by its list alone, and returns what was false in the lists.
fn Bench.falsehoods_to_the_end(edit self) -> List<Falsehood> {
  var found = List<Falsehood>()
  expect @run_attended_by((edit bench, jam) => {
    found.extend(falsehoods(jam, bench.machine, bench.wanted))
    bench.follow(jam)
    expect bench.machine.sheets_in_path() == []
  })

  expect_to_finish(edit self)
  found
}

test "a faked edge misleads nobody if its sheet is on time" {
  set_time_limit(120s)
  (checkpoint, edge) = (each(Checkpoint.all), each(Edge.all))
  var bench = Bench.new(:a4, [3, 2])
  bench.run_to_mark(mark_of(checkpoint, edge) + each(-7, -6, -1, 0))
  bench.machine.inject(each(fakes(checkpoint, edge)))
  expect bench.falsehoods_to_the_end() == []
}

// The only sheet stalls 20 mm before the edge, which the sensor then fakes.
fn stall_and_fake(checkpoint: Checkpoint, edge: Edge, fake: Fault) -> Bench {
  var bench = Bench.new(:a4, [2])
  bench.run_to_mark(mark_of(checkpoint, edge) - 20)
  for section in Section.all { bench.machine.inject(:stall(section)) }
  bench.run_for(20)
  bench.machine.inject(fake)
  bench
}

test "a stalled sheet behind a faked edge is found, though it may be listed with a page too many" {
  (checkpoint, edge) = (each(Checkpoint.all), each(Edge.all))
  fake = each(fakes(checkpoint, edge))
  var bench = stall_and_fake(checkpoint, edge, fake), expected = List<Falsehood>()
  if checkpoint.sensor == :registration and edge == :leading { expected.push(:wrong_pages(0)) }
  expect bench.falsehoods_to_the_end() == expected
}

test "a stalled sheet is confirmed if the tray sensor fakes its landing too" {
  var bench = stall_and_fake(:exit, :trailing, :blind_sensor(:exit))
  bench.machine.inject(:flicker(:tray))
  expect bench.run() == :idle and bench.driver.delivered_sheets() == 1
  expect bench.machine.output == []
}

test "a sheet that goes the wrong way behind a faked edge is found, though its line lacks a section" {
  // The gate sticks before the last sheet is due to leave, or to be flipped. In the second case
  // the first sheet is delivered meanwhile, and has no line.
  (checkpoint, stuck_at, sheets, line) =
    each((Checkpoint.exit, 2200, 1, 0), (Checkpoint.flipper_in, 2400, 4, 2))

  var bench = Bench.new(:a4, [2 * sheets])
  bench.run_to_mark(stuck_at)
  bench.machine.inject(:stuck_gate)
  bench.run_for(a4_beat * (sheets - 1) + checkpoint.arrival(:a4) - stuck_at)
  bench.machine.inject(each(fakes(checkpoint, :leading)))
  expect bench.falsehoods_to_the_end() == [:wrong_place(line)]
}

// Stops the printer with its only sheet in the loop, and resumes without taking it out.
fn leave_sheet_in_loop() -> Bench {
  var bench = Bench.new(:a4, [2])
  bench.run_to_mark(1233)
  bench.machine.inject(:flicker(:feed))
  bench.machine.clear_jam(Jam { ..bench.run_to_jam(), remove: [] })
  bench.resume()
  bench
}

test "a sheet that the empty run can't move is found when the next one runs into it" {
  var bench = leave_sheet_in_loop()
  bench.machine.inject(:stall(:loop))
  expect bench.falsehoods_to_the_end() == [] and bench.machine.pickups == 3
}

test "a sheet that gets past a blind sensor can take a new one's image, but isn't delivered" {
  var bench = leave_sheet_in_loop()
  bench.machine.inject(:blind_sensor(:loop))
  expect bench.falsehoods_to_the_end() == [:wrong_pages(0)]
}

test "a sheet that's left in the exit is handed over twice if the tray sensor is silent too" {
  var bench = Bench.new(:a4, [2])
  bench.run_to_mark(2700)
  bench.machine.inject(:blind_sensor(:exit))
  _ = bench.run_to_jam()
  bench.machine.inject(:blind_sensor(:tray))

  // The operator neither takes the sheet out nor mends the sensors until the second jam.
  bench.resume()
  bench.follow(bench.run_to_jam())
  expect bench.run() == :idle and bench.machine.output == bench.wanted + bench.wanted
}
