// Breaks the printer in every way, at every stage of a job, and checks each of the driver's lists
// against where the sheets really are.

import paperpath { Driver, Jam, Removal }
import random
import ../driver/route { Checkpoint }
import ../printer { Paper, Printer, Section, Sensor }
import ../simulator { Fault }
import ./audit { label, labels }
import ./bench { Bench }

fn Bench.expect_true_list(self, jam: Jam) { expect audit.falsehoods(jam, @printer, @wanted) == [] }

// Clears the jam by the list alone, and expects that to leave nothing behind.
fn Bench.recover(edit self, jam: Jam) {
  @printer.clear_jam(jam)
  expect @printer.sheets_in_path() == []
  expect @printer.output == @wanted[..jam.delivered_sheets]
  @renderer.rendered.clear()
  @resume()
}

fn every_fault() -> List<Fault> {
  var faults: List<Fault> = [:misfeed, :stuck_gate]
  for overhang in [0, 9, 11, 90] { faults.push(:double_feed(overhang)) }
  for section in Section.all {
    faults.extend([:stall(section), :slip(section, 9), :slip(section, 60), :slip(section, 694)])
  }

  for sensor in Sensor.all {
    faults.extend([:blind_sensor(sensor), :blocked_sensor(sensor), :flicker(sensor)])
  }

  faults + [:stuck_diverter]
}

fn survive(paper: Paper, mark: Int, fault: Fault) {
  var bench = Bench.new(paper, [3, 4, 4])
  bench.run_to_mark(mark)
  bench.printer.inject(fault)
  if bench.run() == :jammed {
    jam = bench.run_to_jam()
    bench.expect_true_list(jam)
    bench.recover(jam)
    bench.expect_to_finish()

    // What was rendered afterward is just the pages of the sheets that weren't confirmed.
    expect bench.renderer.rendered.map(page => label(page.document, page.number))
      == bench.wanted[jam.delivered_sheets..].flat_map(labels)
  }

  bench.expect_to_finish()
}

test "any one fault leaves the output right, and harms no other sheet" {
  set_time_limit(120s)
  paper = each(Paper.all)
  for count, fault in every_fault() {
    for mark in 1 + 7 * count..4000 by 997 { survive(paper, mark, fault) }
  }
}

test "so does a fault in the exit or tray sensor, on any tick around a landing" {
  set_time_limit(120s)
  sensor = each(Sensor.exit, Sensor.tray)
  fault: Fault =
    each(Fault.blind_sensor(sensor), Fault.blocked_sensor(sensor), Fault.flicker(sensor))
  for mark in 2782 - 14..=2782 + 22 { survive(:a4, mark, fault) }
}

// Whether a sheet's edge could pass this sensor now or on the next tick, without being a jam.
fn Bench.is_edge_due(self, sensor: Sensor) -> Bool {
  Checkpoint.all.any(checkpoint => {
    marks = [checkpoint.arrival(@paper), checkpoint.departure(@paper)]
    checkpoint.sensor == sensor
      and @pickup_times.any(time => marks.any(mark => -7 <= @printer.ticks - time - mark <= 24))
  })
}

// A sensor that fails just as an edge is due fakes that edge, and no driver could tell it from a
// real one. So such a fault waits here, and fooled_sensors.tests has that case.
fn Bench.inject_between_edges(edit self, fault: Fault) {
  if fault is :blind_sensor(sensor) | :blocked_sensor(sensor) | :flicker(sensor) {
    while @is_edge_due(sensor) { _ = @tick() }
  }

  @printer.inject(fault)
}

// The faults strike close together or far apart, on a worn printer, and some operators resume
// without opening anything.
fn weather(paper: Paper, seed: Int, faults: [Fault]) {
  var rng = random.new(seed), bench = Bench.new(paper, [3, 4, 1, 6]), unmended = List<Fault>()
  bench.printer.wear_out(seed)
  for _ in 0..6 {
    bench.run_for(rng.below(if rng.chance(0.5) { 40 } else { 3000 }))
    fault = faults[rng.below(faults.size)]
    if not audit.would_hide_double_feed(fault, unmended) {
      bench.inject_between_edges(fault)
      unmended.push(fault)
    }

    if bench.driver.jam() is some(jam) {
      bench.attend(jam, is_careless: rng.chance(0.3))
      unmended.clear()
    }
  }

  while bench.run() == :jammed { bench.attend(bench.run_to_jam(), is_careless: false) }
  bench.expect_to_finish()
}

fn Bench.attend(edit self, jam: Jam, is_careless: Bool) {
  expect @printer.output[..jam.delivered_sheets] == @wanted[..jam.delivered_sheets]

  // A sheet that the sweep missed can take a new one's place, and no sensor could tell them apart.
  if not @has_sweep_missed { @expect_true_list(jam) }
  if is_careless {
    @printer.clear_jam(Jam {
      ..jam,
      alarms: [],
      remove: jam.remove.map(listed => Removal { ..listed, sections: printer.no_sections }),
    })
  } else {
    @printer.clear_jam(jam)
  }

  @resume_with_least_effort()
}

test "several faults at once harm nothing, and each list is true" (paper: Paper, seed: Int) {
  set_time_limit(120s)
  weather(paper, seed, every_fault())
}

test "so do faults among slips that raise no alarm" (paper: Paper, seed: Int) {
  set_time_limit(120s)
  var faults = every_fault()
  for section in Section.all {
    for distance in 1..=8 { faults.push(:slip(section, distance)) }
  }

  weather(paper, seed, faults)
}

test "the list names every section whose sensor shows paper" (paper: Paper, seed: Int) {
  set_time_limit(120s)
  var rng = random.new(seed), bench = Bench.new(paper, [12])
  bench.run_for(rng.below(5000))
  if rng.chance(0.5) { bench.driver = Driver.new(paper) }

  // They all strike in the same tick.
  faults = every_fault()
  for _ in 0..rng.below(9) { bench.printer.inject(faults[rng.below(faults.size)]) }

  loop {
    covered = with Printer = edit bench.printer { Printer.covered() }
    if bench.tick() == :idle { return }
    jam = bench.driver.jam() else continue
    for sensor in covered.list() {
      // This driver has no use for the bin.
      expect sensor == :bin or jam.sections_to_open().has(sensor.section)
    }

    return
  }
}

// A long search found this: the sheet used to be swept into the output tray, and printed again too.
test "a sheet that's left behind doesn't get out past two blind sensors" {
  var bench = Bench.new(:legal, [3, 4, 1, 6])
  bench.printer.wear_out(11279)
  faults: List<(Int, Fault)> = [
    (1835, :stall(:feed)),
    (1862, :slip(:exit, 694)),
    (2853, :flicker(:registration)),
    (5065, :misfeed),
    (5081, :blind_sensor(:fuser)),
    (5097, :blind_sensor(:exit)),
  ]

  for (time, fault) in faults {
    bench.run_for(time - bench.printer.ticks)
    bench.printer.inject(fault)
    if fault == :misfeed { bench.attend(bench.run_to_jam(), is_careless: true) }
  }

  bench.attend(bench.run_to_jam(), is_careless: false)
  bench.expect_to_finish()
}
