// Breaks the printer in every way, at every stage of a job, and checks each of the driver's lists
// against where the sheets really are.

import paperpath { Driver, Jam, Removal }
import random
import ../printer { Paper, Section, Sensor }
import ../simulator { Fault }
import ./audit { label, labels }
import ./bench { Bench, expect_to_finish }
import ./timings { a4_beat, a4_landing }

fn Bench.expect_true_list(self, jam: Jam) {
  if not @waits.has_missed { expect audit.falsehoods(jam, @machine, @wanted) == [] }
}

// Expects the list to be true, and following it to leave nothing behind.
fn Bench.recover(edit self, jam: Jam) {
  @expect_true_list(jam)
  @follow(jam)
  expect @machine.sheets_in_path() == []
  expect @machine.output == @wanted[..jam.delivered_sheets]
  @renderer.rendered.clear()
}

fn every_fault() -> List<Fault> {
  var faults: List<Fault> = [:misfeed, :stuck_gate]
  for overhang in [0, 9, 11, 90] { faults.push(:double_feed(overhang)) }
  for section in Section.all {
    faults.extend([:stall(section), :slip(section, 9), :slip(section, 60), :slip(section, a4_beat)])
  }

  for sensor in Sensor.all {
    faults.extend([:blind_sensor(sensor), :blocked_sensor(sensor), :flicker(sensor)])
  }

  faults + [:stuck_diverter]
}

fn survive(paper: Paper, mark: Int, fault: Fault, is_unattended: Bool) {
  var bench = Bench.new(paper, [3, 4, 4], is_unattended: is_unattended)
  bench.run_to_mark(mark)
  bench.machine.inject(fault)
  if bench.run() == :jammed {
    jam = bench.run_to_jam()
    bench.recover(jam)
    expect_to_finish(edit bench)

    // What was rendered afterward is just the pages of the sheets that weren't confirmed.
    expect bench.renderer.rendered.map(page => label(page.document, page.number))
      == bench.wanted[jam.delivered_sheets..].flat_map(labels)
  }

  expect_to_finish(edit bench)
}

test "any one fault leaves the output right, and harms no other sheet" {
  set_time_limit(120s)
  (paper, is_unattended) = (each(Paper.all), each(false, true))
  for count, fault in every_fault() {
    for mark in 1 + 7 * count..4000 by 997 { survive(paper, mark, fault, is_unattended) }
  }
}

test "an exit or tray sensor's fault around a landing leaves the output right" {
  set_time_limit(120s)
  sensor = each(Sensor.exit, Sensor.tray)
  fault: Fault =
    each(Fault.blind_sensor(sensor), Fault.blocked_sensor(sensor), Fault.flicker(sensor))
  is_unattended = each(false, true)
  for mark in a4_landing - 14..=a4_landing + 22 { survive(:a4, mark, fault, is_unattended) }
}

// The second pickup fails, and another fault strikes this many ticks into its run-out.
fn survive_run_out(paper: Paper, cause: Fault, delay: Int, fault: Fault) {
  var bench = Bench.unattended(paper, [2, 3])
  bench.run_to_mark(200)
  bench.machine.inject(cause)
  while bench.driver.delivered_sheets() == 0 { _ = bench.tick() }
  bench.run_for(delay)
  bench.machine.inject(fault)
  expect bench.run_attended_by((edit attended, jam) => attended.recover(jam))
  expect_to_finish(edit bench)
}

test "any one fault during a run-out leaves the output right" {
  set_time_limit(120s)
  paper = each(Paper.all)
  cause = each(Fault.misfeed, Fault.slip(:feed, 100), Fault.double_feed(60))
  for count, fault in every_fault() {
    for delay in 7 * count..1200 by 401 { survive_run_out(paper, cause, delay, fault) }
  }
}

test "a sensor's fault around a pair's landing in the bin leaves the output right" {
  set_time_limit(120s)
  sensor = each(Sensor.exit, Sensor.tray, Sensor.bin)
  fault: Fault =
    each(Fault.blind_sensor(sensor), Fault.blocked_sensor(sensor), Fault.flicker(sensor))
  for delay in 987 - 14..=987 + 22 { survive_run_out(:a4, :double_feed(0), delay, fault) }
}

// A sensor that fails just as an edge is due fakes that edge, and no driver could tell it from a
// real one. So such a fault waits here, and fooled_sensors.tests has that case.
fn Bench.inject_between_edges(edit self, fault: Fault) {
  if fault is :blind_sensor(sensor) | :blocked_sensor(sensor) | :flicker(sensor) {
    // An edge may be 24 ticks late, or 6 early on the next tick.
    while @is_near_edge(sensor, early: 7, late: 24) { _ = @tick() }
  }

  @machine.inject(fault)
}

// Queues another document for each that's cancelled, so that the job doesn't run dry.
fn Bench.swap_document(edit self, edit rng: random.Rng) {
  if @cancel_at_random(edit rng, among: 3) { @submit(rng.between(1, 4)) }
}

// The faults strike close together or far apart, on a worn printer, and some operators resume
// without opening anything.
fn weather(
  paper: Paper,
  seed: Int,
  faults: [Fault],
  is_unattended: Bool = false,
  has_cancels: Bool = false,
) {
  var rng = random.new(seed), unmended = List<Fault>()
  var bench = Bench.new(paper, [3, 4, 1, 6], is_unattended: is_unattended)
  bench.machine.wear_out(seed)
  for _ in 0..6 {
    bench.run_for(rng.below(if rng.chance(0.5) { 40 } else { 3000 }))
    fault = faults[rng.below(faults.size)]
    delivered = bench.driver.delivered_sheets()
    is_beyond_limits = audit.would_hide_double_feed(fault, unmended)
      or (is_unattended and audit.would_fake_bin_landing(fault, unmended, bench.machine, delivered))
    if not is_beyond_limits {
      bench.inject_between_edges(fault)
      unmended.push(fault)
    }

    if has_cancels { bench.swap_document(edit rng) }
    if bench.driver.jam() is some(jam) {
      bench.attend(jam, is_careless: rng.chance(0.3), unmended: unmended)
      unmended.clear()
      if has_cancels { bench.swap_document(edit rng) }
    }
  }

  // An unattended driver can be idle for a tick before it jams.
  _ = bench.tick()
  expect bench.run_attended_by((edit attended, jam) => {
    attended.attend(jam, is_careless: false, unmended: unmended)
    unmended.clear()
  })

  expect_to_finish(edit bench)
}

fn Bench.attend(edit self, jam: Jam, is_careless: Bool, unmended: [Fault] = []) {
  expect @machine.output[..jam.delivered_sheets] == @wanted[..jam.delivered_sheets]

  // A sheet that the empty run missed can take a new one's place, and no sensor could tell.
  if not @has_empty_run_missed and not audit.has_binned_unseen(jam, @machine, unmended) {
    @expect_true_list(jam)
  }

  if is_careless {
    @machine.clear_jam(Jam {
      ..jam,
      alarms: [],
      remove: jam.remove.map(listed => Removal { ..listed, sections: printer.no_sections }),
    })
  } else {
    @machine.clear_jam(jam)
  }

  @resume_with_least_effort()
}

test "several faults at once harm nothing, and each list is true" (paper: Paper, seed: Int) {
  set_time_limit(120s)
  weather(paper, seed, every_fault())
}

test "several faults among small slips harm nothing" (paper: Paper, seed: Int) {
  set_time_limit(120s)
  var faults = every_fault()
  for section in Section.all {
    for distance in 1..=8 { faults.push(:slip(section, distance)) }
  }

  weather(paper, seed, faults)
}

// Most of the faults start a run-out or bear on one.
fn unattended_faults() -> List<Fault> {
  var faults = every_fault()
  for _ in 0..4 {
    faults.extend([:misfeed, :misfeed, :slip(:feed, 100), :double_feed(0), :double_feed(40)])
    faults.extend([:stuck_diverter, :blind_sensor(:bin), :flicker(:bin), :blind_sensor(:tray)])
  }

  faults
}

test "several faults harm nothing with an unattended driver" (paper: Paper, seed: Int) {
  set_time_limit(120s)
  weather(paper, seed, every_fault(), is_unattended: true)
  weather(paper, seed, unattended_faults(), is_unattended: true)
}

test "several faults among cancels harm nothing" (paper: Paper, seed: Int) {
  set_time_limit(120s)
  weather(paper, seed, every_fault(), has_cancels: true)
  weather(paper, seed, unattended_faults(), is_unattended: true, has_cancels: true)
}

test "the list names every section whose sensor shows paper" (paper: Paper, seed: Int) {
  set_time_limit(120s)
  is_unattended = each(false, true)
  var rng = random.new(seed), bench = Bench.new(paper, [12], is_unattended: is_unattended)
  bench.run_for(rng.below(5000))
  if rng.chance(0.5) {
    bench.driver = Driver.new(paper, is_unattended: is_unattended)
  }

  // They all strike in the same tick.
  faults = every_fault()
  for _ in 0..rng.below(9) { bench.machine.inject(faults[rng.below(faults.size)]) }

  loop {
    covered = bench.reading()
    if bench.tick() == :idle { return }
    jam = bench.driver.jam() else continue
    for sensor in covered.list() {
      is_ignored = sensor == :bin and not is_unattended
      expect is_ignored or jam.sections_to_open().has(sensor.section)
    }

    return
  }
}

// A long search found this: the sheet used to be run into the output tray, and printed again too.
test "a sheet that's left behind doesn't get out past two blind sensors" {
  var bench = Bench.new(:legal, [3, 4, 1, 6])
  bench.machine.wear_out(11279)
  faults: List<(Int, Fault)> = [
    (1835, :stall(:feed)),
    (1862, :slip(:exit, a4_beat)),
    (2853, :flicker(:registration)),
    (5065, :misfeed),
    (5081, :blind_sensor(:fuser)),
    (5097, :blind_sensor(:exit)),
  ]

  for (time, fault) in faults {
    bench.run_for(time - bench.machine.ticks)
    bench.machine.inject(fault)
    if fault == :misfeed { bench.attend(bench.run_to_jam(), is_careless: true) }
  }

  bench.attend(bench.run_to_jam(), is_careless: false)
  expect_to_finish(edit bench)
}
