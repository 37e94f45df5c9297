// An unattended driver ignores a timing sensor that misreads for one tick.

import paperpath { Alarm, Counts }
import ../printer { Sensor }
import ../simulator { Fault }
import ./audit { falsehoods }
import ./bench { Bench, expect_jam_at, expect_to_finish, finish_after }
import ./timings { a4_landing, empty_run_ticks }

const timing_sensors: List<Sensor> = [:feed, :registration, :fuser, :flipper, :loop, :exit]

fn flickers(counts: Counts) -> List<(Sensor, Int)> {
  Sensor.all.map(sensor => (sensor, Int(counts.flickers_at(sensor)))).filter(pair => pair.1 > 0)
}

test "a flicker between edges changes nothing but its count, with or without paper there" {
  set_time_limit(120s)
  var plain = Bench.unattended(:a4, [8])
  expect_to_finish(edit plain)

  sensor = each(timing_sensors)
  for mark in 1..4880 by 131 {
    var bench = Bench.unattended(:a4, [8])
    bench.run_to_mark(mark)
    if bench.is_near_edge(sensor, early: 20, late: 20) { continue }
    bench.machine.inject(:flicker(sensor))
    expect bench.tick() == :busy and bench.machine.controls.running == printer.all_sections
    expect_to_finish(edit bench)
    expect bench.machine.ticks == plain.machine.ticks
    expect flickers(bench.driver.counts()) == [(sensor, 1)]
  }
}

test "a flicker at the start, in a stop, in a run-out or in a wait changes only its count" {
  (fault, sensor) = (each(Fault.misfeed, Fault.double_feed(0)), each(timing_sensors))
  var plain = Bench.unattended(:a4, [4]), bench = Bench.unattended(:a4, [4])
  plain.inject_at_pickup(2, fault)
  expect_to_finish(edit plain)

  // The first sheet is confirmed in tick 3307, and the run-out begins in the next.
  time = each(0, 1, 1500, 3306, 3307, 3308, 3400, 3812)
  while bench.machine.ticks <= max(time, empty_run_ticks) {
    if bench.machine.ticks == time { bench.machine.inject(:flicker(sensor)) }
    _ = bench.tick()
    if bench.machine.ticks == empty_run_ticks + 1 { bench.machine.inject(fault) }
  }

  expect_to_finish(edit bench)
  expect bench.machine.ticks == plain.machine.ticks
  expect flickers(bench.driver.counts()) == [(sensor, 1)]
}

// Returns the first alarm, and the ticks until the driver was no longer busy.
fn first_alarm(is_unattended: Bool, mark: Int, fault: Fault) -> (Alarm, Int) {
  var bench = Bench.new(:a4, [2], is_unattended: is_unattended)
  bench.run_to_mark(mark)
  bench.machine.inject(fault)
  while bench.tick() == :busy {}
  ticks = bench.machine.ticks
  jam = bench.run_to_jam()
  expect falsehoods(jam, bench.machine, bench.wanted) == [] and jam.alarms.size == 1
  expect bench.driver.counts() == Counts {}
  finish_after(edit bench, jam)
  (jam.alarms[0], ticks)
}

test "a change that lasts raises the usual alarm, one tick later" {
  (mark, fault, alarm) = each(
    (200, Fault.blocked_sensor(:loop), Alarm { sensor: :loop, symptom: :unexpected }),
    (1500, Fault.blind_sensor(:loop), Alarm { sensor: :loop, symptom: :short }),

    // These are one tick too early for an edge.
    (1427 - 7, Fault.blocked_sensor(:loop), Alarm { sensor: :loop, symptom: :unexpected }),
    (a4_landing - 7, Fault.blind_sensor(:exit), Alarm { sensor: :exit, symptom: :short }),
  )

  expect first_alarm(false, mark, fault) == (alarm, empty_run_ticks + mark + 1)
  expect first_alarm(true, mark, fault) == (alarm, empty_run_ticks + mark + 2)
}

test "a flicker that comes when an edge is due is taken for that edge" {
  var bench = Bench.unattended(:a4, [2])
  bench.run_to_mark(190 - 6)
  bench.machine.inject(:flicker(:registration))
  jam = bench.run_to_jam()
  expect jam.alarms == [Alarm { sensor: :registration, symptom: :short }]
  expect jam.remove[0].printed.size == 1
  finish_after(edit bench, jam)
}

test "the thickness, tray and bin sensors jam at once on a flicker" {
  fault = Fault.flicker(each(Sensor.thickness, Sensor.tray, Sensor.bin))
  expect first_alarm(true, 1000, fault).1 == empty_run_ticks + 1000 + 1
}

test "a resume keeps the count of flickers" {
  var bench = Bench.unattended(:a4, [2])
  for sensor in [Sensor.loop, Sensor.exit, Sensor.loop, Sensor.tray] {
    bench.run_for(2)
    bench.machine.inject(:flicker(sensor))
  }

  finish_after(edit bench, bench.run_to_jam())
  expect flickers(bench.driver.counts()) == [(:loop, 2), (:exit, 1)]
}

test "a list doesn't wait a tick for a sensor that shows paper" {
  var bench = Bench.unattended(:a4, [2])
  bench.machine.inject(:blocked_sensor(:loop))
  bench.machine.inject(:flicker(:tray))
  expect bench.tick() == :jammed
  expect bench.driver.jam()?.sections_to_open() == [:loop, :exit]
}

test "a change that lasts prevents a run-out, even if it comes with the double feed" {
  var bench = Bench.unattended(:a4, [2])
  bench.machine.inject(:double_feed(0))
  bench.run_to_mark(60)
  bench.machine.inject(:blocked_sensor(:loop))
  jam = bench.run_to_jam()
  expect jam.alarms.map(alarm => alarm.symptom) == [:double_feed, :unexpected]
  expect bench.driver.counts() == Counts {}
  finish_after(edit bench, jam)
}

test "flickers are counted one by one, even at two sensors at once or two ticks apart" {
  var bench = Bench.unattended(:a4, [2])
  bench.inject_at_tick(1000, :flicker(:loop))
  bench.inject_at_tick(1000, :flicker(:exit))
  bench.inject_at_tick(1002, :flicker(:loop))
  expect_to_finish(edit bench)
  expect bench.machine.ticks == 3308
  expect flickers(bench.driver.counts()) == [(:loop, 2), (:exit, 1)]
}

test "a change of two ticks is a jam, and isn't counted as a flicker" {
  var bench = Bench.unattended(:a4, [2])
  for tick in [1000, 1001] { bench.inject_at_tick(tick, :flicker(:loop)) }
  jam = expect_jam_at(edit bench, 1002)
  expect jam.alarms == [Alarm { sensor: :loop, symptom: :unexpected }]
  finish_after(edit bench, jam)
  expect bench.machine.ticks == 4310 and bench.driver.counts() == Counts {}
}

test "a flicker during a jam is counted, and leaves the list as it was" {
  var bench = Bench.unattended(:a4, [2])
  bench.machine.inject(:stall(:engine))
  jam = expect_jam_at(edit bench, 704)
  bench.inject_at_tick(1000, :flicker(:loop))
  bench.run_for(10)
  expect bench.driver.jam() == jam and flickers(bench.driver.counts()) == [(:loop, 1)]
  finish_after(edit bench, jam)
}
