// The diverter and the reject bin, apart from running paper out.

import paperpath { Alarm, Driver }
import ../printer { Controls, Paper, Printer }
import ../simulator { Fault, Printed, Simulator }
import ./audit { falsehoods }
import ./bench { Bench, expect_to_finish, finish_after }
import ./timings { a4_landing }

test "a driver that isn't unattended never uses the bin, and ignores the bin sensor" {
  var bench = Bench.new(:a4, [4])
  bench.machine.inject(each(Fault.blocked_sensor(:bin), Fault.flicker(:bin)))
  while bench.tick() == :busy { expect bench.machine.controls.diverter != :to_bin }
  expect_to_finish(edit bench)
}

test "an unattended driver is as fast as any other" {
  (paper, limit) = (each(Paper.all), each(2, 4))
  var attended = Bench.new(paper, [7, 4], limit)
  var unattended = Bench.new(paper, [7, 4], limit, is_unattended: true)
  expect_to_finish(edit attended)
  expect_to_finish(edit unattended)
  expect unattended.pickup_times == attended.pickup_times
  expect unattended.machine.ticks == attended.machine.ticks
}

fn left_toward_bin(pages: Int, is_unattended: Bool = true, paper: Paper = :a4) -> Bench {
  var bench = Bench.new(paper, [pages], is_unattended: is_unattended)
  with Printer = edit bench.machine { Printer.drive(Controls { diverter: :to_bin }) }
  bench
}

test "a diverter that was left toward the bin is turned before the first sheet gets there" {
  var bench = left_toward_bin(4, is_unattended: each(true, false), paper: each(Paper.all))
  expect_to_finish(edit bench)
  expect bench.machine.bin == []
}

// A driver that isn't unattended takes over the printer, and has no documents yet.
fn Bench.taken_over(self) -> Bench {
  Bench { paper: @paper, driver: Driver.new(@paper), machine: @machine }
}

fn Bench.expect_to_print_past_bin(edit self) {
  @submit(2)
  expect_to_finish(edit self)
  expect @machine.bin == [Printed {}, Printed {}]
}

test "a driver that isn't unattended prints to the output tray after a run-out and a cancel" {
  var bench = Bench.unattended(:a4, [2])
  bench.machine = Simulator.new(:a4, 2)
  bench.machine.inject(:double_feed(0))
  expect bench.run() == :out_of_paper
  bench.cancel(0)
  bench.machine.load_paper(9)
  bench = bench.taken_over()
  bench.expect_to_print_past_bin()
}

test "a driver that isn't unattended prints to the output tray after a run-out and a restart" {
  var bench = Bench.unattended(:a4, [2])
  bench.machine.inject(:double_feed(0))
  bench.run_for(2500)
  bench = bench.taken_over()
  expect bench.run_until_idle()
  expect bench.machine.output == []
  bench.expect_to_print_past_bin()
}

test "a sheet that lands in the bin stops everything, and its line says where it may be" {
  var bench = left_toward_bin(4)
  bench.machine.inject(:stuck_diverter)
  while bench.machine.bin.is_empty() { expect bench.tick() == :busy }
  expect bench.tick() == :jammed

  var jam = bench.run_to_jam()
  expect jam.delivered_sheets == 0 and falsehoods(jam, bench.machine, bench.wanted) == []
  expect jam.remove.map(listed => listed.may_be_in_bin) == [true, false]
  expect jam.text() == """
    Jam: unexpected pulse at the bin sensor.
    Open and empty: engine, loop, exit.
    Remove sheet 1 of document 0 (pages 1 and 2): engine, exit, or on top of the output tray. It may be in the bin, where it can stay.
    Remove sheet 2 of document 0 (pages 3 and 4): engine, loop.
    """

  // The audit would notice if it didn't.
  jam.remove[0].may_be_in_bin = false
  expect falsehoods(jam, bench.machine, bench.wanted) == [:wrong_place(0)]
  finish_after(edit bench, jam)
  expect bench.machine.bin == bench.wanted[..1]
}

test "a sheet in the bin isn't confirmed, even if the tray sensor fakes its landing" {
  var bench = left_toward_bin(2)
  bench.machine.inject(:stuck_diverter)
  bench.run_to_mark(a4_landing + each(-12, -1, 0))
  bench.machine.inject(:flicker(:tray))
  jam = bench.run_to_jam()
  expect jam.delivered_sheets == 0 and jam.remove[0].may_be_in_bin
  finish_after(edit bench, jam)
}

test "a bin sensor that's stuck on doesn't refuse a resume, but jams again" {
  var bench = Bench.unattended(:a4, [2])
  bench.machine.inject(:blocked_sensor(:bin))
  bench.run_for(10)
  expect bench.run_to_jam().alarms == [Alarm { sensor: :bin, symptom: :unexpected }]
  bench.resume()
  expect bench.tick() == :jammed
  finish_after(edit bench, bench.run_to_jam())
}

// These two are among the limits in README.md.
test "a sheet that goes to the bin unnoticed is printed again, but its line doesn't say where it is" {
  is_unattended = each(true, false)
  var bench = left_toward_bin(2, is_unattended)
  bench.machine.inject(:stuck_diverter)
  if is_unattended { bench.machine.inject(:blind_sensor(:bin)) }
  jam = bench.run_to_jam()
  expect jam.alarms == [Alarm { sensor: :tray, symptom: :late }]
  expect falsehoods(jam, bench.machine, bench.wanted) == [:wrong_place(0)]
  finish_after(edit bench, jam)
}

test "a sheet that goes to the bin unnoticed is confirmed if the tray sensor fakes its landing" {
  var bench = left_toward_bin(2)
  bench.machine.inject(:stuck_diverter)
  bench.machine.inject(:blind_sensor(:bin))
  bench.run_to_mark(a4_landing)
  bench.machine.inject(:flicker(:tray))
  expect bench.run() == :idle and bench.machine.output == []
}
