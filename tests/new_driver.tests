// A program that restarts in the middle of a job makes a new driver, which knows nothing of the
// paper in the path. These test how it takes over, and then the steps for a restart in README.md.
// slow/restarts.stet tries those steps at every tick.

import paperpath { Alarm, Driver, Page, Renderer }
import ../printer { Controls, Paper, Printer }
import ../simulator { Fault, Mistake, Printed }
import ./audit { label, sheets_of }
import ./bench { Bench, finish_after }
import ./timings { a4_landing }

// By the last of these, the path has been full for a whole beat.
type Mark = Int where 1 <= it <= 4000

// Replaces the driver once the first sheet of a long job has moved this far.
fn take_over(paper: Paper, mark: Int, is_unattended: Bool = false) -> Bench {
  var bench = Bench.new(paper, [20])
  bench.run_to_mark(mark)
  bench.driver = Driver.new(paper, is_unattended: is_unattended)
  bench
}

test "a new driver names every section in which it sees paper" {
  var bench = take_over(:a4, 2402)
  expect bench.run_to_jam().sections_to_open() == [:feed, :engine, :flipper, :loop]
}

test "a new driver doesn't swing the gate on a sheet that's leaving" {
  var bench = take_over(:a4, 2402)
  _ = bench.run_to_jam()
  expect bench.machine.mistakes == []
}

test "a new driver harms nothing, and its lists alone clear the path" (paper: Paper, mark: Mark) {
  set_time_limit(120s)
  var bench = take_over(paper, mark, is_unattended: each(false, true))

  // A sheet that's landing at that very tick is stray paper to the new driver.
  is_landing = bench.reading().has(:tray)
  earlier = copy bench.machine.output[..bench.machine.output.size - Int(is_landing)]
  _ = bench.driver.submit(1)
  expect bench.run_until_idle()
  expect bench.machine.mistakes == []
  expect bench.machine.sheets_in_path() == []
  expect bench.machine.output == earlier + [Printed { front: label(0, 1) }]
}

test "a sheet that a new driver sees land is taken off as stray paper" {
  var bench = Bench.new(:a4, [2])
  bench.run_to_mark(each(2700, a4_landing))
  bench.machine.inject(:blind_sensor(:exit))
  bench.driver = Driver.new(:a4)
  _ = bench.driver.submit(2)
  finish_after(edit bench, bench.run_to_jam())
}

test "a new driver finds a sheet that an earlier one left behind" {
  var bench = Bench.new(:a4, [2])
  bench.run_to_mark(1300)
  bench.driver = Driver.new(:a4)
  jam = bench.run_to_jam()
  expect jam.sections_to_open() == [:loop] and jam.remove == []
}

test "a new driver moves nothing while it waits to see whether there's paper in the path" {
  // The first sheet is entering the flipper, or leaving through the gate.
  var bench = Bench.unattended(:a4, [20])
  bench.run_to_mark(each(700, 2402))
  bench.driver = Driver.new(:a4, is_unattended: true)
  expect bench.tick() == :busy and bench.machine.controls == Controls {}
  expect bench.tick() == :jammed and bench.machine.mistakes == []
}

fn Bench.attend_for(edit self, ticks: Int) {
  for _ in 0..ticks { _ = @attend_and_tick() }
}

// The longest of these jobs is over by then.
type Tick = Int where 0 <= it <= 12_000

test "after a restart at any tick, each document comes out once" (
  paper: Paper,
  tick: Tick,
  was_unattended: Bool,
  is_unattended: Bool,
) {
  set_time_limit(120s)
  var bench = Bench.new(paper, [2, 4, 3], is_unattended: was_unattended)
  for fault in each<List<Fault>>([], [:double_feed(0)], [:blind_sensor(:tray)]) {
    bench.machine.inject(fault)
  }

  bench.attend_for(tick)
  bench.restart(is_unattended)
  expect bench.finish() is none and bench.machine.output.size == 5
}

test "a restart takes off the first sheet of an unfinished document, and prints it again" {
  var bench = Bench.new(:a4, [4])
  bench.attend_for(3500)
  expect bench.machine.output == sheets_of(0, 2)
  bench.restart(is_unattended: false)
  expect bench.machine.output == []
  expect bench.finish() is none and bench.machine.output == sheets_of(0, 4)
  expect bench.jams.map(jam => jam.alarms) == [[Alarm { sensor: :fuser, symptom: :unexpected }]]
}

test "a restart takes off a sheet that the lost list had as maybe on the output tray" {
  var bench = Bench.new(:a4, [2])
  bench.machine.inject(:blind_sensor(:tray))
  while bench.tick() != :jammed {}
  expect bench.driver.jam() is some(jam) and jam.remove[0].may_be_in_output_tray
  bench.restart(each(false, true))
  expect bench.finish() is none
}

test "a restart leaves a cancelled document out, whether or not it counted as finished" {
  var bench = Bench.new(:a4, [2, 4, 3])
  bench.cancel(1)
  bench.attend_for(each(3000, 4200))
  bench.restart(is_unattended: false)
  expect bench.finish() is none and bench.machine.output == sheets_of(0, 2) + sheets_of(2, 3)
}

test "a restart gets rid of a document that always jams on a later sheet" {
  var bench = Bench.new(:a4, [2, 4, 3])
  while bench.machine.pickups < 2 { _ = bench.tick() }
  for _ in 0..3 {
    bench.machine.inject(:misfeed)
    while bench.tick() != :jammed {}
    _ = bench.attend_and_tick()
    expect bench.driver.delivered_sheets() == 2
    expect bench.driver.cancel(1) fails :too_late
  }

  bench.leave_out(1)
  bench.restart(is_unattended: false)
  expect bench.finish() is none and bench.machine.output == sheets_of(0, 2) + sheets_of(2, 3)
}

// Never finishes a document's third page.
type Stumped {}

Stumped is Renderer {
  fn render(self, page: Page, edit image: List<u8>) -> Bool {
    image = label(page.document, page.number)
    page.number != 3
  }
}

test "a restart gets rid of a document whose later page is never rendered" {
  var bench = Bench.new(:a4, [4, 2])
  with Printer = edit bench.machine, Renderer = Stumped {} {
    for _ in 0..20_000 { expect bench.driver.tick() == :busy }
  }

  expect bench.driver.delivered_sheets() == 1
  expect bench.driver.cancel(0) fails :too_late
  bench.leave_out(0)
  bench.restart(is_unattended: false)
  expect bench.finish() is none and bench.machine.output == sheets_of(1, 2)
}

// This is one of the limits in README.md.
test "a new driver can wreck a sheet that it finds under a silent fuser sensor, but prints it again" {
  // The sheet is just entering the flipper, or the exit.
  (tick, mistake) = each((1115, Mistake.tear), (2850, Mistake.caught_in_gate))
  var bench = Bench.new(:a4, [2])
  bench.attend_for(tick)
  bench.machine.inject(:blind_sensor(:fuser))
  bench.restart(is_unattended: false)
  expect bench.run_until_idle() and bench.machine.output == bench.wanted
  expect bench.machine.mistakes.first() == mistake
}

// This is the risk that README.md gives.
test "a restart without the steps leaves a document's first sheet in the tray twice" {
  var bench = Bench.new(:a4, [4])
  bench.attend_for(3500)
  bench.driver = Driver.new(:a4)
  _ = bench.driver.submit(4)
  expect bench.run_until_idle() and bench.machine.output == sheets_of(0, 2) + sheets_of(0, 4)
}

// This is why README.md has steps for a restart.
test "a sheet that has landed unconfirmed when the program restarts is on no list" {
  var bench = Bench.new(:a4, [2])
  bench.run_to_mark(a4_landing + 8)
  expect bench.driver.delivered_sheets() == 0
  bench.driver = Driver.new(:a4)
  _ = bench.driver.submit(2)
  expect bench.run() == :idle and bench.machine.output == bench.wanted + bench.wanted
}
