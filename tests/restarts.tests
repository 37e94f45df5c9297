// A program restarts by the steps in README.md. slow/restarts.stet tries that at every tick.

import paperpath { Alarm, Driver, Page, Renderer }
import ../printer { Paper, Printer }
import ../simulator { Fault, Mistake }
import ./audit { label, sheets_of }
import ./bench { Bench }

fn Bench.attend_for(edit self, ticks: Int) {
  for _ in 0..ticks { _ = @attend_and_tick() }
}

// The longest of these jobs is over by then.
type Tick = Int where 0 <= it <= 12_000

test "after a restart at any tick, each document comes out once" (
  paper: Paper,
  tick: Tick,
  was_unattended: Bool,
  is_unattended: Bool,
) {
  set_time_limit(120s)
  var bench = Bench.new(paper, [2, 4, 3], is_unattended: was_unattended)
  for fault in each<List<Fault>>([], [:double_feed(0)], [:blind_sensor(:tray)]) {
    bench.machine.inject(fault)
  }

  bench.attend_for(tick)
  bench.restart(is_unattended)
  expect bench.finish() is none and bench.machine.output.size == 5
}

test "the first sheet of an unfinished document is taken off, and printed again" {
  var bench = Bench.new(:a4, [4])
  bench.attend_for(3500)
  expect bench.machine.output == sheets_of(0, 2)
  bench.restart(is_unattended: false)
  expect bench.machine.output == []
  expect bench.finish() is none and bench.machine.output == sheets_of(0, 4)
  expect bench.jams.map(jam => jam.alarms) == [[Alarm { sensor: :fuser, symptom: :unexpected }]]
}

test "so is a sheet that a lost list had as maybe on the output tray" {
  var bench = Bench.new(:a4, [2])
  bench.machine.inject(:blind_sensor(:tray))
  while bench.tick() != :jammed {}
  expect bench.driver.jam() is some(jam) and jam.remove[0].may_be_in_output_tray
  bench.restart(each(false, true))
  expect bench.finish() is none
}

test "a cancelled document stays out, whether or not the finished count had passed over it" {
  var bench = Bench.new(:a4, [2, 4, 3])
  bench.cancel(1)
  bench.attend_for(each(3000, 4200))
  bench.restart(is_unattended: false)
  expect bench.finish() is none and bench.machine.output == sheets_of(0, 2) + sheets_of(2, 3)
}

test "a restart gets rid of a document that always jams on a later sheet" {
  var bench = Bench.new(:a4, [2, 4, 3])
  while bench.machine.pickups < 2 { _ = bench.tick() }
  for _ in 0..3 {
    bench.machine.inject(:misfeed)
    while bench.tick() != :jammed {}
    _ = bench.attend_and_tick()
    expect bench.driver.delivered_sheets() == 2
    expect bench.driver.cancel(1) fails :too_late
  }

  bench.leave_out(1)
  bench.restart(is_unattended: false)
  expect bench.finish() is none and bench.machine.output == sheets_of(0, 2) + sheets_of(2, 3)
}

// Never finishes a document's third page.
type Stumped {}

Stumped is Renderer {
  fn render(self, page: Page, edit image: List<u8>) -> Bool {
    image = label(page.document, page.number)
    page.number != 3
  }
}

test "it gets rid of one whose later page is never rendered" {
  var bench = Bench.new(:a4, [4, 2])
  with Printer = edit bench.machine, Renderer = Stumped {} {
    for _ in 0..20_000 { expect bench.driver.tick() == :busy }
  }

  expect bench.driver.delivered_sheets() == 1
  expect bench.driver.cancel(0) fails :too_late
  bench.leave_out(0)
  bench.restart(is_unattended: false)
  expect bench.finish() is none and bench.machine.output == sheets_of(1, 2)
}

// This is one of the limits in README.md.
test "a new driver can wreck a sheet that it finds under a silent fuser sensor, but prints it again" {
  // The sheet is just entering the flipper, or the exit.
  (tick, mistake) = each((1115, Mistake.tear), (2850, Mistake.caught_in_gate))
  var bench = Bench.new(:a4, [2])
  bench.attend_for(tick)
  bench.machine.inject(:blind_sensor(:fuser))
  bench.restart(is_unattended: false)
  expect bench.run_until_idle() and bench.machine.output == bench.wanted
  expect bench.machine.mistakes.first() == mistake
}

// This is the risk that README.md gives.
test "without the steps, an unfinished document's first sheet is in the tray twice" {
  var bench = Bench.new(:a4, [4])
  bench.attend_for(3500)
  bench.driver = Driver.new(:a4)
  _ = bench.driver.submit(4)
  expect bench.run_until_idle() and bench.machine.output == sheets_of(0, 2) + sheets_of(0, 4)
}
