// A program restarts by the steps in README.md. slow/restarts.stet tries that at every tick.

import paperpath { Alarm, Driver, Page, Renderer }
import ../printer { Paper, Printer }
import ../simulator { Fault, Mistake }
import ./audit { label, sheets_of }
import ./rig { Rig }

fn Rig.run_for(edit self, ticks: Int) {
  for _ in 0..ticks { _ = @attend_and_tick() }
}

// The longest of these jobs is over by then.
type Tick = Int where 0 <= it <= 12_000

test "after a restart at any tick, each document comes out once" (
  paper: Paper,
  tick: Tick,
  was_unattended: Bool,
  is_unattended: Bool,
) {
  set_time_limit(120s)
  var rig = Rig.new(paper, [2, 4, 3], was_unattended)
  for fault in each<List<Fault>>([], [:double_feed(0)], [:blind_sensor(:tray)]) {
    rig.machine.inject(fault)
  }

  rig.run_for(tick)
  rig.restart(is_unattended)
  expect rig.finish() is none and rig.machine.output.size == 5
}

test "the first sheet of an unfinished document is taken off, and printed again" {
  var rig = Rig.new(:a4, [4], is_unattended: false)
  rig.run_for(3500)
  expect rig.machine.output == sheets_of(0, 2)
  rig.restart(is_unattended: false)
  expect rig.machine.output == []
  expect rig.finish() is none and rig.machine.output == sheets_of(0, 4)
  expect rig.jams.map(jam => jam.alarms) == [[Alarm { sensor: :fuser, symptom: :unexpected }]]
}

test "so is a sheet that a lost list had as maybe on the output tray" {
  var rig = Rig.new(:a4, [2], is_unattended: false)
  rig.machine.inject(:blind_sensor(:tray))
  while rig.tick() != :jammed {}
  expect rig.driver.jam() is some(jam) and jam.remove[0].may_be_in_output_tray
  rig.restart(each(false, true))
  expect rig.finish() is none
}

test "a cancelled document stays out, whether or not the finished count had passed over it" {
  var rig = Rig.new(:a4, [2, 4, 3], is_unattended: false)
  rig.driver.cancel(1)
  rig.leave_out(1)
  rig.run_for(each(3000, 4200))
  rig.restart(is_unattended: false)
  expect rig.finish() is none and rig.machine.output == sheets_of(0, 2) + sheets_of(2, 3)
}

test "a restart gets rid of a document that always jams on a later sheet" {
  var rig = Rig.new(:a4, [2, 4, 3], is_unattended: false)
  while rig.machine.pickups < 2 { _ = rig.tick() }
  for _ in 0..3 {
    rig.machine.inject(:misfeed)
    while rig.tick() != :jammed {}
    _ = rig.attend_and_tick()
    expect rig.driver.delivered_sheets() == 2
    expect rig.driver.cancel(1) fails :too_late
  }

  rig.leave_out(1)
  rig.restart(is_unattended: false)
  expect rig.finish() is none and rig.machine.output == sheets_of(0, 2) + sheets_of(2, 3)
}

// Never finishes a document's third page.
type Stumped {}

Stumped is Renderer {
  fn render(self, page: Page, edit image: List<u8>) -> Bool {
    image = label(page.document, page.number)
    page.number != 3
  }
}

test "it gets rid of one whose later page is never rendered" {
  var rig = Rig.new(:a4, [4, 2], is_unattended: false)
  with Printer = edit rig.machine, Renderer = Stumped {} {
    for _ in 0..20_000 { expect rig.driver.tick() == :busy }
  }

  expect rig.driver.delivered_sheets() == 1
  expect rig.driver.cancel(0) fails :too_late
  rig.leave_out(0)
  rig.restart(is_unattended: false)
  expect rig.finish() is none and rig.machine.output == sheets_of(1, 2)
}

// This is one of the limits in README.md.
test "a new driver can wreck a sheet that it finds under a silent fuser sensor, but prints it again" {
  // The sheet is just entering the flipper, or the exit.
  (tick, mistake) = each((1115, Mistake.tear), (2850, Mistake.caught_in_gate))
  var rig = Rig.new(:a4, [2], is_unattended: false)
  rig.run_for(tick)
  rig.machine.inject(:blind_sensor(:fuser))
  rig.restart(is_unattended: false)
  expect rig.run_until_idle() and rig.machine.output == rig.wanted
  expect rig.machine.mistakes.first() == mistake
}

// This is the risk that README.md gives.
test "without the steps, an unfinished document's first sheet is in the tray twice" {
  var rig = Rig.new(:a4, [4], is_unattended: false)
  rig.run_for(3500)
  rig.driver = Driver.new(:a4)
  _ = rig.driver.submit(4)
  expect rig.run_until_idle() and rig.machine.output == sheets_of(0, 2) + sheets_of(0, 4)
}
