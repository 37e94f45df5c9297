// A job on a simulated printer, with an operator who clears each jam by its list. Unlike a Bench,
// it reports what went wrong and doesn't `expect`, so that scripts can use it too.

import paperpath { Driver, Page, Renderer, Status }
import ../printer { Paper, Printer }
import ../simulator { Printed, Simulator }
import ./audit { label }

pub data Labeler {}

pub Labeler is Renderer {
  fn render(self, page: Page, edit image: List<u8>) -> Bool {
    image.extend(label(page.document, page.number))
    true
  }
}

pub data Rig {
  driver: Driver,
  machine: Simulator,
  // What the output tray should end up with, worked out from the page counts alone.
  wanted: List<Printed> = [],
  jams: Int = 0,
}

pub fn Rig.new(paper: Paper, page_counts: [Int], is_unattended: Bool) -> Rig {
  var rig = Rig {
    driver: Driver.new(paper, is_unattended: is_unattended),
    machine: Simulator.new(paper, 9999),
  }

  for pages in page_counts {
    rig.wanted.append(audit.sheets_of(rig.driver.submit(pages), pages))
  }

  rig
}

pub fn Rig.tick(edit self) -> Status {
  with Printer = edit @machine, Renderer = Labeler {} { @driver.tick() }
}

// Runs until the driver is idle, and says whether it got there.
pub fn Rig.run_until_idle(edit self) -> Bool {
  for _ in 0..100_000 {
    if @tick() == :idle { return true }
    jam = @driver.jam() else continue
    @jams += 1
    @machine.clear_jam(jam)
    with Printer = edit @machine { @driver.resume() }
  }

  false
}

pub type Trouble = harm | never_idle | wrong_output | paper_left_in_path

pub fn Rig.finish(edit self) -> Trouble? {
  is_idle = @run_until_idle()
  if not @machine.mistakes.is_empty() { return :harm }
  if not is_idle { return :never_idle }
  if @machine.output != @wanted { return :wrong_output }
  if @machine.sheets_in_path().is_empty() { none } else { :paper_left_in_path }
}
