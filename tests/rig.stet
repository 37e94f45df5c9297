// A job on a simulated printer, with an operator who clears each jam by its list. Unlike a Bench,
// it reports what went wrong and doesn't `expect`, so that scripts can use it too.

import paperpath { Driver, Jam, Page, Renderer, Status }
import ../printer { Paper, Printer }
import ../simulator { Printed, Simulator }
import ./audit { label }

// A new driver numbers its documents from 0, so this has the numbers that they had at first.
pub data Labeler { first_numbers: List<Int> = [] }

pub Labeler is Renderer {
  fn render(self, page: Page, edit image: List<u8>) -> Bool {
    image.extend(label(@first_number(page.document), page.number))
    true
  }
}

fn Labeler.first_number(self, document: Int) -> Int {
  if @first_numbers.is_empty() { document } else { @first_numbers[document] }
}

pub data Rig {
  paper: Paper,
  page_counts: List<Int>,
  driver: Driver,
  machine: Simulator,
  labeler: Labeler = Labeler {},
  // What the output tray should end up with, worked out from the page counts alone.
  wanted: List<Printed> = [],
  left_out: List<Int> = [],
  jams: List<Jam> = [],
}

pub fn Rig.new(paper: Paper, page_counts: [Int], is_unattended: Bool) -> Rig {
  var rig = Rig {
    paper,
    page_counts: copy page_counts,
    driver: Driver.new(paper, is_unattended: is_unattended),
    machine: Simulator.new(paper, 9999),
  }

  for pages in page_counts {
    rig.wanted.append(audit.sheets_of(rig.driver.submit(pages), pages))
  }

  rig
}

pub fn Rig.tick(edit self) -> Status {
  with Printer = edit @machine, Renderer = edit @labeler { @driver.tick() }
}

// Clears any jam first, so a jam that the tick ends with is still there.
pub fn Rig.attend_and_tick(edit self) -> Status {
  if @driver.jam() is some(jam) {
    @machine.clear_jam(jam)
    @jams.push(jam)
    with Printer = edit @machine { @driver.resume() }
  }

  @tick()
}

// Runs until the driver is idle, and says whether it got there.
pub fn Rig.run_until_idle(edit self) -> Bool {
  for _ in 0..100_000 {
    if @attend_and_tick() == :idle { return true }
  }

  false
}

// The program records that a document is cancelled, or given up on.
pub fn Rig.leave_out(edit self, document: Int) {
  @left_out.push(document)
  @wanted.retain(printed => not audit.is_of(printed, document))
}

// Replaces the first driver, by the three steps in README.md.
pub fn Rig.restart(edit self, is_unattended: Bool) {
  finished = @driver.finished_documents()
  @driver = Driver.new(@paper, is_unattended: is_unattended)
  if not @run_until_idle() { panic("a new driver with no documents gets to be idle") }

  // The operator goes by what's printed on the paper.
  done = List.filled_by(finished, document => document)
  last_to_stay =
    @machine.output.find_last_where(printed => done.any(document => audit.is_of(printed, document)))
  @machine.trim_output(if last_to_stay is some(index) { index + 1 } else { 0 })

  for document in finished..@page_counts.size {
    if @left_out.has(document) { continue }
    _ = @driver.submit(@page_counts[document])
    @labeler.first_numbers.push(document)
  }
}

pub type Trouble = harm | never_idle | wrong_output | paper_left_in_path

pub fn Rig.finish(edit self) -> Trouble? {
  is_idle = @run_until_idle()
  if not @machine.mistakes.is_empty() { return :harm }
  if not is_idle { return :never_idle }
  if @machine.output != @wanted { return :wrong_output }
  if @machine.sheets_in_path().is_empty() { none } else { :paper_left_in_path }
}
