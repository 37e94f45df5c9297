// A driver, a simulated printer and a renderer, wired together, with an operator to clear the jams.
// The tests and the scripts both use it. The helpers that `expect` are in bench.tests.

import paperpath { CannotResume, Driver, Jam, Page, Renderer, Status }
import random
import ../driver/route { Checkpoint }
import ../printer { Paper, Printer, Sensor, Sensors }
import ../simulator { Fault, Printed, Simulator }
import ./audit { Waits, label }

// Draws each page as its label, at the end of whatever the buffer has.
pub type Labeler {
  pub ticks_per_page: Int = 1,
  pub rendered: List<Page> = [],
  spent: Int = 0,
  // The documents that are cancelled or given up on.
  left_out: List<Int> = [],
  // After a restart the driver numbers its documents from 0, so this has their numbers from before.
  first_numbers: List<Int> = [],
}

pub Labeler is Renderer {
  fn render(edit self, page: Page, edit image: List<u8>) -> Bool {
    document = if @first_numbers.is_empty() { page.document } else { @first_numbers[page.document] }
    if @left_out.has(document) {
      panic("document {document} is rendered after it was left out")
    }

    @spent += 1
    if @spent < @ticks_per_page { return false }
    @spent = 0
    @rendered.push(page)
    image.extend(label(document, page.number))
    true
  }
}

pub data Bench {
  paper: Paper,
  driver: Driver,
  machine: Simulator,
  renderer: Labeler = Labeler {},
  // Those of the documents that have been submitted, by their numbers.
  page_counts: List<Int> = [],
  // What the output tray should end up with, worked out from the page counts alone.
  wanted: List<Printed> = [],
  // The printer's tick count before each pickup.
  pickup_times: List<Int> = [],
  // The lists that the operator has followed.
  jams: List<Jam> = [],
  // Whether printing has restarted with a sheet from before the last jam still in the path.
  has_empty_run_missed: Bool = false,
  waits: Waits = Waits {},
}

pub fn Bench.new(
  paper: Paper,
  page_counts: [Int],
  image_limit: Int = 4,
  is_unattended: Bool = false,
) -> Bench {
  var bench = Bench {
    paper,
    driver: Driver.new(paper, image_limit, is_unattended),
    machine: Simulator.new(paper, 9999),
  }

  for pages in page_counts { bench.submit(pages) }
  bench
}

pub fn Bench.unattended(paper: Paper, page_counts: [Int]) -> Bench {
  Bench.new(paper, page_counts, is_unattended: true)
}

pub fn Bench.submit(edit self, pages: Int) {
  document = @driver.submit(pages)
  if document != @page_counts.size { panic("document {@page_counts.size} got number {document}") }
  @page_counts.push(pages)
  @wanted.append(audit.sheets_of(document, pages))
}

pub fn Bench.cancel(edit self, document: Int) {
  jam = @driver.jam()
  @driver.cancel(document)
  if @driver.jam() != jam { panic("cancelling document {document} changed the list") }
  @leave_out(document)
}

// Tries to cancel one of the first few unfinished documents, and says whether that worked.
pub fn Bench.cancel_at_random(edit self, edit rng: random.Rng, among: Int) -> Bool {
  @cancel(@driver.finished_documents() + rng.below(among)) catch _ { return false }
  true
}

// The program records that a document is cancelled, or given up on.
pub fn Bench.leave_out(edit self, document: Int) {
  @renderer.left_out.push(document)
  @wanted.retain(printed => not audit.is_of(printed, document))
}

pub fn Bench.tick(edit self) -> Status {
  status = with Printer = edit @machine, Renderer = edit @renderer { @driver.tick() }
  if @machine.controls.pickup {
    @pickup_times.push(@machine.ticks - 1)
    if @machine.sheets_in_path().any(lying => lying.is_left_behind) { @has_empty_run_missed = true }
    @waits.note_pickup(@machine, @driver.counts())
  }

  status
}

// What the sensors show now.
pub fn Bench.reading(edit self) -> Sensors {
  with Printer = edit @machine { Printer.covered() }
}

// Whether it's now at most this many ticks before or after a sheet's edge at this sensor, by that
// sheet's timetable.
pub fn Bench.is_near_edge(self, sensor: Sensor, early: Int, late: Int) -> Bool {
  Checkpoint.all.any(checkpoint => {
    marks = [checkpoint.arrival(@paper), checkpoint.departure(@paper)]
    checkpoint.sensor == sensor
      and @pickup_times.any(
        time => marks.any(mark => -early <= @machine.ticks - time - mark <= late)
      )
  })
}

pub fn Bench.run_for(edit self, ticks: Int) {
  for _ in 0..ticks { _ = @tick() }
}

// Runs until the driver has finished or needs help.
pub fn Bench.run(edit self) -> Status {
  loop {
    status = @tick()
    if status is not :busy | :stopping { return status }
    if @machine.ticks >= 1_000_000 { panic("the driver is still {status} after a million ticks") }
  }
}

pub fn Bench.run_to_jam(edit self) -> Jam {
  status = @run()
  if status != :jammed { panic("the driver is {status}, and should have jammed") }
  @driver.jam() else panic("a driver that's jammed has a list")
}

// Runs until the first sheet has moved this far.
pub fn Bench.run_to_mark(edit self, mark: Int) {
  while not @machine.controls.pickup { _ = @tick() }
  @run_for(mark - 1)
}

// Runs until the printer's count of ticks is this, and then injects the fault.
pub fn Bench.inject_at_tick(edit self, tick: Int, fault: Fault) {
  @run_for(tick - @machine.ticks)
  @machine.inject(fault)
}

// Runs until this pickup, from 1, is the next, and then injects the fault.
pub fn Bench.inject_at_pickup(edit self, pickup: Int, fault: Fault) {
  while @machine.pickups < pickup - 1 {
    status = @tick()
    if status is not :busy | :stopping { panic("the driver is {status} before pickup {pickup}") }
  }

  @machine.inject(fault)
}

pub fn Bench.resume(edit self) {
  with Printer = edit @machine { @driver.resume() }
  (@has_empty_run_missed, @waits.has_missed) = (false, false)
}

// Empties a section only when the driver refuses to resume with paper in it.
pub fn Bench.resume_with_least_effort(edit self) {
  loop {
    @resume() catch :paper_at(sensor) {
      @machine.empty_section(sensor.section)
      continue
    }

    return
  }
}

// The operator does what the list says, and resumes.
pub fn Bench.follow(edit self, jam: Jam) {
  @machine.clear_jam(jam)
  @jams.push(jam)
  @resume()
}

// Clears any jam first, so a jam that the tick ends with is still there.
pub fn Bench.attend_and_tick(edit self) -> Status {
  if @driver.jam() is some(jam) { @follow(jam) }
  @tick()
}

// Runs until the driver is idle, and says whether it got there. `attend` is the operator, who has
// to clear each jam and resume.
pub fn Bench.run_attended_by(edit self, attend: fn(edit Bench, Jam) fails CannotResume) -> Bool {
  for _ in 0..100_000 {
    if @driver.jam() is some(jam) { attend(edit self, jam) }
    if @tick() == :idle { return true }
  }

  false
}

// The same, with an operator who just follows each list.
pub fn Bench.run_until_idle(edit self) -> Bool {
  @run_attended_by((edit bench, jam) => bench.follow(jam))
}

// Replaces the first driver, by the three steps in README.md.
pub fn Bench.restart(edit self, is_unattended: Bool) {
  finished = @driver.finished_documents()
  @driver = Driver.new(@paper, is_unattended: is_unattended)
  if not @run_until_idle() { panic("a new driver with no documents gets to be idle") }

  // The operator goes by what's printed on the paper.
  done = List.filled_by(finished, document => document)
  last_to_stay =
    @machine.output.find_last_where(printed => done.any(document => audit.is_of(printed, document)))
  @machine.trim_output(if last_to_stay is some(index) { index + 1 } else { 0 })

  for document in finished..@page_counts.size {
    if @renderer.left_out.has(document) { continue }
    _ = @driver.submit(@page_counts[document])
    @renderer.first_numbers.push(document)
  }
}

pub type Trouble = harm | never_idle | wrong_output | paper_left_in_path

// Runs through any jams to the end of the job, and says what went wrong.
pub fn Bench.finish(edit self) -> Trouble? {
  is_idle = @run_until_idle()
  if not @machine.mistakes.is_empty() { return :harm }
  if not is_idle { return :never_idle }
  if @machine.output != @wanted { return :wrong_output }
  if @machine.sheets_in_path().is_empty() { none } else { :paper_left_in_path }
}
