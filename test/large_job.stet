// Prints 5,000 documents on a worn printer that breaks about every 20 sheets, and checks every
// line of each list, that no sheet is harmed, and every page in the output tray. Then it does the
// same unattended, and once more with documents being cancelled.

import paperpath { Driver, Renderer }
import random
import ../printer { Printer, Section, Sensor }
import ../simulator { Fault, Printed, Simulator }
import ../tests/audit { Waits }
import ../tests/rig { Labeler }

const document_count = 5000

fn random_fault(edit rng: random.Rng) -> Fault {
  section = Section.all[rng.below(Section.all.size)]
  sensor = Sensor.all[rng.below(Sensor.all.size)]
  match rng.below(9) {
    0 => :misfeed
    1 => :double_feed(rng.between(0, 90))
    2 => :stall(section)
    3 => :slip(section, rng.below(100))
    4 => :stuck_gate
    5 => :blind_sensor(sensor)
    6 => :blocked_sensor(sensor)
    7 => :stuck_diverter
    else => :flicker(sensor)
  }
}

// Tries to cancel the first unfinished document or one soon after it, and says whether that worked.
fn cancel_at_random(edit driver: Driver, edit wanted: List<Printed>, edit rng: random.Rng) -> Bool {
  document = driver.finished_documents() + rng.below(4)
  driver.cancel(document) catch _ { return false }
  wanted.retain(printed => not audit.is_of(printed, document))
  true
}

// Returns whether all was well.
fn print_job(is_unattended: Bool, has_cancels: Bool = false) -> Bool {
  var rng = random.new(2027), wanted = List<Printed>()
  var machine = Simulator.new(:letter, sheets: 500)
  var driver = Driver.new(:letter, is_unattended: is_unattended)
  machine.wear_out(1)
  for _ in 0..document_count {
    pages = rng.between(1, 12)
    wanted.append(audit.sheets_of(driver.submit(pages), pages))
  }

  start = Clock.monotonic()
  var jams = 0, cancels = 0, next_fault = 0, unmended = List<Fault>(), waits = Waits {}
  loop {
    if machine.ticks == next_fault {
      fault = random_fault(edit rng)
      if not audit.would_hide_double_feed(fault, unmended) {
        machine.inject(fault)
        unmended.push(fault)
      }

      if has_cancels and cancel_at_random(edit driver, edit wanted, edit rng) { cancels += 1 }
      next_fault += rng.between(1, 30_000)
    }

    if machine.controls.pickup { waits.note_pickup(machine, driver.counts()) }
    match with Printer = edit machine, Renderer = Labeler {} { driver.tick() } {
      :idle => break
      :busy | :stopping => {}
      :out_of_paper => machine.load_paper(500)
      :jammed => if driver.jam() is some(jam) {
        jams += 1
        if not waits.has_missed
            and audit.falsehoods(jam, machine, wanted).first() is some(falsehood) {
          Log.line("the list after jam {jams} is false: {falsehood}")
          return false
        }

        machine.clear_jam(jam)
        unmended.clear()
        waits.has_missed = false
        with Printer = edit machine { driver.resume() }
        if has_cancels and cancel_at_random(edit driver, edit wanted, edit rng) { cancels += 1 }
      }
    }
  }

  took = Clock.monotonic() - start
  Console.print(
    "{wanted.size} sheets, {jams} jams, {cancels} cancels and {machine.ticks} ticks in {took}"
  )
  if not machine.mistakes.is_empty() {
    Log.line("the driver did harm: {machine.mistakes}")
    return false
  }

  counts = driver.counts()
  dealt_with = [counts.misfeeds, counts.double_feeds, counts.flickers.sum()]
  Console.print("Misfeeds, double feeds and flickers that needed nobody: {dealt_with}")
  if dealt_with.any(count => (count > 0) != is_unattended)
      or (cancels > 0) != has_cancels
      or driver.finished_documents() != document_count {
    Log.line("the counts are wrong")
    return false
  }

  if machine.output == wanted and jams > 0 { return true }
  Log.line("the output tray is wrong, or nothing jammed")
  false
}

fn main() -> u8 {
  is_well = print_job(is_unattended: false)
    and print_job(is_unattended: true)
    and print_job(is_unattended: true, has_cancels: true)
  if is_well { 0 } else { 1 }
}
