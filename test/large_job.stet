// Prints 5,000 documents on a worn printer that breaks about every 20 sheets, and checks every
// line of each list, that no sheet is harmed, and every page in the output tray. Then it does the
// same unattended, and once more with documents being cancelled.

import random
import ../printer { Section, Sensor }
import ../simulator { Fault, Simulator }
import ../tests/audit
import ../tests/bench { Bench }

const document_count = 5000

fn random_fault(edit rng: random.Rng) -> Fault {
  section = Section.all[rng.below(Section.all.size)]
  sensor = Sensor.all[rng.below(Sensor.all.size)]
  match rng.below(9) {
    0 => :misfeed
    1 => :double_feed(rng.between(0, 90))
    2 => :stall(section)
    3 => :slip(section, rng.below(100))
    4 => :stuck_gate
    5 => :blind_sensor(sensor)
    6 => :blocked_sensor(sensor)
    7 => :stuck_diverter
    else => :flicker(sensor)
  }
}

// Returns whether all was well.
fn print_job(is_unattended: Bool, has_cancels: Bool = false) -> Bool {
  var rng = random.new(2027), bench = Bench.new(:letter, [], is_unattended: is_unattended)
  bench.machine = Simulator.new(:letter, sheets: 500)
  bench.machine.wear_out(1)
  for _ in 0..document_count { bench.submit(rng.between(1, 12)) }

  start = Clock.monotonic()
  var cancels = 0, next_fault = 0, unmended = List<Fault>()
  loop {
    if bench.machine.ticks == next_fault {
      fault = random_fault(edit rng)
      if not audit.would_hide_double_feed(fault, unmended) {
        bench.machine.inject(fault)
        unmended.push(fault)
      }

      if has_cancels and bench.cancel_at_random(edit rng, among: 4) { cancels += 1 }
      next_fault += rng.between(1, 30_000)
    }

    match bench.tick() {
      :idle => break
      :busy | :stopping => {}
      :out_of_paper => bench.machine.load_paper(500)
      :jammed => if bench.driver.jam() is some(jam) {
        if not bench.waits.has_missed
            and audit.falsehoods(jam, bench.machine, bench.wanted).first() is some(falsehood) {
          Log.line("the list after jam {bench.jams.size + 1} is false: {falsehood}")
          return false
        }

        bench.follow(jam)
        unmended.clear()
        if has_cancels and bench.cancel_at_random(edit rng, among: 4) { cancels += 1 }
      }
    }
  }

  took = Clock.monotonic() - start
  (sheets, jams, ticks) = (bench.wanted.size, bench.jams.size, bench.machine.ticks)
  Console.print("{sheets} sheets, {jams} jams, {cancels} cancels and {ticks} ticks in {took}")
  if not bench.machine.mistakes.is_empty() {
    Log.line("the driver did harm: {bench.machine.mistakes}")
    return false
  }

  counts = bench.driver.counts()
  dealt_with = [counts.misfeeds, counts.double_feeds, counts.flickers.sum()]
  Console.print("Misfeeds, double feeds and flickers that needed nobody: {dealt_with}")
  if dealt_with.any(count => (count > 0) != is_unattended)
      or (cancels > 0) != has_cancels
      or bench.driver.finished_documents() != document_count {
    Log.line("the counts are wrong")
    return false
  }

  if bench.machine.output == bench.wanted and jams > 0 { return true }
  Log.line("the output tray is wrong, or nothing jammed")
  false
}

fn main() -> u8 {
  is_well = print_job(is_unattended: false)
    and print_job(is_unattended: true)
    and print_job(is_unattended: true, has_cancels: true)
  if is_well { 0 } else { 1 }
}
