// Prints 5,000 documents on a worn printer that breaks about every 20 sheets, and checks every
// line of each list, that no sheet is harmed, and every page in the output tray.

import paperpath { Driver, Page, Renderer }
import random
import ../printer { Printer, Section, Sensor }
import ../simulator { Fault, Printed, Simulator }
import ../tests/audit { label }

const document_count = 5000

type Labeler {}

Labeler is Renderer {
  fn render(self, page: Page, edit image: List<u8>) -> Bool {
    image.extend(label(page.document, page.number))
    true
  }
}

fn random_fault(edit rng: random.Rng) -> Fault {
  section = Section.all[rng.below(Section.all.size)]
  sensor = Sensor.all[rng.below(Sensor.all.size)]
  match rng.below(8) {
    0 => :misfeed
    1 => :double_feed(rng.between(0, 90))
    2 => :stall(section)
    3 => :slip(section, rng.below(100))
    4 => :stuck_gate
    5 => :blind_sensor(sensor)
    6 => :blocked_sensor(sensor)
    else => :flicker(sensor)
  }
}

fn main() -> u8 {
  var rng = random.new(2027), wanted = List<Printed>()
  var machine = Simulator.new(:letter, sheets: 500), driver = Driver.new(:letter)
  machine.wear_out(1)
  for _ in 0..document_count {
    pages = rng.between(1, 12)
    document = driver.submit(pages)
    for page in 1..=pages by 2 {
      back = if page < pages { label(document, page + 1) } else { none }
      wanted.push(Printed { front: label(document, page), back })
    }
  }

  start = Clock.monotonic()
  var jams = 0, next_fault = 0, unmended = List<Fault>()
  loop {
    if machine.ticks == next_fault {
      fault = random_fault(edit rng)
      if not audit.would_hide_double_feed(fault, unmended) {
        machine.inject(fault)
        unmended.push(fault)
      }

      next_fault += rng.between(1, 30_000)
    }

    match with Printer = edit machine, Renderer = Labeler {} { driver.tick() } {
      :idle => break
      :busy | :stopping => {}
      :out_of_paper => machine.load_paper(500)
      :jammed => if driver.jam() is some(jam) {
        jams += 1
        if audit.falsehoods(jam, machine, wanted).first() is some(falsehood) {
          Log.line("the list after jam {jams} is false: {falsehood}")
          return 1
        }

        machine.clear_jam(jam)
        unmended.clear()
        with Printer = edit machine { driver.resume() }
      }
    }
  }

  took = Clock.monotonic() - start
  Console.print("{wanted.size} sheets, {jams} jams and {machine.ticks} ticks in {took}")
  if not machine.mistakes.is_empty() {
    Log.line("the driver did harm: {machine.mistakes}")
    return 1
  }

  if machine.output == wanted and jams > 0 { return 0 }
  Log.line("the output tray is wrong, or nothing jammed")
  1
}
