// What lands in the output tray, and what the driver makes of it.

import paperpath { Jam }
import ./bench { Bench }

// The first sheet stalls 20 mm before it would land, and the exit sensor then fakes its leaving.
fn stall_behind_blind_exit(pages: Int) -> Bench {
  var bench = Bench.new(:a4, [pages])
  bench.run_to_mark(2762)
  bench.printer.inject(:stall(:exit))
  bench.run_for(20)
  bench.printer.inject(:blind_sensor(:exit))
  bench
}

fn listed_sheets(jam: Jam) -> List<Int> { jam.remove.map(listed => listed.sheet.number) }

test "a sheet that stalls in the exit just as that sensor goes blind isn't confirmed" {
  pages = each(2, 4)
  var bench = stall_behind_blind_exit(pages)
  jam = bench.run_to_jam()
  expect jam.delivered_sheets == 0 and bench.driver.finished_documents() == 0
  expect listed_sheets(jam) == [1, 2][..pages / 2]
  bench.finish_after(jam)
}
