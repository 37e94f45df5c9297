// The diverter and the reject bin, apart from running paper out.

import ../simulator { Fault }
import ./bench { Bench }

test "a driver that isn't unattended never sets the diverter, and ignores the bin sensor" {
  var bench = Bench.new(:a4, [4])
  bench.printer.inject(each(Fault.blocked_sensor(:bin), Fault.flicker(:bin)))
  while bench.tick() == :busy { expect bench.printer.controls.diverter is none }
  bench.expect_to_finish()
}
