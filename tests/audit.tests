import paperpath { Page, StrayPaper }
import ./bench { Bench }

type Lie =
  | overcount
  | drop_lines
  | repeat_line
  | hide_page
  | add_page
  | move_sheet
  | hide_tray
  | keep_unconfirmed

// The first sheet is in the output tray unconfirmed, and four more are in the path.
fn falsehoods_after(lie: Lie) -> List<Falsehood> {
  var bench = Bench.new(:a4, [12])
  bench.run_to_mark(2600)
  bench.machine.inject(:blocked_sensor(:exit))
  var jam = bench.run_to_jam()
  expect falsehoods(jam, bench.machine, bench.wanted) == []

  match lie {
    :overcount => jam.delivered_sheets = 2
    :drop_lines => jam.remove.remove_range(0, 2)
    :repeat_line => jam.remove[2].sheet = jam.remove[1].sheet
    :hide_page => jam.remove[1].printed.clear()
    :add_page => jam.remove[4].printed.push(Page { document: 0, number: 9 })
    :move_sheet => jam.remove[2].sections = jam.remove[4].sections
    :hide_tray => jam.remove[0].may_be_in_output_tray = false
    :keep_unconfirmed => jam.stray = StrayPaper { last_confirmed: jam.remove[0].sheet }
  }

  falsehoods(jam, bench.machine, bench.wanted).first_items(1)
}

test falsehoods_after {
  :overcount        => [:wrong_deliveries]
  :drop_lines       => [:unlisted_in_path]
  :repeat_line      => [:wrong_sheet(2)]
  :hide_page        => [:wrong_pages(1)]
  :add_page         => [:wrong_pages(4)]
  :move_sheet       => [:wrong_place(2)]
  :hide_tray        => [:wrong_place(0)]
  :keep_unconfirmed => [:wrong_sheet_to_stay]
}
