// Drives a two-sided printer. Submit documents, and call `tick` once for each of the printer's
// ticks, with a provider for Printer and one for Renderer.

pub module

must only panic explicitly

import ./driver/counts
import ./driver/images { Face, Images }
import ./driver/jam
import ./driver/path { PaperPath }
import ./driver/queue { Queue }
import ./driver/transit { Transit }
import ./printer { Controls, Paper, Printer, Section, Sensor }

pub type Side = queue.Side
pub type DocumentId = queue.DocumentId
pub type Page = queue.Page
pub type Sheet = queue.Sheet
pub type BadPageCount = queue.BadPageCount
pub type ImageLimit = images.ImageLimit
pub type Jam = jam.Jam
pub type Removal = jam.Removal
pub type StrayPaper = jam.StrayPaper
pub type Alarm = transit.Alarm
pub type Symptom = transit.Symptom
pub type Counts = counts.Counts

// The fewest images that keep the engine at full speed on every size of paper.
pub const default_image_limit = 4

pub port Renderer {
  // Draws a page, and returns true when its image is complete. It has to return well within a tick,
  // so a slow renderer adds a part and returns false, and gets the same image back on the next.
  // The image is empty when a page is begun. After a jam, a page may be asked for again. A page
  // that's half drawn is never finished if its document is cancelled.
  render(page: Page, edit image: List<u8>) -> Bool
}

pub type Status =
  | idle  // Everything that was submitted has been delivered or cancelled.
  | busy
  | out_of_paper  // Printing carries on by itself once there's more.
  | stopping      // A section has stopped, and the sheets ahead of the trouble are being finished.
  | jammed        // Everything has stopped. See `jam` and `resume`.

pub type CannotResume = not_jammed | paper_at(Sensor)

CannotResume is Shown {
  fn text(self) -> Text {
    match self {
      :not_jammed => "the printer isn't stopped by a jam"
      :paper_at(sensor) => "there's still paper at the {sensor} sensor"
    }
  }
}

pub type CannotCancel =
  | unknown   // No document was given that number.
  | too_late  // It's already cancelled, or one of its sheets is in the path or the output tray.

CannotCancel is Shown {
  fn text(self) -> Text {
    match self {
      :unknown => "there's no document with that number"
      :too_late => "it's too late to cancel that document"
    }
  }
}

// It's unique because a copy would print the same sheets again.
pub unique type Driver { queue: Queue, images: Images, path: PaperPath }
  // Sheets are rendered, picked up and delivered in one order, and none gets ahead of a step.
  claim @queue.delivered + @path.sheets.size <= @images.next.serial <= @queue.submitted
  claim @images.next.position() <= 2 * @queue.submitted
  claim @path.run_out is none or @queue.delivered < @queue.submitted

  // It holds an image for each rendered face that's still to be printed, and none that it won't
  // print.
  claim every face: Face {
    if @images.image(face) is none {
      not @owes(face) or face.position() >= @images.next.position()
    } else {
      @owes(face)
    }
  }

  // Its settings are fixed, and only a tick or a resume does anything to the path. A cancel may
  // reset its count of failed pickups.
  claim every method {
    @images.limit == old @images.limit
      and @path.paper == old @path.paper
      and @path.is_unattended == old @path.is_unattended
  }
  claim every pub method except [tick, resume, cancel] {
    @queue.delivered == old @queue.delivered and identical(@path, old @path)
  }

  // Until a resume or its run-out, a sheet that's held stays as it is, so it gets no image and
  // isn't confirmed.
  claim every method except [resume] {
    @has_begun_run_out_since(old self) or every serial: Int {
      (old self).held_sheet(serial) is none or @held_sheet(serial) == (old self).held_sheet(serial)
    }
  }

  // It remembers the last sheet that it confirmed.
  claim every method {
    @queue.last_delivered
      == if @queue.delivered == old @queue.delivered {
        old @queue.last_delivered
      } else {
        (old self).queue.sheet(@queue.delivered - 1)
      }
  }

  // No sheet's pages ever change. A cancel gives some a new serial number, and has its own claims.
  claim every method except [cancel] {
    every serial in @queue.delivered..old @queue.submitted {
      @queue.sheet(serial) == (old self).queue.sheet(serial)
    }
  }

  // A document that's finished or cancelled never comes back, and nor does its number.
  claim every method {
    every document: Int {
      if (old self).queue.is_done_with(document) { @queue.is_done_with(document) }
    }
  }

  // Only `render` makes or changes an image.
  claim every method except [tick, render, cancel] {
    every face: Face {
      @images.image(face) is none or @images.image(face) == (old self).images.image(face)
    }
  }

// So the claims on these two are about every image that's drawn or printed.
claim never uses Printer.print except [Driver.sense_and_print]
claim never uses Renderer except [Driver.render]
claim never uses Images.render except [Driver.render]

// The serial number of the sheet that's picked up next. The path has those from `delivered` to it.
fn Driver.next_sheet(self) -> Int { @queue.delivered + @path.sheets.size }

// The sheets before this one are confirmed, are in the path, or have paper being run out or waited
// for in their place. A confirmed one counts, or part of a document would be left in the output
// tray.
fn Driver.first_cancellable_sheet(self) -> Int {
  if @path.run_out is none { @next_sheet() } else { @next_sheet() + 1 }
}

// The sheet with this serial number, if it's in the path and held.
spec fn Driver.held_sheet(self, serial: Int) -> Transit? {
  sheet = try @path.sheets.get(serial - @queue.delivered)
  if sheet.is_held() { sheet } else { none }
}

spec fn Driver.has_begun_run_out_since(self, before: Driver) -> Bool {
  before.path.run_out is none and @path.run_out is not none
}

// How many sheets have been credited with a landing: those that are confirmed, and one that's next.
spec fn Driver.landings(self) -> Int { @queue.delivered + Int(@path.has_landed_sheet()) }

// Whether this face has a page that's still to be printed.
spec fn Driver.owes(self, face: Face) -> Bool {
  index = face.serial - @queue.delivered
  @queue.delivered <= face.serial < @queue.submitted
    and @queue.sheet(face.serial).page(face.side) is not none
    and not (index < @path.sheets.size and @path.sheets[index].has_registered(face.side))
}

// An unattended driver runs misfeeds and double feeds out to the printer's reject bin, and ignores
// a timing sensor that misreads for one tick.
pub fn Driver.new(
  paper: Paper,
  image_limit: ImageLimit = default_image_limit,
  is_unattended: Bool = false,
) -> Driver {
  claim result.images.limit == image_limit and result.path.paper == paper
  claim result.path.is_unattended == is_unattended
  claim every face: Face { result.images.image(face) is none }

  Driver {
    queue: Queue.new(),
    images: Images.new(image_limit),
    path: PaperPath.new(paper, is_unattended, Counts {}),
  }
}

// Adds a document to the end of the queue. It starts on a sheet of its own.
pub fn Driver.submit(edit self, pages: Int) -> DocumentId fails BadPageCount {
  claim if succeeds { Queue.submit(pages: pages) returned result }
  claim Queue.submit.calls.size == 1

  @queue.submit(pages)
}

// Drops a document from the queue, and frees its images. The next one takes its place.
pub fn Driver.cancel(edit self, document: Int) fails CannotCancel {
  // The sheets from this one on haven't been picked up, and aren't being run out or waited for.
  spec untouched = (old self).next_sheet() + Int(old @path.run_out is not none)

  // It works just if the document's first sheet is one of those. A refusal changes nothing.
  claim succeeds == any serial in untouched..old @queue.submitted {
    (old self).queue.sheet(serial).document == document
      and (old self).queue.sheet(serial).number == 1
  }

  claim (fails :unknown) == not (0 <= document < old @queue.documents)
  claim if fails { identical(self, old self) }

  // Nothing of the document is left to print, and no image of it.
  claim if succeeds { @queue.is_done_with(document) }
  claim if succeeds {
    every face: Face {
      @images.image(face) is none
        or (@owes(face) and @queue.sheet(face.serial).document != document)
    }
  }

  // Every other sheet keeps its pages, its images and its turn.
  claim if succeeds and (old self).queue.span(document) is some(sheets) {
    @queue.has_moved_up_from(old @queue, sheets) and @images.has_moved_up_from(old @images, sheets)
  }

  // Nothing changes for a sheet in the path, and so nothing that a jam's list is made from.
  claim @path.is_undisturbed_since(old @path) and @queue.delivered == old @queue.delivered
  claim every serial in @queue.delivered..untouched {
    @queue.sheet(serial) == (old self).queue.sheet(serial)
  }

  if not (0 <= document < @queue.documents) { fail :unknown }
  sheets = @queue.span(document) else fail :too_late
  if sheets.first < @first_cancellable_sheet() { fail :too_late }

  if sheets.first == @queue.delivered { @path.forget_failed_pickups() }
  @queue.cancel(document)
  @images.cancel(sheets)
}

// How many sheets are confirmed to be in the output tray.
pub fn Driver.delivered_sheets(self) -> Size { @queue.delivered }

// Each document with a lower id is complete or cancelled, and will never be rendered again.
pub fn Driver.finished_documents(self) -> Size {
  claim result
    == if @queue.delivered < @queue.submitted {
      @queue.sheet(@queue.delivered).document
    } else {
      @queue.documents
    }

  claim every serial in @queue.delivered..@queue.submitted {
    @queue.sheet(serial).document >= result
  }

  @queue.finished_documents()
}

pub fn Driver.images_held(self) -> Size { @images.held() }

// A resume doesn't reset these.
pub fn Driver.counts(self) -> Counts { @path.counts }

// Reads the sensors, sets the controls, and then gives the renderer its turn.
pub fn Driver.tick(edit self) -> Status uses Printer, Renderer {
  spec was_running_out = old @path.run_out is not none

  // Each pickup is of the next sheet, and each delivery is of the oldest. A sheet that's run out is
  // the next again.
  claim Printer.drive.calls.size == 1
  claim every Printer.drive(controls) returned _ {
    @next_sheet()
      == (old self).next_sheet() + Int(controls.pickup) - Int(@has_begun_run_out_since(old self))
  }

  claim old @queue.delivered <= @queue.delivered <= old @queue.delivered + 1
  claim before Queue.confirm_delivery(_) { PaperPath.take_delivered returned true }

  // Each confirmed sheet has used up a landing of its own. Any other landing stops everything.
  claim Printer.covered.calls.size == 1
  claim every Printer.covered() returned covered {
    credited = @landings() - (old self).landings()
    if @has_begun_run_out_since(old self) {
      credited <= 0 and not covered.has(:tray)
    } else {
      credited == Int(covered.has(:tray))
        or (credited == 0 and @path.has_stray_alarm() and result == :jammed)
    }
  }

  // Only an unattended driver runs paper out, and only a held sheet that has the path to itself.
  claim if @has_begun_run_out_since(old self) {
    @path.is_unattended and old @path.sheets.size == 1 and old @path.sheets[0].is_held()
  }

  // Nothing is picked up, printed or confirmed until that ends.
  claim if was_running_out or @path.run_out is not none {
    Printer.print never called and @queue.delivered == old @queue.delivered
  }

  claim every Printer.drive(controls) returned _ { @path.run_out is none or not controls.pickup }

  // Any alarm in a run-out is a jam. Otherwise, once paper has come, it ends only with a landing in
  // the bin. Any other landing there is a jam too.
  claim @path.run_out is none or @path.alarms.is_empty() or result == :jammed
  claim every Printer.covered() returned covered {
    @has_begun_run_out_since(old self) or @path.has_watched_bin_since(old @path, covered)
  }

  claim every Printer.covered() returned covered {
    if covered.has(:bin) and @path.is_unattended {
      @queue.delivered == old @queue.delivered and not @has_begun_run_out_since(old self)
    }
  }

  // Any driver has the diverter toward the output tray for a sheet that's on its way out, and only
  // an unattended one ever has it toward the bin.
  claim every Printer.drive(controls) returned _ { @path.is_diverted_by(controls) }

  // Paper that's reported as a double feed is held, in that very tick.
  claim every Printer.covered() returned covered {
    if (old self).path.is_new_thickness_report(covered) { @path.holds_feed() }
  }

  // The path takes in the printer's own reading, and moves on by one tick.
  claim before PaperPath.sense(_, covered) { last Printer.covered returned covered }
  claim PaperPath.sense.calls.size == 1 and PaperPath.advance.calls.size == 1

  // A section with an alarm doesn't run, from the very tick in which it's raised.
  claim every Printer.drive(controls) returned _ {
    every alarm in @path.alarms { not controls.running.has(alarm.sensor.section) }
  }

  // An alarm about an unexpected pulse stops everything at once.
  claim every alarm in @path.alarms { alarm.symptom != :unexpected or result == :jammed }

  // A sheet with a late or overlong pulse is held, in that very tick.
  claim every sheet in @path.sheets { sheet.is_held() or sheet.is_on_time(@path.now - 1) }

  // No sheet is driven into a stopped section, and none that's held is driven at all.
  claim every Printer.drive(controls) returned _ { @path.is_safe_under(controls) }

  // It's idle only when everything has been delivered, and jammed only when nothing moves.
  claim if result == :idle { @queue.delivered == @queue.submitted }
  claim (result == :jammed) == @path.is_jammed()
  claim every Printer.drive(controls) returned _ {
    if @path.is_jammed() {
      controls.gate is none
        and not controls.pickup
        and every section: Section { not controls.running.has(section) }
    }
  }

  // No page is skipped, so a sheet is confirmed only after all of its pages. None is printed twice,
  // unless its sheet is run out.
  claim Printer.print.calls.size <= 1
  claim every face: Face {
    if (old self).owes(face) and not @owes(face) {
      any Printer.print(image) returned _ { (old self).images.image(face) == image }
    } else {
      @owes(face) == (old self).owes(face)
        or (@has_begun_run_out_since(old self) and face.serial == @queue.delivered)
    }
  }

  // A run-out waits for one more reading, which settles any change that might have been a flicker.
  could_run_out = @path.can_run_out()
  @sense_and_print()
  @confirm_delivery()
  if could_run_out and @path.can_run_out() { @begin_run_out() }

  // With both of its images in hand, a sheet never has to wait in the path for the renderer.
  has_paper = Printer.has_paper()
  is_ready = @images.is_ready(@next_sheet())
  Printer.drive(@advance(pickup: is_ready and has_paper and @path.can_pick_up()))

  if @path.alarms.is_empty() { @render() }
  @status(has_paper)
}

fn Driver.begin_run_out(edit self) {
  require @path.can_run_out()
  claim identical(@queue, old @queue) and @path.run_out is not none and @path.alarms.is_empty()
  claim @path.sheets.is_empty() and @path.has_reacted() and @path.holds_feed()
  claim every face: Face {
    @owes(face) == (old self).owes(face) or (@owes(face) and face.serial == @queue.delivered)
  }

  // If the front has been printed, its image is gone.
  if @path.sheets[0].has_reached(:front_registration) { @images.rewind(@queue.delivered) }
  @path.begin_run_out()
}

fn Driver.sense_and_print(edit self) {
  // The engine gets the image that's held for the face that has just reached it.
  claim before Printer.print(image) {
    any PaperPath.sense(_, _) returned some(registered) {
      (old self).images.image(Face {
        serial: old @queue.delivered + registered.index,
        side: registered.side,
      }) == image
    }
  }

  claim every face: Face {
    if (old self).owes(face) and not @owes(face) {
      any Printer.print(image) returned _ { (old self).images.image(face) == image }
    } else {
      @owes(face) == (old self).owes(face)
    }
  }

  // These are steps toward the claims of `tick`.
  claim identical(@queue, old @queue) and @next_sheet() == (old self).next_sheet()
  claim @path.has_reacted()
  claim every Printer.covered() returned covered { @path.has_watched_bin_since(old @path, covered) }
  claim if old @path.run_out is not none or (old self).path.can_run_out() {
    Printer.print never called and @path.sheets == old @path.sheets
  }

  claim Printer.covered.calls.size == 1 and PaperPath.sense.calls.size == 1
  claim Printer.print.calls.size <= 1
  claim every Printer.covered() returned covered {
    credited = @landings() - (old self).landings()
    credited == Int(covered.has(:tray)) or (credited == 0 and @path.has_stray_alarm())
  }

  claim every Printer.covered() returned covered {
    if (old self).path.is_new_thickness_report(covered) { @path.holds_feed() }
  }

  registered = @path.sense(Printer.covered()) else return
  face = Face { serial: @queue.delivered + registered.index, side: registered.side }
  if @queue.sheet(face.serial).page(face.side) is not none {
    @images.spend(face, image => Printer.print(image))
  }
}

fn Driver.confirm_delivery(edit self) {
  claim every face: Face { @owes(face) == (old self).owes(face) }
  claim @landings() == (old self).landings() and @next_sheet() == (old self).next_sheet()
  claim old @queue.delivered <= @queue.delivered <= old @queue.delivered + 1
  claim @path.alarms == old @path.alarms and @path.is_jammed() == (old self).path.is_jammed()
  claim if (old self).path.has_reacted() { @path.has_reacted() }
  claim identical(@path.run_out, old @path.run_out)
  claim if (old self).path.has_reacted() and (old self).path.is_jammed() {
    identical(self, old self)
  }

  claim if old @path.sheets.is_empty() or old @path.sheets[0].is_held() {
    identical(self, old self)
  }

  claim if (old self).path.holds_feed() { @path.holds_feed() }

  if @path.take_delivered() { @queue.confirm_delivery() }
}

// This exists for its claims. They say what the path's step means for the queue and the images, so
// that the proof of `tick`, which is the slowest, can take that as given.
fn Driver.advance(edit self, pickup: Bool) -> Controls {
  require not pickup or (@images.is_ready(@next_sheet()) and @path.can_pick_up())
  claim every face: Face { @owes(face) == (old self).owes(face) }
  claim @landings() == (old self).landings() and identical(@queue, old @queue)
  claim (@path.run_out is none) == (old @path.run_out is none)
  claim result.pickup == pickup and @next_sheet() == (old self).next_sheet() + Int(pickup)
  claim @path.alarms == old @path.alarms and @path.is_jammed() == (old self).path.is_jammed()
  claim if (old self).path.holds_feed() { @path.holds_feed() }
  claim if (old self).path.has_reacted() { @path.is_safe_under(result) }
  claim if (old self).path.has_reacted() {
    every sheet in @path.sheets { sheet.is_held() or sheet.is_on_time(@path.now - 1) }
  }

  claim @path.is_diverted_by(result)
  claim every alarm in @path.alarms { not result.running.has(alarm.sensor.section) }
  claim if @path.is_jammed() {
    result.gate is none
      and not pickup
      and every section: Section { not result.running.has(section) }
  }

  @path.advance(pickup)
}

fn Driver.render(edit self) {
  // The renderer is asked for the next face's page, and starts from nothing or its own last work.
  spec drawn = old @images.next
  claim Renderer.render.calls.size <= 1
  claim before Renderer.render(page, image) {
    page == (old self).queue.sheet(drawn.serial).page(drawn.side)
      and image == ((old self).images.image(drawn) else [])
  }

  // It's never asked for a page of a document that's finished or cancelled.
  claim before Renderer.render(page, _) { not (old self).queue.is_done_with(page.document) }

  // What it leaves is held for that face, which counts as rendered only if it says so.
  claim every Renderer.render(_, image) returned is_complete {
    @images.image(drawn) == image and is_complete == (@images.next != drawn)
  }

  // Without the renderer, only a blank face is passed over. Nothing else changes.
  claim Renderer.render called
    or (@images.image(drawn) == (old self).images.image(drawn)
      and (@images.next == drawn or not @owes(drawn)))

  claim every face: Face {
    face == drawn or @images.image(face) == (old self).images.image(face)
  }

  claim identical(@queue, old @queue) and identical(@path, old @path)

  @images.render(@queue, (page, edit image) => Renderer.render(page, edit image))
}

fn Driver.status(self, has_paper: Bool) -> Status {
  if @path.is_jammed() { return :jammed }
  if not @path.alarms.is_empty() { return :stopping }
  if @path.is_running_empty() or @path.run_out is not none { return :busy }
  if @queue.delivered == @queue.submitted { return :idle }
  if @path.sheets.is_empty() and not has_paper { :out_of_paper } else { :busy }
}

// What to take out of the printer. It's none until everything has stopped, so that nobody is sent
// to reach into moving rollers.
pub fn Driver.jam(self) -> Jam? {
  // It lists just the sheets that were picked up and aren't confirmed.
  claim (result is not none) == @path.is_jammed()
  claim if result is some(report) {
    report.delivered_sheets == @queue.delivered
      and report.alarms == @path.alarms
      and jam.lists_sheets(report, @path, @queue)
  }

  // After a stray landing, or a run-out that may have been one, it warns of that, and names the
  // last confirmed sheet.
  claim if result is some(report) {
    (report.stray is not none)
        == (@path.has_stray_alarm() or (@path.run_out is some(paper) and paper.may_have_left()))
      and (if report.stray is some(stray) { stray.last_confirmed == @queue.last_delivered })
  }

  if @path.is_jammed() { jam.describe(@path, @queue) } else { none }
}

// Call this once the listed sheets are out. The driver runs the path empty, to find any that was
// missed, and then starts again from the first sheet that isn't confirmed as delivered.
pub fn Driver.resume(edit self) fails CannotResume uses Printer {
  claim succeeds
    == ((old self).path.is_jammed()
      and any Printer.covered() returned covered {
        every sensor: Sensor { sensor is :tray | :bin or not covered.has(sensor) }
      })

  // So the claims of `tick` are about all that the printer is told to do.
  claim Printer.drive never called

  claim identical(@queue, old @queue) and @path.counts == old @path.counts
  claim if succeeds {
    @next_sheet() == @queue.delivered
      and @images.next == Face { serial: @queue.delivered, side: :front }
      and every face: Face { @images.image(face) is none }
  } else {
    identical(@path, old @path) and identical(@images, old @images)
  }

  if not @path.is_jammed() { fail :not_jammed }

  // A landing isn't paper in the path, and a refusal would send the operator to a good sheet.
  covered = Printer.covered()
  if Sensor.all.first_where(sensor => not sensor.reports_landings() and covered.has(sensor))
      is some(sensor) {
    fail :paper_at(sensor)
  }

  @path = PaperPath.new(@path.paper, @path.is_unattended, @path.counts)
  @images.rewind(@queue.delivered)
}
