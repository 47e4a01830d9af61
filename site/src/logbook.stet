// What's kept in the browser from one visit to the next.
import json { Json }
import storage
import ./rules/book { Backlog, Book }
import ./rules/dive_id { DiveId }
import ./rules/notation { read_work, write_work }
import ./rules/puzzle { Shade }
import ./rules/sketch { Sketch, Work }

const aids_key = "open-air.aids"
const book_key = "open-air.logbook"

pub data Aids { distances: Bool = true, warnings: Bool = true }
Aids is Json

// A slot whose save has failed holds on to its own value, and no longer follows the storage. So
// these two never save, and always say what's stored.
live stored_aids = storage.slot(aids_key, Aids {}, on.outside_change: settle())
live stored_book = storage.slot(book_key, Book {}, on.outside_change: settle())

// These two only save, and only `flush` uses them.
live aids_writer = storage.slot(aids_key, Aids {}, shows_notice: false)
live book_writer = storage.slot(book_key, Book {}, shows_notice: false)

// Each change waits here until it's seen in the storage, which is usually at once.
var backlog = Backlog()
var unsaved_distances: Bool? = none
var unsaved_warnings: Bool? = none

pub live aids = Aids {
  distances: @unsaved_distances else @stored_aids.value.distances,
  warnings: @unsaved_warnings else @stored_aids.value.warnings,
}

live book = @backlog.shown(@stored_book.value)
live book_to_save = @backlog.merged(@stored_book.value)

// Why something is unsaved. A clash is work on a dive that another tab has changed meanwhile.
pub live lacks_room = @aids != @stored_aids.value or @book_to_save != @stored_book.value
pub live clashes = @backlog.clashes(@stored_book.value)

pub fn show_distances(is_on: Bool) {
  @unsaved_distances = is_on
  flush()
}

pub fn show_warnings(is_on: Bool) {
  @unsaved_warnings = is_on
  flush()
}

// Saves all that's waiting, apart from any clashes.
fn flush() {
  catch_up()
  if @book_to_save != @stored_book.value { @book_writer.set(@book_to_save) }
  if @aids != @stored_aids.value { @aids_writer.set(@aids) }
  catch_up()
}

// A tab that's frozen in the background misses what other tabs save.
pub fn catch_up() {
  @stored_aids.read_again()
  @stored_book.read_again()
  settle()
}

fn settle() {
  @backlog.settle(@stored_book.value)
  if @unsaved_distances == @stored_aids.value.distances { @unsaved_distances = none }
  if @unsaved_warnings == @stored_aids.value.warnings { @unsaved_warnings = none }
}

task catch_up_when_shown {
  loop {
    await Window.wait_for(["visibilitychange"])
    catch_up()
  }
}

pub fn last_opened() -> DiveId { DiveId.read(@book.last_opened) else :listed(1) }

pub fn is_mapped(id: DiveId) -> Bool { @book.mapped.has(id.code()) }

pub fn is_stored_as_mapped(id: DiveId) -> Bool { @stored_book.value.mapped.has(id.code()) }

pub fn is_unsaved(id: DiveId) -> Bool { @backlog.dives.has(id.code()) }

// It's empty if nothing is saved, or nothing that can be read.
pub fn saved_work(id: DiveId) -> Work {
  read_work(@book.slates.get(id.code()) else "") else Work {}
}

// A mapped dive whose cells are all settled. Without its cave, that can't be told from the map.
fn is_full_second_go(id: DiveId, settled: [Shade]) -> Bool {
  is_mapped(id) and not settled.has(:unshaded)
}

// The dives that have been started, apart from those that are solved.
pub fn unfinished() -> List<DiveId> {
  @book.slates.keys().filter_map(code => DiveId.read(code)).filter(id => {
    work = saved_work(id)
    is_solved = is_full_second_go(id, work.settled()) and not @book.is_known_wrong(id.code())
    not work.slate.is_empty() and not is_solved
  })
}

fn note_if_wrong(id: DiveId, sketch: Sketch) {
  slate = @book.slates.get(id.code()) else return
  if is_full_second_go(id, sketch.settled()) and not sketch.is_solved() {
    @backlog.note_wrong(id.code(), slate)
  }
}

// Call `catch_up` before either of these, so that the sketch can't be behind another tab's.
pub fn note_opening(id: DiveId, sketch: Sketch) {
  @backlog.note_opening(@stored_book.value, id.code())

  // An older page may have saved it without saying.
  note_if_wrong(id, sketch)
  flush()
}

pub fn save(id: DiveId, sketch: Sketch) {
  slate: Text? = if sketch.is_fresh() { none } else { write_work(sketch.work()) }
  @backlog.note_slate(@stored_book.value, id.code(), slate, sketch.is_solved())
  note_if_wrong(id, sketch)
  flush()
}
