// What's kept in the browser from one visit to the next.
import json { Json }
import storage
import ./rules/dive_id { DiveId }
import ./rules/notation { read_slate, write_slate }
import ./rules/puzzle { Slate }
import ./rules/sketch { Sketch }
import ./session

pub data Aids { distances: Bool = true, warnings: Bool = true }
Aids is Json

// Dives are named by their codes. One stays `mapped` even if its slate is wiped for another go.
data Book { slates: Map<Text, Text> = Map(), mapped: List<Text> = [], last_opened: Text = "1" }
Book is Json

live saved_aids = storage.slot("open-air.aids", Aids {})

live book =
  storage.slot("open-air.logbook", Book {}, on.outside_change: session.adopt_saved_slate())

pub live aids = @saved_aids.value

pub fn show_distances(is_on: Bool) { @saved_aids.change(it => it.distances = is_on) }

pub fn show_warnings(is_on: Bool) { @saved_aids.change(it => it.warnings = is_on) }

// A tab that's frozen in the background misses what other tabs save.
pub fn catch_up() { @book.read_again() }

task catch_up_when_shown {
  loop {
    await Window.wait_for(["visibilitychange"])
    catch_up()
  }
}

pub fn last_opened() -> DiveId { DiveId.read(@book.value.last_opened) else :listed(1) }

pub fn is_mapped(id: DiveId) -> Bool { @book.value.mapped.has(id.code()) }

// It's empty if nothing is saved, or nothing that can be read.
pub fn saved_slate(id: DiveId) -> Slate {
  read_slate(@book.value.slates.get(id.code()) else "") else []
}

// The dives that have been started, apart from those that are mapped and still fully shaded.
pub fn unfinished() -> List<DiveId> {
  @book.value.slates.keys()
    .filter_map(code => DiveId.read(code))
    .filter(id => not is_mapped(id) or saved_slate(id).has(:unshaded))
}

pub fn note_opening(id: DiveId) {
  if id != last_opened() { @book.change(it => it.last_opened = id.code()) }
}

pub fn save(id: DiveId, sketch: Sketch) {
  code = id.code()
  @book.change(it => {
    if sketch.is_fresh() {
      _ = it.slates.swap_remove(code)
    } else {
      it.slates[code] = write_slate(sketch.slate)
    }

    if sketch.is_solved() and not it.mapped.has(code) { it.mapped.push(code) }
  })
}
