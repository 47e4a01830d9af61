// Rule 19 of README.md: when the notice of unsaved work shows, what it says, and when the page may
// say "Mapped".
import ./logbook
import ./rules/dive_id { DiveId }

var is_dismissed = false

pub live is_showing = (logbook.lacks_room or not logbook.clashes.is_empty()) and not @is_dismissed

pub fn dismiss() { @is_dismissed = true }

task return_for_new_trouble {
  restart on logbook.lacks_room, logbook.clashes

  @is_dismissed = false
}

pub type Occasion = opening | change

// It also returns for old trouble, when opening or changing a dive puts more at stake.
pub fn reconsider(id: DiveId, is_solved: Bool, after: Occasion) {
  shows_unsaved_map = is_solved and logbook.is_unsaved(id)
  adds_to_clash = after == :change and logbook.clashes.has(id.code())
  if shows_unsaved_map or adds_to_clash { @is_dismissed = false }
}

// The note speaks of the very slate that's open, so that has to be saved.
pub fn lets_note_say_mapped(id: DiveId) -> Bool { @is_showing or not logbook.is_unsaved(id) }

// A card says that its dive has been mapped at some time, so an earlier map will do.
pub fn lets_card_say_mapped(id: DiveId) -> Bool { @is_showing or logbook.is_stored_as_mapped(id) }

// A clash on the open dive comes first, since making room wouldn't save that.
pub fn words(open_dive: DiveId) -> Text {
  if logbook.clashes.has(open_dive.code()) {
    describe_clash("this dive")
  } else if not logbook.lacks_room and logbook.clashes.first() is some(code) {
    describe_clash(DiveId.read(code)?.title() else panic("unsaved work is on no dive"))
  } else {
    "Your changes couldn't be saved on this device."
  }
}

fn describe_clash(dive: Str) -> Text {
  "Not saved: another tab has changed {dive}, and a reload takes up that slate."
}
