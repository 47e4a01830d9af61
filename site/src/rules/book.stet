// What the logbook holds, and how one tab's unsaved work goes into it without erasing another's.
import json { Json }

// Dives are named by their codes. One stays `mapped` even if its slate is wiped for another go.
// Telling a full slate from its solution would take charting its cave, so `wrong` has a copy of
// each one that's known not to be. That's no part of a dive's entry, so noting it makes no clash.
pub data Book {
  slates: Map<Text, Text> = Map(),
  mapped: List<Text> = [],
  last_opened: Text = "1",
  wrong: Map<Text, Text> = Map(),
}

Book is Json

// All that a book says of one dive. A slate's text has its trial too, so the two are never saved
// apart. A fresh slate with no trial is left out.
pub data Entry { slate: Text?, is_mapped: Bool }

pub fn Book.entry(self, code: Str) -> Entry {
  Entry { slate: @slates.get(code), is_mapped: @mapped.has(code) }
}

fn Book.write(edit self, code: Str, entry: Entry) {
  claim @entry(code).slate == entry.slate
  claim @entry(code).is_mapped == (entry.is_mapped or old @mapped.has(code))
  claim every other: Text { other == code or @entry(other) == (old self).entry(other) }
  claim @last_opened == old @last_opened

  if @wrong.get(code) != entry.slate { _ = @wrong.swap_remove(code) }
  if entry.slate is some(slate) { @slates[code] = slate } else { _ = @slates.swap_remove(code) }
  if entry.is_mapped and not @mapped.has(code) { @mapped.push(code) }
}

pub fn Book.is_known_wrong(self, code: Str) -> Bool {
  @wrong.has(code) and @wrong.get(code) == @slates.get(code)
}

fn Book.note_wrong(edit self, wrong: Map<Text, Text>) {
  claim @slates == old @slates and @mapped == old @mapped and @last_opened == old @last_opened
  claim every code, slate in wrong {
    if @slates.get(code) == slate { @is_known_wrong(code) }
  }

  for code, slate in wrong {
    if @slates.get(code) == slate { @wrong[code] = slate }
  }
}

// Something that's waiting to be saved, and what was stored in its place when the wait began.
pub data Change<T> { from: T, to: T }

// What a tab has done that the stored book doesn't have yet.
pub type Backlog {
  pub readonly dives: Map<Text, Change<Entry>> = Map(),
  opening: Change<Text>? = none,
  wrong: Map<Text, Text> = Map(),
}
  claim every _, change in @dives { change.to.is_mapped or not change.from.is_mapped }

pub fn Backlog.new() -> Backlog { Backlog {} }

pub fn Backlog.note_slate(edit self, stored: Book, code: Str, take slate: Text?, is_solved: Bool) {
  claim @dives.get(code)?.to.slate == slate and @dives.has(code)
  claim if is_solved { @dives.get(code)?.to.is_mapped == true }

  // A later stroke doesn't make it forget that another tab has changed the dive.
  claim @dives.get(code)?.from == ((old @dives).get(code)?.from else stored.entry(code))
  claim every other: Text {
    other == code or @dives.get(other) == (old @dives).get(other)
  }

  earlier: Change<Entry> = @dives.get(code)
    else Change { from: stored.entry(code), to: stored.entry(code) }
  to = Entry { slate, is_mapped: is_solved or earlier.to.is_mapped }
  @dives[code] = Change { from: earlier.from, to }
}

pub fn Backlog.note_opening(edit self, stored: Book, code: Str) {
  claim @dives == old @dives

  @opening = Change { from: stored.last_opened, to: Text(code) }
}

pub fn Backlog.note_wrong(edit self, code: Str, slate: Str) {
  claim @dives == old @dives

  @wrong[code] = slate
}

// The book as this tab shows it. That has all of its own work, even what can't be saved.
pub fn Backlog.shown(self, stored: Book) -> Book {
  claim every code, change in @dives { result.entry(code).slate == change.to.slate }
  claim every code: Text { @dives.has(code) or result.entry(code) == stored.entry(code) }

  var book = stored
  for code, change in @dives { book.write(code, change.to) }
  if @opening is some(change) { book.last_opened = change.to }
  book.note_wrong(@wrong)
  book
}

// The book to save in place of `stored`.
pub fn Backlog.merged(self, stored: Book) -> Book {
  // The work is saved on every dive that no other tab has changed.
  claim every code, change in @dives {
    if stored.entry(code) == change.from { result.entry(code) == change.to }
  }

  // Nothing is ever written over, unless this tab's work began from just that.
  claim every code: Text {
    result.entry(code) == stored.entry(code) or @dives.get(code)?.from == stored.entry(code)
  }

  claim every code in stored.mapped { result.mapped.has(code) }

  // A slate that's been noted as wrong is never saved without that.
  claim every code, slate in @wrong {
    if result.slates.get(code) == slate { result.is_known_wrong(code) }
  }

  var book = stored
  for code, change in @dives {
    if stored.entry(code) == change.from { book.write(code, change.to) }
  }

  if @opening is some(change) and stored.last_opened == change.from { book.last_opened = change.to }
  book.note_wrong(@wrong)
  book
}

// The dives whose work no amount of room would save, because another tab has changed them.
pub fn Backlog.clashes(self, stored: Book) -> List<Text> {
  claim every code, change in @dives { result.has(code) == (stored.entry(code) != change.from) }
  claim every code in result { @dives.has(code) }

  @dives.keys().filter(code => stored.entry(code) != @dives[code].from)
}

// Forgets what `stored` now has, an opening that another tab has followed with its own, and a wrong
// slate that's been replaced.
pub fn Backlog.settle(edit self, stored: Book) {
  claim every code, change in old @dives {
    if stored.entry(code) == change.to { not @dives.has(code) } else { @dives.get(code) == change }
  }

  claim every code, _ in @dives { (old @dives).has(code) }

  @dives.retain((code, change) => stored.entry(code) != change.to)
  @wrong.retain((code, slate) => {
    entry: Entry = @dives.get(code)?.to else stored.entry(code)
    entry.slate == slate and stored.wrong.get(code) != slate
  })

  if @opening is some(change) and (stored.last_opened != change.from or change.to == change.from) {
    @opening = none
  }
}
