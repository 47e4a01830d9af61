// Two tabs play at random while the storage fills and clears, beside a plain model of what each has
// to show and to save.
import json { Json }
import random
import test_tabs { css }
import ./player { Player, open_page }
import ./rules/dives { dives }
import ./rules/notation { write_slate }

with test_tabs

const switches: List<Text> = ["Count steps for me", "Warn me of contradictions"]

// Each thing that's kept, by its name: a dive's slate with its trial, a switch, or the dive that
// was last opened.
type Things = Map<Text, Text>

// What the browser holds, read without the page's help.
data StoredBook {
  slates: Map<Text, Text> = Map(),
  mapped: List<Text> = [],
  last_opened: Text = "1",
}

StoredBook is Json

data StoredAids { distances: Bool = true, warnings: Bool = true }
StoredAids is Json

fn stored_book(player: Player) -> StoredBook {
  json.decode<StoredBook>(player.stored_logbook() else "\{}")
}

fn stored_things(player: Player) -> Things {
  book = stored_book(player)
  aids = json.decode<StoredAids>(player.tab.stored(:local, "open-air.aids") else "\{}")
  var things = Things()
  for i in 0..2 {
    // A fresh slate is left out, even if it has a trial.
    work: Text = book.slates.get("{i + 1}") else ""
    is_fresh = work.cut('/').0.is_empty()
    things["{i + 1}"] = if is_fresh {
      write_slate(dives[i].puzzle.fresh_slate()) + work
    } else {
      work
    }
  }

  things[switches[0]] = "{aids.distances}"
  things[switches[1]] = "{aids.warnings}"
  things["opened"] = book.last_opened
  things
}

// A thing that a tab couldn't save, with what was stored when that first failed.
data Unsaved { found: Text, wanted: Text }
data Seat { dive: Text = "1", unsaved: Map<Text, Unsaved> = Map(), is_dismissed: Bool = false }
data Model { stored: Things, seats: List<Seat>, is_full: Bool = false }

fn Model.shown(self, seat: Int, name: Str) -> Text {
  @seats[seat].unsaved.get(name)?.wanted else @stored[name]
}

// Whether a tab has work that only lacks room, and the dives on which another tab has beaten it.
fn Model.trouble(self, seat: Int) -> (Bool, List<Text>) {
  unsaved = @seats[seat].unsaved
  beaten = unsaved.keys().filter(name => @stored[name] != unsaved[name].found)
  (beaten.size < unsaved.size, beaten)
}

fn Model.notice(self, seat: Int) -> Text {
  ((lacks_room, beaten), dive) = (@trouble(seat), @seats[seat].dive)
  if @seats[seat].is_dismissed { return "" }
  if lacks_room and not beaten.has(dive) { return "Your changes couldn't be saved on this device." }
  if beaten.is_empty() { return "" }
  name = if beaten.has(dive) {
    "this dive"
  } else if dive == "1" {
    dives[1].name
  } else {
    dives[0].name
  }

  "Not saved: another tab has changed {name}, and a reload takes up that slate."
}

fn Model.change(edit self, seat: Int, name: Str, wanted: Str) {
  troubles = [@trouble(0), @trouble(1)]
  found: Text = @seats[seat].unsaved.get(name)?.found else @stored[name]
  @seats[seat].unsaved[name] = Unsaved { found, wanted }
  for each, work in @seats[seat].unsaved {
    if not @is_full and @stored[each] == work.found { @stored[each] = work.wanted }
  }

  // Another tab's opening is just a later one, so there's no work to lose there.
  stored = @stored
  for edit each in @seats {
    each.unsaved.retain((thing, work) => {
      stored[thing] != work.wanted and (thing != "opened" or stored[thing] == work.found)
    })
  }

  for i, earlier in troubles {
    if @trouble(i) != earlier { @seats[i].is_dismissed = false }
  }

  if @trouble(seat).1.has(name) { @seats[seat].is_dismissed = false }
}

type Step =
  | shade(column: Int)
  | flip(switch: Int)
  | change_dive
  | fill_or_clear
  | suppose
  | keep
  | drop
  | dismiss

// Half of the steps are strokes. There are only two cells and two dives, so the tabs often clash.
const steps: List<Step> = [
  :shade(0), :shade(0), :shade(2), :shade(2), :shade(2), :flip(0), :flip(1), :change_dive,
  :fill_or_clear, :fill_or_clear,
]

const trial_steps: List<Step> = [:suppose, :suppose, :suppose, :keep, :drop]
const dismissals: List<Step> = [:dismiss, :dismiss, :dismiss, :dismiss]

// Work has up to three parts: the slate, a trial's settled slate, and its supposition.
fn work_after(work: Str, step: Step) -> Text {
  var parts = work.split('/').list().map(part => Text(part))
  is_trial = parts.size > 1
  match step {
    :shade(column) => {
      if is_trial and (parts[1][column] != '.' or parts.get(2) == "{column}") { return work }
      shade = if work[column] == '~' { "." } else { "~" }
      parts[0] = "{parts[0][..column]}{shade}{parts[0][column + 1..]}"
      if parts.size == 2 { parts.push("{column}") }
      parts.join("/")
    }
    :suppose if not is_trial => "{work}/{work}"
    :keep => parts[0]
    :drop if is_trial => parts[1]
    else => work
  }
}

fn choose_dive(player: Player, number: Int) {
  player.tab.click("Dives")
  player.tab.click(css(".dive-card", showing: dives[number - 1].name))
}

fn play(edit model: Model, player: Player, seat: Int, step: Step) {
  dive: Text = model.seats[seat].dive
  match step {
    :shade(_) | :suppose | :keep | :drop => {
      match step {
        :shade(column) => player.sweep(player.cells()[column])
        :suppose => player.tab.press("s")
        :keep => player.tab.press("k")
        else => player.tab.press("d")
      }

      work = work_after(model.shown(seat, dive), step)
      if work != model.shown(seat, dive) { model.change(seat, dive, work) }
    }
    :flip(switch) => {
      name = switches[switch]
      player.tab.click(name)
      model.change(seat, name, "{model.shown(seat, name) == "false"}")
    }
    :change_dive => {
      next = if dive == "1" { 2 } else { 1 }
      choose_dive(player, next)
      model.seats[seat].dive = "{next}"
      model.change(seat, "opened", "{next}")
    }
    :fill_or_clear => {
      model.is_full = not model.is_full
      player.tab.set_storage_full(model.is_full)
    }
    :dismiss => if model.notice(seat) != "" {
      player.tab.click("Dismiss")
      model.seats[seat].is_dismissed = true
    }
  }
}

test "all that can be saved is, no tab's save is erased, and the notice shows just when it's true" {
  set_time_limit(180s)
  seed = each(1..=10)
  choices = if seed <= 4 {
    steps
  } else if seed <= 7 {
    steps + trial_steps
  } else {
    steps + dismissals
  }

  var rng = random.new(seed)
  players = [open_page("/?dive=1"), open_page("/?dive=1")]
  var model = Model { stored: stored_things(players[0]), seats: [Seat {}, Seat {}] }
  for _ in 0..50 {
    seat = rng.below(2)
    play(edit model, players[seat], seat, choices[rng.below(choices.size)])
    expect stored_things(players[0]) == model.stored
    for i, player in players { expect player.notice() == model.notice(i) }
  }

  for i, player in players {
    work = model.shown(i, model.seats[i].dive)
    expect player.slate().replace(" ", "") == work.cut('/').0
    expect player.tab.is_visible("Drop") == work.has('/')
    for name in switches {
      expect "{player.tab.is_checked(name)}" == model.shown(i, name)
    }
  }
}

type Move = stroke | undo | redo | other_dive | fill_or_clear | dismiss

const moves: List<Move> = [
  :stroke, :stroke, :undo, :undo, :redo, :other_dive, :fill_or_clear, :dismiss, :dismiss, :dismiss,
]

// Wherever the page says "Mapped", the storage has to bear that out, or else the notice shows.
fn expect_no_false_comfort(player: Player, dive: Int) {
  if player.notice() != "" { return }
  book = stored_book(player)
  if player.status().contains("Mapped") {
    expect book.slates.get("{dive}") == write_slate(dives[dive - 1].cave().solution)
  }

  for i, card in player.cards()[..2] {
    expect card.contains("Mapped") == book.mapped.has("{i + 1}")
  }
}

// Each dive lacks only A1, so a stroke with one pencil maps it, and one with the other spoils it.
test "no tab says Mapped of unsaved work, unless its notice is showing" {
  set_time_limit(180s)
  var rng = random.new(each(1..=4)), book = StoredBook {}, opened = [1, 1], is_full = true
  for i in 0..2 {
    book.slates["{i + 1}"] = ".{write_slate(dives[i].cave().solution)[1..]}"
  }

  players = [open_page("/?dive=1", logbook: json.encode(book)), open_page("/?dive=1")]
  for player in players { player.tab.set_reduced_motion(true) }
  players[0].tab.set_storage_full(true)
  for _ in 0..40 {
    seat = if rng.below(4) == 0 { 1 } else { 0 }
    player = players[seat]
    match moves[rng.below(moves.size)] {
      :stroke => if rng.below(2) == 0 { player.right_click("A1") } else { player.sweep("A1") }
      :undo => player.tab.press("ctrl+z")
      :redo => player.tab.press("ctrl+shift+z")
      :other_dive => {
        opened[seat] = 3 - opened[seat]
        choose_dive(player, opened[seat])
      }
      :fill_or_clear => {
        is_full = not is_full
        player.tab.set_storage_full(is_full)
      }
      :dismiss => if player.notice() != "" { player.tab.click("Dismiss") }
    }

    for i, each in players { expect_no_false_comfort(each, opened[i]) }
  }
}
