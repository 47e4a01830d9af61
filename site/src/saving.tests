// Two tabs play at random while the storage fills and clears, beside a plain model of what each has
// to show and to save.
import json { Json }
import random
import test_tabs { css, open_tab }
import ./player { Player }
import ./rules/dives { dives }
import ./rules/notation { write_slate }

with test_tabs

const notice = "Your changes couldn't be saved on this device."
const switches: List<Text> = ["Count steps for me", "Warn me of contradictions"]

// Each thing that's kept, by its name: a dive's slate with its trial, a switch, or the dive that
// was last opened.
type Things = Map<Text, Text>

// What the browser holds, read without the page's help.
data StoredBook { slates: Map<Text, Text> = Map(), last_opened: Text = "1" }
StoredBook is Json

data StoredAids { distances: Bool = true, warnings: Bool = true }
StoredAids is Json

fn stored_things(player: Player) -> Things {
  book = json.decode<StoredBook>(player.tab.stored(:local, "open-air.logbook") else "\{}")
  aids = json.decode<StoredAids>(player.tab.stored(:local, "open-air.aids") else "\{}")
  var things = Things()
  for i in 0..2 {
    // A fresh slate is left out, even if it has a trial.
    work: Text = book.slates.get("{i + 1}") else ""
    is_fresh = work.cut('/').0.is_empty()
    things["{i + 1}"] = if is_fresh {
      write_slate(dives[i].puzzle.fresh_slate()) + work
    } else {
      work
    }
  }

  things[switches[0]] = "{aids.distances}"
  things[switches[1]] = "{aids.warnings}"
  things["opened"] = book.last_opened
  things
}

// A thing that a tab couldn't save, with what was stored when that first failed.
data Unsaved { found: Text, wanted: Text }
data Seat { dive: Text = "1", unsaved: Map<Text, Unsaved> = Map() }
data Model { stored: Things, seats: List<Seat>, is_full: Bool = false }

fn Model.shown(self, seat: Int, name: Str) -> Text {
  @seats[seat].unsaved.get(name)?.wanted else @stored[name]
}

fn Model.change(edit self, seat: Int, name: Str, wanted: Str) {
  found: Text = @seats[seat].unsaved.get(name)?.found else @stored[name]
  @seats[seat].unsaved[name] = Unsaved { found, wanted }
  for each, work in @seats[seat].unsaved {
    if not @is_full and @stored[each] == work.found { @stored[each] = work.wanted }
  }

  // Another tab's opening is just a later one, so there's no work to lose there.
  stored = @stored
  for edit each in @seats {
    each.unsaved.retain((thing, work) => {
      stored[thing] != work.wanted and (thing != "opened" or stored[thing] == work.found)
    })
  }
}

type Step =
  | shade(column: Int)
  | flip(switch: Int)
  | change_dive
  | fill_or_clear
  | suppose
  | keep
  | drop

// Half of the steps are strokes. There are only two cells and two dives, so the tabs often clash.
const steps: List<Step> = [
  :shade(0), :shade(0), :shade(2), :shade(2), :shade(2), :flip(0), :flip(1), :change_dive,
  :fill_or_clear, :fill_or_clear,
]

const trial_steps: List<Step> = [:suppose, :suppose, :suppose, :keep, :drop]

// Work has up to three parts: the slate, a trial's settled slate, and its supposition.
fn work_after(work: Str, step: Step) -> Text {
  var parts = work.split('/').list().map(part => Text(part))
  is_trial = parts.size > 1
  match step {
    :shade(column) => {
      if is_trial and (parts[1][column] != '.' or parts.get(2) == "{column}") { return work }
      shade = if work[column] == '~' { "." } else { "~" }
      parts[0] = "{parts[0][..column]}{shade}{parts[0][column + 1..]}"
      if parts.size == 2 { parts.push("{column}") }
      parts.join("/")
    }
    :suppose if not is_trial => "{work}/{work}"
    :keep => parts[0]
    :drop if is_trial => parts[1]
    else => work
  }
}

fn play(edit model: Model, player: Player, seat: Int, step: Step) {
  dive: Text = model.seats[seat].dive
  match step {
    :shade(_) | :suppose | :keep | :drop => {
      match step {
        :shade(column) => player.sweep(player.cells()[column])
        :suppose => player.tab.press("s")
        :keep => player.tab.press("k")
        else => player.tab.press("d")
      }

      work = work_after(model.shown(seat, dive), step)
      if work != model.shown(seat, dive) { model.change(seat, dive, work) }
    }
    :flip(switch) => {
      name = switches[switch]
      player.tab.click(name)
      model.change(seat, name, "{model.shown(seat, name) == "false"}")
    }
    :change_dive => {
      next = if dive == "1" { 2 } else { 1 }
      player.tab.click("Dives")
      player.tab.click(css(".dive-card", showing: dives[next - 1].name))
      model.seats[seat].dive = "{next}"
      model.change(seat, "opened", "{next}")
    }
    :fill_or_clear => {
      model.is_full = not model.is_full
      player.tab.set_storage_full(model.is_full)
    }
  }
}

test "all that can be saved is, no tab's save is erased, and the notice shows just when it's true" {
  set_time_limit(180s)
  seed = each(1..=7)
  choices = if seed <= 4 { steps } else { steps + trial_steps }
  var rng = random.new(seed)
  players = [Player { tab: open_tab("/?dive=1") }, Player { tab: open_tab("/?dive=1") }]
  var model = Model { stored: stored_things(players[0]), seats: [Seat {}, Seat {}] }
  for _ in 0..50 {
    seat = rng.below(2)
    play(edit model, players[seat], seat, choices[rng.below(choices.size)])
    expect stored_things(players[0]) == model.stored
    for i, player in players {
      expect player.tab.is_visible(notice) == not model.seats[i].unsaved.is_empty()
    }
  }

  for i, player in players {
    work = model.shown(i, model.seats[i].dive)
    expect player.slate().replace(" ", "") == work.cut('/').0
    expect player.tab.is_visible("Drop") == work.has('/')
    for name in switches {
      expect "{player.tab.is_checked(name)}" == model.shown(i, name)
    }
  }
}
