// The note beside the slate, which says how the dive stands.
import icons { Icon }
import ./lamplight
import ./notice
import ./session
import ./voyage
import ./wording { describe_cave, describe_trial }

type Tone = plain | trial | hint | flaw | good

data Message { tone: Tone, title: Text?, words: Text }

// Its words are those of the sentences that aren't none.
fn say(tone: Tone, title: Str?, sentences: [Str?]) -> Message {
  Message { tone, title, words: sentences.filter_map(sentence => sentence).join(" ") }
}

live message = choose_message()

// The first case that applies is the note. Any answer from "Rule it out" begins the words of all
// but a hint or a question, and during a trial the title always names the supposition.
fn choose_message() -> Message {
  (verdict, answer) = (session.ruling?.verdict, session.ruling?.words)
  warning = session.warning?.words
  trial = describe_trial(session.sketch)
  is_trial = trial is not none

  if session.hint is some(shown) {
    say(:hint, shown.headline, [shown.words])
  } else if session.is_asking {
    // A warning's picture stays on the slate, so its words stay too.
    say(:hint, "Which cell?", ["Pick an unshaded cell.", warning])
  } else if verdict is some(:older_mistake(_)) {
    say(:flaw, trial, [answer])
  } else if verdict is some(:guessed(_)) {
    say(:flaw, trial, [answer, warning])
  } else if warning is not none and is_trial {
    say(:flaw, trial, [answer, "That can't be right.", warning])
  } else if warning is not none {
    say(:flaw, "That can't be right", [answer, warning])
  } else if session.is_solved {
    title = if notice.lets_note_say_mapped(session.id) { "Mapped" } else { "Solved, but not saved" }
    say(:good, title, [answer, describe_cave(session.sketch.cave)])
  } else if session.is_complete {
    say(:good, trial, [answer, "This trial completes the map. Keep it to see the cave."])
  } else if session.lacks_only_rock and is_trial {
    say(:good, trial, [answer, "Every marker is true, so what's left is rock."])
  } else if session.lacks_only_rock {
    say(:good, "Every marker is true", [
      answer,
      "You've found all the water, so what's left is rock.",
    ])
  } else if session.sketch.supposition() is not none {
    say(:trial, trial, [answer, "Shade what follows from it, and see where that leads."])
  } else if is_trial {
    say(:trial, trial, [
      "The next cell that you shade is your supposition. What's already shaded is settled.",
    ])
  } else if verdict is some(:ruled_out(_, _)) {
    say(:good, "Ruled out", [answer])
  } else {
    say(:plain, none, [session.id.advice()])
  }
}

pub view Note() {
  <section class="note" data-tone={@message.tone.name}>
    <div role="status">
      if @message.title is some(title) { <h3>{title}</h3> }
      <Words text={@message.words}/>
    </div>
    if session.is_solved { <Onward/> } else { <NoteButtons/> }
  </section>
}

// The words may have to scroll. With the key, new ones begin at their top.
view Words(text: Str) { <div class="words" key={text}><p>{text}</p></div> }

view NoteButtons() {
  <div class="row">
    if session.sketch.trial is none { <Helpers/> } else { <Endings/> }
    if session.hint is none and session.lacks_only_rock {
      <button class="primary" on.click={session.fill_in_rock()}>"Fill in the rock"</button>
    }
  </div>
}

// One button shows a hint and takes it, so that it keeps the focus as it changes.
view Helpers() {
  <button class.primary={session.hint is not none} on.click={session.show_or_take_hint()}>
    if session.hint is some(shown) {
      "Shade it as {shown.hint.shade.name}"
    } else {
      <Icon name={icons.lightbulb}/>
      "Hint"
    }
  </button>
  if session.hint is not none or session.is_asking {
    <button class="ghost" on.click={session.close_inquiry()}>"Close"</button>
  } else {
    <button disabled={not session.can_ask} on.click={session.ask_which_cell()}>"Ask"</button>
  }
  <button disabled={not session.sketch.can_suppose()} on.click={session.suppose()}>
    "Suppose"
  </button>
}

view Endings() {
  <button class.primary={session.is_complete} on.click={session.keep_trial()}>"Keep"</button>
  <button on.click={session.drop_trial()}>"Drop"</button>
  <button disabled={session.sketch.supposition() is none} on.click={session.rule_it_out()}>
    "Rule it out"
  </button>
}

view Onward() {
  <div class="row">
    <button class="primary" on.click={voyage.go_to(session.id.next(voyage.new_seed()))}>
      "Next dive"
      <Icon name={icons.arrow_right}/>
    </button>
    <button on.click={if lamplight.is_touring { lamplight.stop() } else { lamplight.start() }}>
      <Icon name={icons.flashlight}/>
      if lamplight.is_touring { "Skip the tour" } else { "Tour again" }
    </button>
  </div>
}
