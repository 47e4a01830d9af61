// The note beside the slate, which says how the dive stands.
import icons { Icon }
import ./explain { explain_flaw, explain_hint, explain_verdict, headline }
import ./lamplight
import ./notice
import ./rules/flaws { Flaw }
import ./session
import ./voyage
import ./wording { describe_cave, describe_trial }

type Tone = plain | trial | hint | flaw | good

data Message { tone: Tone, title: Text?, words: Text }

live message =
  with_verdict(if session.sketch.trial is none { usual_message() } else { trial_message() })

// A verdict comes first, and whatever else the player needs to know follows it.
fn with_verdict(message: Message) -> Message {
  verdict = session.verdict else return message
  if message.tone is :hint { return message }

  answer = explain_verdict(session.puzzle, session.sketch.settled(), verdict)
  match verdict {
    :older_mistake(_) => Message { ..message, tone: :flaw, words: answer }
    :guessed(_) => {
      words = if session.flaw is some(flaw) { "{answer} {warn_of(flaw)}" } else { answer }
      Message { ..message, tone: :flaw, words }
    }
    :ruled_out(_, _) if message.tone is :plain => Message {
      tone: :good,
      title: "Ruled out",
      words: answer,
    }
    :ruled_out(_, _) | :no_contradiction => Message { ..message, words: "{answer} {message.words}" }
  }
}

fn usual_message() -> Message {
  (puzzle, slate) = (session.puzzle, session.sketch.slate)
  if session.hint is some(hint) {
    Message {
      tone: :hint,
      title: headline(puzzle, slate, hint),
      words: explain_hint(puzzle, slate, hint),
    }
  } else if session.is_asking {
    // A warning's picture stays on the slate, so its words stay too.
    prompt = "Pick an unshaded cell."
    words: Text = if session.flaw is some(flaw) { "{prompt} {warn_of(flaw)}" } else { prompt }
    Message { tone: :hint, title: "Which cell?", words }
  } else if session.flaw is some(flaw) {
    Message { tone: :flaw, title: "That can't be right", words: warn_of(flaw) }
  } else if session.is_solved {
    title = if notice.lets_note_say_mapped(session.id) { "Mapped" } else { "Solved, but not saved" }
    Message { tone: :good, title, words: describe_cave(session.sketch.cave) }
  } else if session.lacks_only_rock {
    Message {
      tone: :good,
      title: "Every marker is true",
      words: "You've found all the water, so what's left is rock.",
    }
  } else {
    Message { tone: :plain, title: none, words: session.id.advice() }
  }
}

// Whatever else there is to say, the title names the supposition.
fn trial_message() -> Message {
  title = describe_trial(session.sketch)
  if session.flaw is some(flaw) {
    Message { tone: :flaw, title, words: "That can't be right. {warn_of(flaw)}" }
  } else if session.is_complete {
    Message { tone: :good, title, words: "This trial completes the map. Keep it to see the cave." }
  } else if session.lacks_only_rock {
    Message { tone: :good, title, words: "Every marker is true, so what's left is rock." }
  } else if session.sketch.supposition() is none {
    Message {
      tone: :trial,
      title,
      words: "The next cell that you shade is your supposition. What's already shaded is settled.",
    }
  } else {
    Message { tone: :trial, title, words: "Shade what follows from it, and see where that leads." }
  }
}

fn warn_of(flaw: Flaw) -> Text {
  "As the slate stands, {explain_flaw(session.puzzle, session.sketch.slate, flaw)}"
}

pub view Note() {
  <section class="note" data-tone={@message.tone.name}>
    <div role="status">
      if @message.title is some(title) { <h3>{title}</h3> }
      <Words text={@message.words}/>
    </div>
    if session.is_solved { <Onward/> } else { <NoteButtons/> }
  </section>
}

// The words may have to scroll. With the key, new ones begin at their top.
view Words(text: Str) { <div class="words" key={text}><p>{text}</p></div> }

view NoteButtons() {
  <div class="row">
    if session.sketch.trial is none { <Helpers/> } else { <Endings/> }
    if session.hint is none and session.lacks_only_rock {
      <button class="primary" on.click={session.fill_in_rock()}>"Fill in the rock"</button>
    }
  </div>
}

// One button shows a hint and takes it, so that it keeps the focus as it changes.
view Helpers() {
  <button class.primary={session.hint is not none} on.click={session.show_or_take_hint()}>
    if session.hint is some(hint) {
      "Shade it as {hint.shade.name}"
    } else {
      <Icon name={icons.lightbulb}/>
      "Hint"
    }
  </button>
  if session.hint is not none or session.is_asking {
    <button class="ghost" on.click={session.close_inquiry()}>"Close"</button>
  } else {
    <button disabled={not session.can_ask} on.click={session.ask_which_cell()}>"Ask"</button>
  }
  <button disabled={not session.sketch.can_suppose()} on.click={session.suppose()}>
    "Suppose"
  </button>
}

view Endings() {
  <button class.primary={session.is_complete} on.click={session.keep_trial()}>"Keep"</button>
  <button on.click={session.drop_trial()}>"Drop"</button>
  <button disabled={session.sketch.supposition() is none} on.click={session.rule_it_out()}>
    "Rule it out"
  </button>
}

view Onward() {
  <div class="row">
    <button class="primary" on.click={voyage.go_to(session.id.next(voyage.new_seed()))}>
      "Next dive"
      <Icon name={icons.arrow_right}/>
    </button>
    <button on.click={if lamplight.is_touring { lamplight.stop() } else { lamplight.start() }}>
      <Icon name={icons.flashlight}/>
      if lamplight.is_touring { "Skip the tour" } else { "Tour again" }
    </button>
  </div>
}
