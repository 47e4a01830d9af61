// The note beside the slate, which says how the dive stands.
import icons { Icon }
import ./explain { explain_flaw, explain_hint, headline }
import ./lamplight
import ./session
import ./voyage
import ./wording { describe_cave }

type Tone = plain | hint | flaw | good

live tone = find_tone()

fn find_tone() -> Tone {
  if session.hint is not none { return :hint }
  if session.flaw is not none { return :flaw }
  if session.is_solved or session.lacks_only_rock { :good } else { :plain }
}

pub view Note() {
  (puzzle, slate) = (session.puzzle, session.sketch.slate)

  <section class="note" data-tone={@tone.name}>
    <div role="status">
      if session.hint is some(hint) {
        <h3>{headline(puzzle, slate, hint)}</h3>
        <Words text={explain_hint(puzzle, slate, hint)}/>
      } else if session.flaw is some(flaw) {
        <h3>"That can't be right"</h3>
        <Words text="As the slate stands, {explain_flaw(puzzle, slate, flaw)}"/>
      } else if session.is_solved {
        <h3>"Mapped"</h3>
        <Words text={describe_cave(session.sketch.cave)}/>
      } else if session.lacks_only_rock {
        <h3>"Every marker is true"</h3>
        <Words text="You've found all the water, so what's left is rock."/>
      } else {
        <Words text={session.id.advice()}/>
      }
    </div>
    if session.is_solved { <Onward/> } else { <NoteButtons/> }
  </section>
}

// The words may have to scroll. With the key, new ones begin at their top.
view Words(text: Str) { <div class="words" key={text}><p>{text}</p></div> }

// One button asks for a hint and takes it, so that it keeps the focus as it changes.
view NoteButtons() {
  <div class="row">
    <button class.primary={@tone is :hint} on.click={session.ask_or_take_hint()}>
      if session.hint is some(hint) {
        "Shade it as {hint.shade.name}"
      } else {
        <Icon name={icons.lightbulb}/>
        "Hint"
      }
    </button>
    if session.hint is not none {
      <button class="ghost" on.click={session.dismiss_hint()}>"Close"</button>
    } else if session.lacks_only_rock {
      <button class="primary" on.click={session.fill_in_rock()}>"Fill in the rock"</button>
    }
  </div>
}

view Onward() {
  <div class="row">
    <button class="primary" on.click={voyage.go_to(session.id.next(voyage.new_seed()))}>
      "Next dive"
      <Icon name={icons.arrow_right}/>
    </button>
    <button on.click={if lamplight.is_touring { lamplight.stop() } else { lamplight.start() }}>
      <Icon name={icons.flashlight}/>
      if lamplight.is_touring { "Skip the tour" } else { "Tour again" }
    </button>
  </div>
}
