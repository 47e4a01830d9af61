// Choosing a dive.
import browser
import ./draw/cavern { draw_cavern }
import ./draw/pen { prepare }
import ./draw/slate { draw_clues, draw_ground }
import ./logbook
import ./notice
import ./overlay { Overlay }
import ./picture { Picture }
import ./rules/chart { Grade, plan_for }
import ./rules/dive_id { DiveId, grade_title }
import ./rules/dives { dives }
import ./rules/judge { is_solution }
import ./rules/puzzle { Puzzle, Slate, fits }
import ./session
import ./voyage

pub view Picker(on.close) {
  live unfinished = logbook.unfinished().filter(id => id is :uncharted(_, _))

  fn choose(id: DiveId) {
    voyage.go_to(id)
    on.close()
  }

  <Overlay title="Dives" on.close={on.close()}>
    <ol class="listed">
      for number in 1..=dives.size {
        <li><DiveCard number={number} on.pick={choose(:listed(number))}/></li>
      }
    </ol>
    <div class="uncharted">
      <p><strong>"Uncharted."</strong> " A new cave every time."</p>
      for grade in Grade.all {
        grid = plan_for(grade).grid
        <button on.click={choose(:uncharted(grade, voyage.new_seed()))}>
          "{grade_title(grade)} {grid.width} × {grid.height}"
        </button>
      }
    </div>
    if not @unfinished.is_empty() {
      <div class="uncharted unfinished">
        <p><strong>"Started."</strong> " Uncharted caves that you can go back to."</p>
        for id in @unfinished key id.code() {
          <button on.click={choose(id)}>{id.title()}</button>
        }
      </div>
    }
  </Overlay>
}

type Progress = unstarted | started | mapped | not_saved

view DiveCard(number: Int, on.pick) {
  id = DiveId.listed(number)
  puzzle = dives[number - 1].puzzle
  saved = logbook.saved_work(id)
  preview = if fits(puzzle, saved.settled()) { saved.settled() } else { puzzle.fresh_slate() }
  progress: Progress = if logbook.is_mapped(id) {
    if notice.lets_card_say_mapped(id) { :mapped } else { :not_saved }
  } else if fits(puzzle, saved.slate) {
    :started
  } else {
    :unstarted
  }

  label: Text = match progress {
    :unstarted => "{puzzle.grid.width} × {puzzle.grid.height}"
    :started => "Started"
    :mapped => "Mapped"
    :not_saved => "Not saved"
  }

  <button
    class="plain dive-card"
    class.mapped={progress == :mapped}
    aria-current={if id == session.id { "true" }}
    aria-label="{id.title()}, {label}"
    autofocus={id == session.id}
    on.click={on.pick()}
  >
    <Picture on.paint={paint_preview(value, puzzle, preview)}/>
    <span>{id.title()}</span>
    <small>"Dive {number} · {label}"</small>
  </button>
}

fn paint_preview(canvas: HTMLCanvasElement, puzzle: Puzzle, slate: Slate) {
  pen = prepare(canvas, canvas.client_width, puzzle.grid) else return
  if is_solution(puzzle, slate) { return draw_cavern(pen, puzzle, slate) }
  draw_ground(pen, puzzle, slate)
  draw_clues(pen, puzzle, slate, [])
}
