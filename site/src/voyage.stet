// Opening the dive that the page's address names.
import router
import worker
import widgets/toasts
import ./logbook
import ./presses
import ./rules/cave { Cave }
import ./rules/chart { chart, plan_for }
import ./rules/dive_id { DiveId }
import ./rules/dives { dives }
import ./session

live asked_for = router.query("dive")

// Until this is true, the session still has some other dive, which mustn't be shown or changed.
pub live is_ready = session.has_opened and DiveId.read(@asked_for else "") == session.id

pub fn go_to(id: DiveId) {
  presses.note_something_new()
  router.push("?dive={id.code()}")
}

pub fn new_seed() -> u32 { u32(1 + Random.below(999_999)) }

task follow_address {
  restart on @asked_for

  id = DiveId.read(@asked_for else "") else {
    if @asked_for is not none { toasts.show("That link doesn't lead to a dive.") }
    router.replace("?dive={logbook.last_opened().code()}")
    return
  }

  session.open(id, await find_cave(id))
}

fn find_cave(id: DiveId) -> Cave {
  match id {
    :listed(number) => dives[number - 1].cave()
    :uncharted(grade, seed) => {
      // Charting can take a second or two, which is too long to hold the page up if it can be
      // helped.
      plan = plan_for(grade)
      (await worker.run(() => chart(plan, seed))) else chart(plan, seed)
    }
  }
}
