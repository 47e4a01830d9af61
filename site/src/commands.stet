// The keyboard's shortcuts.
import widgets/shortcuts { Command }
import ./rules/puzzle { other_shade }
import ./session

pub type Order =
  | water
  | rock
  | rub_out
  | swap
  | undo
  | redo
  | hint
  | ask
  | close
  | suppose
  | keep
  | drop
  | rule_out

pub const commands: List<Command<Order>> = [
  Command { id: Order.water, label: "Shade the framed cell as water", keys: "w" },
  Command { id: Order.rock, label: "Shade it as rock", keys: "r" },
  Command { id: Order.rub_out, label: "Rub it out", keys: "e" },
  Command { id: Order.swap, label: "Swap pencils", keys: "x" },
  Command { id: Order.undo, label: "Undo", keys: "mod+z" },
  Command { id: Order.redo, label: "Redo", keys: "mod+shift+z" },
  Command { id: Order.hint, label: "Ask for a hint, or take it", keys: "h" },
  Command { id: Order.ask, label: "Ask about a cell", keys: "a" },
  Command { id: Order.close, label: "Close the hint or the question", keys: "escape" },
  Command { id: Order.suppose, label: "Suppose", keys: "s" },
  Command { id: Order.keep, label: "Keep the trial", keys: "k" },
  Command { id: Order.drop, label: "Drop the trial", keys: "d" },
  Command { id: Order.rule_out, label: "Rule it out", keys: "o" },
]

pub fn obey(order: Order, is_repeat: Bool) {
  // A key that's held down would take one hint after another, before any could be read.
  if is_repeat and order is not (:undo | :redo) { return }

  match order {
    :water => session.shade_cursor(:water)
    :rock => session.shade_cursor(:rock)
    :rub_out => session.shade_cursor(:unshaded)
    :swap => session.pick_pencil(other_shade(session.pencil))
    :undo => session.undo_step()
    :redo => session.redo_step()
    :hint => session.show_or_take_hint()
    :ask => session.ask_which_cell()
    :close => session.close_inquiry()
    :suppose => session.suppose()
    :keep => session.keep_trial()
    :drop => session.drop_trial()
    :rule_out => session.rule_it_out()
  }
}
