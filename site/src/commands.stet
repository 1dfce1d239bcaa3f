// What the buttons and the keys can do.
import widgets/shortcuts { Command }
import ./dye { dye_of }
import ./session { Session }

pub type Action =
  | pick(Int)
  | nudge(Int, Int)
  | turn
  | put_down
  | put_back
  | let_go
  | next_place
  | tack
  | look_under
  | undo
  | redo
  | clear
  | hint

pub const with_a_carpet: List<Command<Action>> = [
  Command { id: :nudge(0, -1), label: "Move up", keys: "up" },
  Command { id: :nudge(0, 1), label: "Move down", keys: "down" },
  Command { id: :nudge(-1, 0), label: "Move left", keys: "left" },
  Command { id: :nudge(1, 0), label: "Move right", keys: "right" },
  Command { id: :turn, label: "Turn", keys: "r" },
  Command { id: :put_down, label: "Unroll", keys: "enter" },
  Command { id: :put_back, label: "Put back in stock", keys: "backspace" },
  Command { id: :let_go, label: "Leave where it was", keys: "escape" },
]

pub const at_any_time: List<Command<Action>> = [
  Command { id: :next_place, label: "Next place", keys: "n" },
  Command { id: :tack, label: "Tack or free a carpet", keys: "t" },
  Command { id: :look_under, label: "Look under", keys: "l" },
  Command { id: :hint, label: "Hint", keys: "h" },
  Command { id: :undo, label: "Undo", keys: "mod+z" },
  Command { id: :redo, label: "Redo", keys: "mod+shift+z" },
]

const while_tacking: List<Command<Action>> = [
  Command { id: :let_go, label: "Tack nothing", keys: "escape" },
]

// With an empty hand, Enter and the arrows are left to the browser.
pub fn available(session: Session) -> List<Command<Action>> {
  picks = List.filled_by(session.game.layout.size, carpet => Command<Action> {
    id: :pick(carpet),
    label: "Pick up the {dye_of(carpet).name} carpet",
    keys: "{carpet + 1}",
  })

  if session.is_tacking { return picks + at_any_time + while_tacking }
  if session.held is none { picks + at_any_time } else { picks + at_any_time + with_a_carpet }
}

pub fn perform(edit session: Session, action: Action) {
  match action {
    :pick(carpet) => match session.choice(carpet) {
      :tack => session.toggle_tack(carpet)
      :turn => session.turn()
      :refuse => session.pick_up(carpet)
      :pick_up => {
        session.pick_up(carpet)
        session.nudge(0, 0)
      }
    }
    :nudge(x, y) => session.nudge(x, y)
    :turn => session.turn()
    :put_down => _ = session.put_down()
    :put_back => session.return_to_stock()
    :let_go => session.settle()
    :next_place => session.lay_in_next_place()
    :tack => session.toggle_tacking()
    :look_under => session.toggle_looking_under()
    :undo => session.undo()
    :redo => session.redo()
    :clear => session.clear()
    :hint => session.ask_for_hint()
  }
}
