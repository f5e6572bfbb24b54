// The keyboard's shortcuts.
import widgets/shortcuts { Command }
import ./session

pub type Action = pick(Int) | put_back | undo | restart | hint

// The help lists these, and the number keys have a line of their own there.
pub const listed: List<Command<Action>> = [
  Command { id: Action.put_back, label: "Put a garment back", keys: "escape" },
  Command { id: Action.undo, label: "Undo", keys: "u" },
  Command { id: Action.restart, label: "Restart the room", keys: "r" },
  Command { id: Action.hint, label: "Ask for a hint", keys: "h" },
]

pub live all: List<Command<Action>> = listed
  + [Command { id: Action.undo, label: "Undo", keys: "mod+z" }]
  + List.filled_by(session.game.hall.bag.size, pocket => {
    Command { id: Action.pick(pocket), label: "Pick a garment", keys: "{pocket + 1}" }
  })

pub fn run(chosen: Action) {
  match chosen {
    :pick(pocket) => session.pick(pocket)
    :put_back => session.put_back()
    :undo => session.undo()
    :restart => session.restart()
    :hint => session.ask_for_hint()
  }
}
