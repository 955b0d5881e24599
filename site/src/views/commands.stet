import widgets/shortcuts { Command }

pub type Action = undo | redo | restart

pub const commands: List<Command<Action>> = [
  Command { id: Action.undo, label: "Undo", keys: "z" },
  Command { id: Action.redo, label: "Redo", keys: "y" },
  Command { id: Action.restart, label: "Restart", keys: "r" },
]
