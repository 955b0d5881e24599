import widgets/shortcuts { Command }

pub type Action = undo | redo | restart | hint

pub const commands: List<Command<Action>> = [
  Command { id: Action.undo, label: "Undo", keys: "z" },
  Command { id: Action.redo, label: "Redo", keys: "y" },
  Command { id: Action.restart, label: "Restart", keys: "r" },
  Command { id: Action.hint, label: "Hint", keys: "h" },
]
