import icons { Icon }
import widgets/shortcuts
import ../workspace

pub type Command = undo | redo

pub const commands = [
  shortcuts.Command { id: Command.undo, label: "Undo", keys: "mod+z" },
  shortcuts.Command { id: Command.redo, label: "Redo", keys: "mod+shift+z" },
]

pub fn run(command: Command) {
  match command {
    :undo => workspace.step_back()
    :redo => workspace.step_forward()
  }
}

pub view HistoryButtons() {
  <button
    class="ghost icon"
    aria-label="Undo"
    data-tip="Undo"
    disabled={not workspace.can_undo}
    on.click={run(:undo)}
  >
    <Icon name={icons.undo_2}/>
  </button>
  <button
    class="ghost icon"
    aria-label="Redo"
    data-tip="Redo"
    disabled={not workspace.can_redo}
    on.click={run(:redo)}
  >
    <Icon name={icons.redo_2}/>
  </button>
}
