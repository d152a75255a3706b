// The keyboard shortcuts.
import widgets/shortcuts { Command }
import ./notebook
import ./rules/situation { Cell }
import ./screens
import ./trowel

pub type Shortcut = choose(Cell) | advance | undo | redo

pub const commands: List<Command<Shortcut>> = [
  Command { id: :choose(:fern), label: "Plant ashfern", keys: "1" },
  Command { id: :choose(:bell), label: "Plant emberbell", keys: "2" },
  Command { id: :choose(:puff), label: "Plant smokepuff", keys: "3" },
  Command { id: :choose(:bare), label: "Dig up", keys: "4" },
  Command { id: :advance, label: "Advance one season", keys: "a" },
  Command { id: :undo, label: "Undo planting", keys: "mod+z" },
  Command { id: :redo, label: "Redo planting", keys: "mod+shift+z" },
]

pub fn run(shortcut: Shortcut) {
  // These all work on the plot, which mustn't change while it's out of sight.
  if screens.current is not :fieldwork(:plot) { return }
  match shortcut {
    :choose(cell) => trowel.choose(cell)
    :advance => notebook.advance_season()
    :undo => notebook.undo_planting()
    :redo => notebook.redo_planting()
  }
}
