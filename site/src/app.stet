import widgets/dialog
import widgets/shortcuts { Command }
import widgets/tabs
import widgets/toasts
import widgets/tooltips
import ./notebook
import ./rules/situation { Cell }
import ./screens { Screen }
import ./trowel
import ./views/bench { Bench }
import ./views/hills { HillsideScreen }
import ./views/masthead { Masthead, Scoreline }
import ./views/notes { FieldNotes }
import ./views/theory { TheoryPanel }

type Shortcut = choose(Cell) | advance | undo | redo

const commands: List<Command<Shortcut>> = [
  Command { id: :choose(:fern), label: "Plant ashfern", keys: "1" },
  Command { id: :choose(:bell), label: "Plant emberbell", keys: "2" },
  Command { id: :choose(:puff), label: "Plant smokepuff", keys: "3" },
  Command { id: :choose(:bare), label: "Dig up", keys: "4" },
  Command { id: :advance, label: "Advance one season", keys: "a" },
  Command { id: :undo, label: "Undo planting", keys: "mod+z" },
  Command { id: :redo, label: "Redo planting", keys: "mod+shift+z" },
]

fn run(shortcut: Shortcut) {
  // These all work on the plot, which mustn't change while it's out of sight.
  if screens.current != :plot { return }
  match shortcut {
    :choose(cell) => trowel.choose(cell)
    :advance => notebook.advance_season()
    :undo => notebook.undo_planting()
    :redo => notebook.redo_planting()
  }
}

view Page() {
  var listener = shortcuts.Listener()

  <div on.keydown={if @listener.press(event, commands) is some(shortcut) { run(shortcut) }}>
    <Masthead/>
    <main>
      <div class="tab-bar">
        <tabs.Tabs
          id="screens"
          aria-label="Fieldwork"
          items={Screen.all}
          selected={screens.current}
          on.select={screens.show(value)}
        >
          view label(screen) { {screen.label} }
        </tabs.Tabs>
        <Scoreline/>
      </div>
      <tabs.Panel id="screens">
        match screens.current {
          :plot => <div class="desk"><Bench/><TheoryPanel/></div>
          :notes => <div class="desk"><FieldNotes/><TheoryPanel/></div>
          :hillside => <HillsideScreen/>
        }
      </tabs.Panel>
    </main>
    <dialog.ConfirmDialog/>
    <toasts.ToastList/>
    <tooltips.Tooltips/>
  </div>
}
