import router
import widgets/dialog
import widgets/shortcuts
import widgets/tabs
import widgets/toasts
import widgets/tooltips
import ./screens { Tab }
import ./views/bench { Bench }
import ./views/hills { HillsideScreen }
import ./views/masthead { Masthead, Scoreline }
import ./views/notes { FieldNotes }
import ./views/theory { TheoryPanel }
import ./views/workshop { Workshop }
import ./copying { BrowserCopier, Copier }
import ./keys
import ./links
import ./notebook

with Copier = BrowserCopier {}

// A burn is never started over or removed unless the player has just agreed to it.
claim before notebook.start_over(_) { dialog.confirm returned true }
claim before notebook.remove_burn(_) { dialog.confirm returned true }

// Nor is a draft that has work in it replaced.
claim before notebook.start_draft(_, may_replace) {
  not may_replace or dialog.confirm returned true
}

view Page() {
  var listener = shortcuts.Listener()

  task report_damage {
    restart on notebook.damaged_text

    if notebook.damaged_text is none { return }
    notice = "Your saved work was damaged, and some of it may be missing."
    toasts.show(notice, kind: :warning, duration: 0s)
  }

  task report_loss {
    restart on notebook.losses

    if notebook.losses == 0 { return }
    notice = "Another tab has saved, so the work that this tab couldn't save was lost."
    toasts.show(notice, kind: :warning, duration: 0s)
  }

  task follow_link {
    restart on router.fragment()

    if not router.fragment().is_empty() { links.follow(router.fragment()) }
  }

  <div
    on.keydown={if @listener.press(event, keys.commands) is some(shortcut) { keys.run(shortcut) }}
  >
    if notebook.is_unsaved {
      <p class="unsaved" role="alert">"Your changes aren't being saved on this device."</p>
    }
    <Masthead/>
    <main>
      match screens.current {
        :fieldwork(tab) => <Fieldwork tab={tab}/>
        :workshop => <Workshop/>
      }
    </main>
    <dialog.ConfirmDialog/>
    <toasts.ToastList/>
    <tooltips.Tooltips/>
  </div>
}

view Fieldwork(tab: Tab) {
  <div class="tab-bar">
    <tabs.Tabs
      id="screens"
      aria-label="Fieldwork"
      items={Tab.all}
      selected={tab}
      on.select={screens.show_tab(value)}
    >
      view label(item) { {item.label} }
    </tabs.Tabs>
    <Scoreline/>
  </div>
  <tabs.Panel id="screens">
    match tab {
      :plot => <div class="desk"><Bench/><TheoryPanel/></div>
      :notes => <div class="desk"><FieldNotes/><TheoryPanel/></div>
      :hillside => <HillsideScreen/>
    }
  </tabs.Panel>
}
