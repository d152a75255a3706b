// Keeps the notebook in the browser's storage, which every tab shares, and which may be full.
import storage
import ./rules/salvage { read_notebook, text_of }
import ./rules/saved_work { Notebook }

const save_key = "notebook"
const copy_key = "notebook.unread"

// `on.outside_change` runs when the value has been replaced by another tab's.
pub helper shared_save(on.outside_change) {
  live slot = storage.slot(
    save_key,
    Notebook {},
    from_text: read_notebook,
    to_text: text_of,
    shows_notice: false,
    on.outside_change: on.outside_change(),
  )

  // The slot doesn't listen to other tabs while its saves are failing.
  live other_tabs = storage.watch(save_key, on.outside_change: give_way())

  // What the storage held when a save last failed.
  var text_at_failure: Text? = none

  // The last damaged text that was saved over, and whether it's still waiting for room to be
  // copied.
  var replaced_text: Text? = none
  var owes_copy = false

  // How often this tab's unsaved work has given way to another's save.
  pub var losses = 0

  pub live value: Notebook = @slot.value
  pub live is_unsaved = @slot.has_failed
  pub live damaged_text: Text? = @slot.value.salvaged_from else @replaced_text

  // Nothing is saved if the change fails.
  pub fn change<E>(make_change: pure fn(edit Notebook) fails E) fails E {
    // A tab that was frozen may not have heard of another's save.
    give_way()
    replaced = @slot.change(it => {
      make_change(edit it)
      it.salvaged_from.take()
    })

    note_failure()
    if replaced is not none { (@replaced_text, @owes_copy) = (replaced, true) }
    if @owes_copy {
      @owes_copy = not Storage.set(:local, copy_key, @replaced_text)
    }
  }

  fn note_failure() {
    if @slot.has_failed { @text_at_failure = Storage.get(:local, save_key) }
  }

  // Another tab's saved work outranks this one's unsaved work. Until the slot has been set to it,
  // every change fails, so as not to erase it.
  fn give_way() {
    if not @slot.has_failed { return }
    stored = Storage.get(:local, save_key)
    if stored == @text_at_failure { return }

    // If the storage was emptied, there's nothing to give way to.
    var kept = copy @slot.value
    if stored is some(text) and read_notebook(text) is some(theirs) and theirs != kept {
      kept = theirs
      @losses += 1
      on.outside_change()
    }

    @slot.set(kept)
    note_failure()
  }
}
