// A shared burn's link, ready to copy.
import icons { Icon }
import widgets/toasts
import ../copying { Copier }
import ../links
import ../rules/sharing { SharedBurn }

pub view LinkField(shared: SharedBurn) {
  live address = links.link_to(shared)

  action copy_link() {
    skip if running

    if await Copier.write(@address) is :copied {
      toasts.show("Link copied", kind: :success)
    } else {
      toasts.show(
        "This browser wouldn't copy it. Select the link, and copy it yourself.",
        kind: :warning,
      )
    }
  }

  <div class="link-field">
    <input aria-label="Link" readonly value={@address}/>
    <button on.click={copy_link()}><Icon name={icons.clipboard_copy}/>"Copy link"</button>
  </div>
}
