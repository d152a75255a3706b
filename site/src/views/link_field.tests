import test_tabs { open_tab }
import ../helpers { link_in }

type RefusingCopier {}

RefusingCopier is Copier {
  fn write(self, _text: Str) -> Copier.write { :refused }
}

test "if the browser won't copy a link, the player is told, and can still select it"
    with test_tabs, Copier = RefusingCopier {} {
  address = "/#AwgAAADAAABgdAAAFoNUd28gU3RlcA774378a4"
  tab = open_tab(address)
  for label in ["Burns", "Copy link"] { tab.click(label) }
  expect tab.is_visible("This browser wouldn't copy it. Select the link, and copy it yourself.")
  expect not tab.is_visible("Link copied")
  expect tab.is_visible("Link") and link_in(tab) == address
}
