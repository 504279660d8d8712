// What becomes of the saves when the browser's storage fills up.
import test_tabs { BrowserTab, css, open_tab }
import ./player { portions, type_letters }

with test_tabs

const notice = "Your changes couldn't be saved on this device."

fn pick(tab: BrowserTab, cake: Cake) {
  tab.click(css(`[data-tip="Pick a cake"]`))
  tab.click(css("#pick-{cake.name}"))
}

test "a tab saves again once the storage has room, though another tab has saved meanwhile" {
  first = open_tab("/")
  second = open_tab("/")
  first.press("c")
  first.set_storage_full(true)
  first.press("h")
  expect first.is_visible(notice)
  first.set_storage_full(false)
  pick(second, :winter)
  second.press("f")
  type_letters(first, "oc")
  expect not first.is_visible(notice)
  first.reload()
  expect portions(first) == ["choc", "empty"]
  pick(first, :winter)
  expect portions(first) == ["f", "empty"]
}
