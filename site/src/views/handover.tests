// Saving a call as a file, and opening one.
import test_tabs { css, open_tab }
import ../steps { headline }

with test_tabs

test "a saved call opens in another browser, and a damaged file changes nothing" {
  tab = open_tab("/")
  steps.answer(tab, "No")
  tab.click("Save as a file")

  other = open_tab("/", browser: "colleague")
  steps.open_file(other, `{"name": "package"}`)
  expect other.has_text(css(".toast"), "isn't a saved call") and headline(other) == "8 suspects"
  steps.open_file(other, tab.downloads()[0].text())
  expect headline(other) == "4 suspects"
}
