import test_tabs { css, open_tab }

with test_tabs

test "the page fits a phone" {
  tab = open_tab("/")
  tab.resize(390, 800)
  expect not tab.overflows_horizontally(css("html"))
  tab.click("Edit its sockets")
  expect not tab.overflows_horizontally(css("html"))
}

test "a rig can be emptied, and brought back" {
  tab = open_tab("/")
  tab.click("New call")
  tab.click("Edit its sockets")
  tab.click("Remove Desk")
  tab.click("Remove Mains")
  expect tab.is_visible("The rig is empty. Add a device to begin.")
  for _ in 0..3 { tab.click("Undo") }
  expect tab.is_visible("8 suspects")
}

test "nothing that someone might click makes the page panic" {
  set_time_limit(120s)
  open_tab("/").run_random_steps(300)
}
