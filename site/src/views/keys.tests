import test_tabs { BrowserTab, css, open_tab }
import ../steps { findings, headline }

with test_tabs

test "a call can be worked from the keyboard" {
  tab = open_tab("/")
  for key in ["[", "[", "[", "]", "1", "y"] { tab.press(key) }
  expect findings(tab)[..2]
    == ["The control plug going into Wash 3 has signal", "Wash 2 is working"]
  tab.press("ctrl+z")
  expect headline(tab) == "2 suspects"
  tab.press("n")
  expect findings(tab)[0] == "The control plug going into Wash 3 has no signal"
  tab.press("p")
  expect tab.texts(css(".centered-panel h2")) == ["Wash distro"]
}

test "a device is found by its name" {
  tab = open_tab("/")
  tab.press("/")
  tab.type(css("dialog input"), "back 3")
  tab.press("enter")
  expect tab.texts(css(".centered-panel h2")) == ["Back 3"]
}

test "keys that are typed in a field or a select answer nothing" {
  tab = open_tab("/")
  tab.click("Edit its sockets")
  tab.press_in("Name", "n")
  tab.press_in("Thru to", "y")
  expect findings(tab).size == 9
}

fn run_command(tab: BrowserTab, label: Str) {
  tab.press("/")
  tab.type(css("dialog input"), label)
  tab.press("enter")
}

test "a key or a command leaves a mark on, and the button beside the name takes it off" {
  tab = open_tab("/")
  tab.press("2")
  expect headline(tab) == "8 suspects"
  run_command(tab, "Mark unresponsive")
  expect headline(tab) == "8 suspects" and findings(tab).size == 9 and tab.is_disabled("Undo")

  for _ in 0..2 { tab.press("1") }
  expect findings(tab)[0] == "Wash 4 is working"
  expect steps.suspects(tab) == ["Control cable from Wash 4 to Wash 5"]
  tab.click("Undo")
  expect headline(tab) == "8 suspects" and tab.is_disabled("Undo")

  tab.click(css(".marks button", text: "Unresponsive"))
  expect headline(tab) == "9 suspects" and not findings(tab).has("Wash 4 is unresponsive")
}
