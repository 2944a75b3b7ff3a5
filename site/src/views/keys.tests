import test_tabs { BrowserTab, css, open_tab, wait }
import ../rules/call_file
import ../rules/calls { Call }
import ../rules/small_rig { a, d, splitter }
import ../samples { Sample }
import ../steps { findings, headline }

with test_tabs

test "a call can be worked from the keyboard" {
  tab = open_tab("/")
  for key in ["[", "[", "[", "]", "1", "y"] { tab.press(key) }
  expect findings(tab)[..2]
    == ["The control plug going into Wash 3 has signal", "Wash 2 is working"]
  tab.press("ctrl+z")
  expect headline(tab) == "2 suspects"
  tab.press("n")
  expect findings(tab)[0] == "The control plug going into Wash 3 has no signal"
  tab.press("p")
  expect tab.texts(css(".centered-panel h2")) == ["Wash distro"]
}

test "a device is found by its name" {
  tab = open_tab("/")
  tab.press("/")
  tab.type(css("dialog input"), "back 3")
  tab.press("enter")
  expect tab.texts(css(".centered-panel h2")) == ["Back 3"]
}

test "keys that are typed in a field or a select answer nothing" {
  tab = open_tab("/")
  tab.click("Edit its sockets")
  tab.press_in("Name", "n")
  tab.press_in("Thru to", "y")
  expect findings(tab).size == 9
}

fn run_command(tab: BrowserTab, label: Str) {
  tab.press("/")
  tab.type(css("dialog input"), label)
  tab.press("enter")
}

test "a key or a command leaves a mark on, and the button beside the name takes it off" {
  tab = open_tab("/")
  tab.press("2")
  expect headline(tab) == "8 suspects"
  run_command(tab, "Mark unresponsive")
  expect headline(tab) == "8 suspects" and findings(tab).size == 9 and tab.is_disabled("Undo")

  for _ in 0..2 { tab.press("1") }
  expect findings(tab)[0] == "Wash 4 is working"
  expect steps.suspects(tab) == ["Control cable from Wash 4 to Wash 5"]
  tab.click("Undo")
  expect headline(tab) == "8 suspects" and tab.is_disabled("Undo")

  tab.click(css(".marks button", text: "Unresponsive"))
  expect headline(tab) == "9 suspects" and not findings(tab).has("Wash 4 is unresponsive")
}

test "whatever a device's mark was, each way to give it one leaves it with that, and all else" {
  set_time_limit(120s)
  (device, status) = (each(a, splitter), Status.all[each(0..Status.all.size)])
  var call = Call { rig: small_rig.build() }
  if Status.all.get(each(0..=Status.all.size)) is some(had) { call.record(:mark(device, had)) }
  call.record(:mark(d, :working))
  is_new = call.status(device) != status

  tab = open_tab("/")
  steps.load_call(tab, call)
  steps.center(tab, call.rig.name(device))
  label = "Mark {status.name}"
  way = each("key", "command", "plot")
  if way == "plot" { tab.click(label) }
  for _ in 0..2 {
    // Otherwise two clicks on the plot are a double click, which needs Chromium.
    wait(1s)
    match way {
      "key" => tab.press("{Int(status) + 1}")
      "command" => run_command(tab, label)
      else => steps.center(tab, call.rig.name(device))
    }

    expected = if is_new { [:mark(d, :working), :mark(device, status)] } else { call.findings }
    expect call_file.read(steps.stored(tab) else "")?.findings == expected
  }

  // There's one step to undo if the mark was new, and otherwise none.
  if is_new { tab.click("Undo") }
  expect tab.is_disabled("Undo") and steps.stored(tab) == call_file.write(call)
}

test "a mark that's there already keeps Redo, and doesn't replace a call that can't be read" {
  tab = open_tab("/")
  for key in ["y", "ctrl+z", "2"] { tab.press(key) }
  expect not tab.is_disabled("Redo")

  steps.load_text(tab, "cut short")
  tab.press("2")
  expect steps.stored(tab) == "cut short" and tab.has_text(css("aside"), "couldn't be read")
}

test "a tab that shows a mark which another has taken off doesn't let it seem given" {
  tab = open_tab("/")
  steps.save_unheard(tab, Sample.two_faults.call())
  tab.press("2")
  expect tab.has_text(css(".toast"), "Another tab has changed this call")
  expect headline(tab) == "Several faults are needed"
}
