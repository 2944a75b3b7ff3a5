import test_tabs { css, open_tab }
import ./steps { answer, headline, open_sample }

with test_tabs

test "a call outlasts a reload" {
  tab = open_tab("/")
  answer(tab, "No")
  tab.reload()
  expect headline(tab) == "4 suspects"
}

test "a new call asks before it replaces any work, and can be undone" {
  tab = open_tab("/")
  expect tab.is_disabled("Undo") and tab.has_text(css(".sample"), "The washes have stopped")
  answer(tab, "No")
  tab.click("New call")
  tab.click("Cancel")
  expect headline(tab) == "4 suspects"
  tab.click("New call")
  tab.click("Replace")
  expect tab.texts(css(".device .name")) == ["Desk", "Mains"]
  tab.click("Undo")
  expect headline(tab) == "4 suspects"
  tab.click("Redo")
  expect headline(tab) == "Nothing is reported dead"
}

test "whatever would replace a call, the dialog says when Undo stops bringing it back" {
  tab = open_tab("/")
  answer(tab, "No")
  match each("new", "sample", "file") {
    "new" => tab.click("New call")
    "sample" => open_sample(tab, "Two things at once")
    else => steps.open_file(tab, call_file.write(Sample.tripped.call()))
  }

  expect tab.texts(css("dialog h2, dialog p")) == [
    "Replace this call?",
    "Its rig and its findings will go, in every tab. Undo can bring them back until you leave the page, change the call in another tab, or make 200 more changes. To keep them, cancel and save the call as a file.",
  ]
  tab.click("Cancel")
  expect headline(tab) == "4 suspects"
}

type Meanwhile = reload | change_elsewhere | look_elsewhere | changes(Int)

test "Undo brings a replaced call back, unless something that the dialog warned of has happened" {
  set_time_limit(120s)
  tab = open_tab("/")
  answer(tab, "No")
  replaced = steps.stored(tab)
  open_sample(tab, "Two things at once")
  warning = tab.texts(css("dialog p"))[0]
  tab.click("Replace")

  var steps_back = 1
  meanwhile: Meanwhile =
    each(:reload, :change_elsewhere, :look_elsewhere, :changes(199), :changes(200))
  was_warned = match meanwhile {
    :reload => {
      tab.reload()
      warning.contains("leave the page")
    }
    :change_elsewhere => {
      steps.add_lamps(open_tab("/"), "Spot", 1)
      warning.contains("change the call in another tab")
    }
    // The centered lamp is unresponsive already, so none of these changes the call.
    :look_elsewhere => {
      other = open_tab("/")
      for key in ["2", "[", "p"] { other.press(key) }
      other.reload()
      false
    }
    :changes(count) => {
      for index in 0..count {
        tab.press(if index % 2 == 0 { "1" } else { "3" })
      }

      steps_back += count
      warning.contains("make {count} more changes")
    }
  }

  for _ in 0..steps_back { tab.press("ctrl+z") }
  is_lost = steps.stored(tab) != replaced
  expect is_lost == was_warned
}

test "Undo can't erase what another tab has done" {
  (tab, other) = (open_tab("/"), open_tab("/"))
  answer(tab, "No")
  answer(other, "No")
  expect headline(tab) == "2 suspects" and tab.is_disabled("Undo")
}

test "a tab that has missed another's work doesn't save over it" {
  tab = open_tab("/")
  steps.save_unheard(tab, Sample.two_faults.call())
  answer(tab, "No")
  tab.reload()
  expect steps.findings(tab)[0] == "Back 2 is unpowered"
}

test "a tab that has missed another's work answers any change by showing the newer call" {
  tab = open_tab("/")
  for _ in 0..2 { answer(tab, "Yes") }
  tab.click("Undo")
  newer = Sample.two_faults.call()
  steps.save_unheard(tab, newer)
  buttons = each(
    "Undo",
    "Redo",
    "Clear all",
    "They can't test that",
    "Mark unpowered,Wash 1 on the plot",
    "Edit its sockets,Remove Wash 4",
    "Add to the rig,Add",
    "New call,Replace",
  )

  for button in buttons.split(',') { tab.click(button) }
  expect steps.stored(tab) == call_file.write(newer)
  expect headline(tab) == "Several faults are needed"
  expect tab.has_text(css(".toast"), "Another tab has changed this call")

  // The form stays open with what was typed, and the old call can't come back by Undo.
  if buttons.ends_with(",Add") { tab.click("Cancel") }
  expect tab.is_disabled("Undo") and tab.is_disabled("Redo")
}

test "each sample is what its title says" {
  tab = open_tab("/")
  open_sample(tab, "Half the stage is dark")
  expect steps.suspects(tab) == [
    "Power cable from Mains to Splitter",
    "Fuse in Splitter",
    "Control cable from Desk to Splitter",
    "Receiver in Splitter",
  ]
  open_sample(tab, "The back truss has no power")
  expect steps.suspects(tab) == ["Power cable from Mains to Back distro", "Breaker in Back distro"]
  open_sample(tab, "Two things at once")
  expect headline(tab) == "Several faults are needed"
}

test "a call goes on when the browser can't save it" {
  tab = open_tab("/")

  // An older call may be in the storage, and mustn't be taken for another tab's.
  if each(false, true) { steps.mark(tab, "Front 1", "Working") }
  tab.set_storage_full(true)
  for _ in 0..2 { answer(tab, "Yes") }
  expect headline(tab) == "2 suspects"
}

test "a sample doesn't quietly take the place of a call that can't be read" {
  tab = open_tab("/")
  steps.load_text(tab, `{"rig": {"devices": [[0, {"name": "Haze", "kind": "hazer"}]]}}`)
  expect tab.has_text(css("aside"), "couldn't be read")
  answer(tab, "No")
  expect headline(tab) == "4 suspects" and not tab.has_text(css("aside"), "couldn't be read")
}
