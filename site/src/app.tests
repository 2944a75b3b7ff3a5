import test_tabs { css, open_tab }
import ./rules/calls { Call }
import ./rules/findings { Finding }
import ./rules/small_rig { a, b, c, d }
import ./samples { Sample }
import ./steps

with test_tabs

test "the call in README.md goes as it's shown there" {
  tab = open_tab("/")
  expect steps.headline(tab) == "8 suspects"
  for (question, word, headline) in [
    ("Is the signal light on Splitter lit?", "Yes", "4 suspects"),
    ("Put a tester on the control plug going into Wash 2. Is there a signal?", "Yes", "2 suspects"),
    (
      "Put a tester on the control plug going into Wash 3. Is there a signal?",
      "No",
      "One suspect left",
    ),
  ] {
    expect steps.question(tab) == question
    steps.answer(tab, word)
    expect steps.headline(tab) == headline
  }

  expect steps.remedy(tab).starts_with("Push both plugs home.")
  tab.click("Mended: Control cable from Wash 2 to Wash 3")
  expect steps.headline(tab) == "Nothing is reported dead"
}

test "the page fits a phone" {
  tab = open_tab("/")
  tab.resize(390, 800)
  expect not tab.overflows_horizontally(css("html"))
  tab.click("Edit its sockets")
  expect not tab.overflows_horizontally(css("html"))
}

test "on a phone, the headline, the question and its answers come first, and need no scrolling" {
  tab = open_tab("/")
  tab.resize(390, 800)
  plot = tab.bounding_box(css(".plot"))
  shown = tab.bounding_boxes(css("aside h2, .question, .answer"))
  expect shown.size == 4 and shown.all(it => it.y >= 0.0 and it.y + it.height <= min(plot.y, 800.0))

  // The fault takes the question's place, and the keys go on working once an answer's button has
  // gone.
  for word in ["Yes", "Yes", "No"] { steps.answer(tab, word) }
  expect tab.bounding_box(css(".named-fault")).y < plot.y
  tab.press("ctrl+z")
  expect steps.headline(tab) == "2 suspects"
}

test "on a phone, the plot stays put as the findings change" {
  set_time_limit(120s)
  tab = open_tab("/")
  tab.resize(390, 800)
  plot = tab.bounding_box(css(".plot"))
  for sample in Sample.all {
    steps.load_call(tab, sample.call())
    for key in ["y", "n", "y", "n"] {
      expect tab.bounding_box(css(".plot")) == plot
      tab.press(key)
    }
  }
}

// This is the tallest thing that goes above the plot: a name on two lines, its doubt and its
// remedy.
test "on a phone, the plot stays put when a cable is named as not confirmed" {
  tab = open_tab("/")
  tab.resize(390, 800)
  plot = tab.bounding_box(css(".plot"))
  var call = Call { ..Sample.washes_out.call(), has_tester: false }
  call.rig.rename(call.rig.find("Splitter") else panic("no splitter"), "Upstage splitter")
  steps.load_call(tab, call)
  for key in ["y", "n", "n"] { tab.press(key) }
  expect steps.named(tab) == ["Control cable from Upstage splitter to Wash 1", "Not confirmed"]
  expect tab.bounding_box(css(".plot")) == plot
}

test "a rig can be emptied, and brought back" {
  tab = steps.open_new_call()
  tab.click("Edit its sockets")
  tab.click("Remove Desk")
  tab.click("Remove Mains")
  expect tab.is_visible("The rig is empty. Add a device to begin.")
  for _ in 0..3 { tab.click("Undo") }
  expect tab.is_visible("8 suspects")
}

// The first call has a question to ask, and the second has three faults to mend.
test "a double click on any button in the panels changes the call just as one click does" {
  set_time_limit(5m)
  tab = open_tab("/")
  tab.resize(1280, 1400)
  found: List<Finding> = if each(true, false) {
    [:mark(c, :unresponsive)]
  } else {
    [:mark(c, :working), :mark(a, :unresponsive), :mark(b, :unresponsive), :mark(d, :unresponsive)]
  }

  call = Call { rig: small_rig.build(), findings: found, has_tester: false }
  steps.load_call(tab, call)
  acting_twice = tab.bounding_boxes(css("main button, main [role=button]")).filter(button => {
    saved = [false, true].map(is_double => {
      steps.load_call(tab, call)
      tab.point_at(css("body"), button.x + button.width / 2.0, button.y + button.height / 2.0)
      if is_double {
        tab.double_click(css("body"))
      } else {
        tab.pointer_down()
        tab.pointer_up()
      }

      steps.stored(tab)
    })

    saved[0] != saved[1]
  })

  expect acting_twice == []
}

test "nothing that someone might click makes the page panic" {
  set_time_limit(120s)
  open_tab("/").run_random_steps(300)
}
