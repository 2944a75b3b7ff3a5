// Saving a call as a file, and opening one.
import test_tabs { css, open_tab }
import ../rules/batches { Batch, Source, add }
import ../rules/calls { Call }
import ../rules/findings { dead_at, live_at }
import ../rules/routes { cable, inside }
import ../samples
import ../steps { headline }

with test_tabs

test "a saved call opens in another browser, and a damaged file changes nothing" {
  tab = open_tab("/")
  steps.answer(tab, "No")
  tab.click("Save as a file")

  other = open_tab("/", browser: "colleague")
  steps.open_file(other, `{"name": "package"}`)
  expect other.has_text(css(".toast"), "isn't a saved call") and headline(other) == "8 suspects"
  steps.open_file(other, tab.downloads()[0].text())
  expect headline(other) == "4 suspects"
}

// These are the ids that `two_pars` gives.
const desk = 0
const mains = 1
const distro = 2
const par_1 = 3

fn two_pars() -> Call {
  var call = samples.blank()
  _ = add(edit call.rig, Batch { kind: :distro, name: "Distro", power_from: Source(mains) })
  _ = add(edit call.rig, Batch {
    kind: :lamp,
    name: "Par",
    count: 2,
    control_from: Source(desk),
    power_from: Source(distro),
  })

  call
}

test "a file opens if a test of a lamp's display comes after its mark" {
  (call, display) = (two_pars(), inside(par_1, :power))
  (saved, expected) = each(
    (Call { ..call, findings: [:mark(par_1, :unresponsive), live_at(display)] }, "3 suspects"),
    (Call { ..call, findings: [:mark(par_1, :unpowered), dead_at(display)] }, "5 suspects"),
  )

  tab = open_tab("/")
  steps.open_file(tab, call_file.write(saved))
  expect headline(tab) == expected and tab.count(css(".toast")) == 0
}

test "a file is refused for a mark after a look at that lamp, a marked distro or a repeated entry" {
  (call, display) = (two_pars(), inside(par_1, :power))
  saved = each(
    Call { ..call, findings: [live_at(display), :mark(par_1, :unresponsive)] },
    Call { ..call, findings: [dead_at(display), :mark(par_1, :unpowered)] },
    Call { ..call, findings: [:mark(distro, :unpowered)] },
    Call { ..call, out_of_reach: [cable(par_1, :power), cable(par_1, :power)] },
  )

  tab = open_tab("/")
  steps.answer(tab, "No")
  before = steps.stored(tab)
  steps.open_file(tab, call_file.write(saved))
  expect tab.has_text(
    css(".toast"),
    "That file isn't a saved call, or its rig couldn't be plugged up.",
  )
  expect headline(tab) == "4 suspects" and steps.stored(tab) == before
}
