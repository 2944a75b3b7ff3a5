// Which question is asked, what its buttons say and do, and what's said when there's none.
import test_tabs { BrowserTab, css, open_tab }
import ../rules/batches { Batch, Source, add }
import ../rules/calls { Call }
import ../rules/small_rig { desk, far, mains }
import ../steps { answer, findings, headline, mark, named, notes, open_pars, question, suspects }

with test_tabs

test "a test that can't be made gives way to the next most even" {
  tab = open_tab("/")
  tab.click("They can't test that")

  // Back 1 hangs off the splitter too, so it tells just as much.
  expect question(tab) == "Put a tester on the control plug going into Back 1. Is there a signal?"
  answer(tab, "Yes")
  tab.click("They can't test that")
  expect question(tab) == "Does Wash 2 follow the desk?"
  tab.click("They can't test that")
  expect question(tab) == "Put a tester on the control plug going into Wash 1. Is there a signal?"
  expect tab.texts(css(".answer small")) == ["leaves 3 suspects", "leaves 1 suspect"]
  expect tab.count(css(".answer:first-child .left")) == 3
  tab.click("Take back: Control cable from Wash 1 to Wash 2")
  expect tab.texts(css(".answer small")) == ["leaves 2 suspects", "leaves 2 suspects"]
}

test "a caller with no tester is only asked to look, and what they see is marked" {
  tab = open_tab("/")
  tab.click("The caller has a cable tester")
  answer(tab, "Yes")
  expect question(tab) == "Does Wash 2 follow the desk?"
  answer(tab, "Yes")
  expect findings(tab)[..2] == ["Wash 2 is working", "Splitter is working"]
  answer(tab, "No")
  expect suspects(tab) == ["Control cable from Wash 2 to Wash 3"]
}

test "a dark power light marks a splitter unpowered" {
  tab = open_tab("/")
  answer(tab, "No")
  expect question(tab) == "Is the power light on Splitter lit?"
  answer(tab, "No")
  expect findings(tab)[0] == "Splitter is unpowered"
}

test "a double click answers one question, and not two" {
  tab = open_tab("/")
  tab.double_click(css(".answer strong", text: "Yes"))
  expect headline(tab) == "4 suspects"
}

test "a double click sets one test aside, and not two" {
  tab = open_tab("/")
  tab.click("The caller has a cable tester")
  tab.double_click("They can't test that")
  expect steps.set_aside(tab) == ["Receiver in Splitter"]
}

test "a question's heading names its lead, even when the test isn't of one of the suspects" {
  tab = open_tab("/")
  expect tab.texts(css(".suggestion h3")) == ["Test next"]
  steps.open_sample(tab, "Two things at once")
  tab.click("The caller has a cable tester")
  for _ in 0..2 { answer(tab, "Yes") }
  expect question(tab) == "Does Wash 2 follow the desk?"
  expect tab.texts(css(".suggestion h3")) == ["Test next, for lead 2"]
}

test "with several faults, an answer leaves what its button counted in that lead" {
  tab = open_tab("/")
  steps.open_sample(tab, "Two things at once")
  for _ in 0..2 { answer(tab, "Yes") }
  expect tab.texts(css(".answer small")) == ["leaves 4 suspects", "leaves 5 suspects"]
  (word, left) = each(("Yes", 4), ("No", 5))
  answer(tab, word)
  expect tab.count(css(".suspects li")) == left
}

// Far and Other share the mains, which makes a lead. But the two desks could be behind all of it.
test "a button doesn't count suspects if its answer would regroup the leads" {
  var rig = small_rig.with_near_and_far()
  second_desk = rig.add(:desk, "Desk 2")
  second_splitter = add(edit rig, Batch {
    kind: :splitter,
    name: "Splitter 2",
    control_from: Source(second_desk),
    power_from: Source(mains),
  })

  silent = [
    far,
    add(edit rig, Batch { kind: :lamp, name: "Other", control_from: Source(second_splitter) }),
    add(edit rig, Batch { kind: :lamp, name: "Left", count: 8, control_from: Source(desk) }),
    add(edit rig, Batch {
      kind: :lamp,
      name: "Right",
      count: 8,
      control_from: Source(second_desk),
    }),
  ]

  tab = open_tab("/")
  steps.load_call(tab, Call { rig, findings: silent.map(id => :mark(id, :unresponsive)) })
  expect question(tab) == "Is the power light on Splitter lit?"
  expect tab.texts(css(".answer small")) == ["regroups the leads", "leaves 3 suspects"]
  answer(tab, "Yes")
  expect suspects(tab) == ["Output of Desk", "Output of Desk 2"]
}

test "with no tester, a lead is narrowed by looking at a lamp that no other fault has put out" {
  tab = open_tab("/")
  tab.click("The caller has a cable tester")
  answer(tab, "Yes")
  mark(tab, "Wash 2", "Unpowered")
  expect headline(tab) == "Several faults are needed"
  expect question(tab) == "Does Wash 1 follow the desk?"
}

// Two lamps on one distro are dark, and power reaches the distro.
fn open_two_dark_pars() -> BrowserTab {
  tab = steps.open_new_call()
  steps.add_distro(tab, "Distro")
  steps.add_lamps(tab, "Par", 4)
  for name in ["Par 1", "Par 2"] { mark(tab, name, "Unpowered") }
  expect question(tab) == "Put a tester on the power plug going into Distro. Is there power?"
  answer(tab, "Yes")
  tab
}

test "a breaker isn't named until someone has looked at the distro" {
  tab = open_two_dark_pars()
  expect headline(tab) == "One suspect left" and suspects(tab) == ["Breaker in Distro"]
  expect tab.texts(css(".pin")) == ["Test here"] and tab.count(css(".named-fault")) == 0
  expect question(tab) == "Is the power light on Distro lit?"
  expect tab.texts(css(".suggestion h3")) == ["Confirm it"]
  expect tab.texts(css(".answer strong, .answer small"))
    == ["Yes", "rules it out", "No", "confirms it"]

  answer(tab, "No")
  expect named(tab) == ["Breaker in Distro"] and tab.texts(css(".pin")) == ["Fix this"]
  expect tab.has_text(css(".named-fault"), "electrician")
    and tab.is_visible("Mended: Breaker in Distro")
  expect tab.count(css(".suggestion")) == 0

  tab.click("Undo")
  answer(tab, "Yes")
  expect headline(tab) == "Several faults are needed"
  expect tab.texts(css(".symptoms, .suspects li")) == [
    "Par 1 is unpowered.", "Power cable from Distro to Par 1", "Fuse in Par 1",
    "Par 2 is unpowered.", "Power cable from Distro to Par 2", "Fuse in Par 2",
  ]
}

const breaker = "Circuit 2 breaker in Distro"

test "three dark lamps on one circuit leave its breaker, to be confirmed with or without a tester" {
  tab = open_pars()
  for number in 1..=9 {
    mark(tab, "Par {number}", if 4 <= number <= 6 { "Unpowered" } else { "Working" })
  }

  expect tab.has_text(css(".sample"), "A circuit has tripped")
  if each(false, true) { tab.click("The caller has a cable tester") }
  expect headline(tab) == "One suspect left" and suspects(tab) == [breaker] and named(tab) == []
  expect tab.texts(css(".suggestion h3")) == ["Confirm it"]
  expect question(tab) == "Is the light for circuit 2 on Distro lit?"
}

test "the distro's power light tells of the main breaker, and confirms no circuit" {
  tab = open_pars()
  for name in ["Par 4", "Par 5"] { mark(tab, name, "Unpowered") }
  answer(tab, "Yes")
  expect question(tab) == "Is the power light on Distro lit?"
  (word, last, is_named) = each(("Yes", breaker, false), ("No", "Breaker in Distro", true))
  answer(tab, word)
  expect suspects(tab) == [last] and (named(tab) == [last]) == is_named
}

test "a double click on a confirming question does just what one click does" {
  target = each(css(".answer:first-child"), css(".answer:last-child"), "They can't test that")
  (once, twice) = (open_tab("/"), open_tab("/", browser: "other"))
  for _ in 0..3 {
    answer(once, "Yes")
    answer(twice, "Yes")
  }

  once.click(target)
  twice.double_click(target)
  expect steps.stored(twice) == steps.stored(once)
}

test "a confirming question can be traced, and answered by its keys" {
  tab = open_tab("/")
  for key in ["p", "y", "y", "y"] { tab.press(key) }
  tab.click("Trace it")
  expect tab.texts(css(".suggestion h3, .centered-panel h2")) == ["Wash 4", "Confirm it"]
  tab.press("n")
  expect named(tab) == ["Control cable from Wash 3 to Wash 4"]
  for key in ["ctrl+z", "y"] { tab.press(key) }
  expect headline(tab) == "Several faults are needed"
}

test "leads are confirmed only when there's nothing left to split" {
  tab = open_tab("/")
  steps.open_sample(tab, "Two things at once")
  mark(tab, "Wash 4", "Working")
  cable = "Control cable from Wash 4 to Wash 5"
  expect notes(tab).contains("Lead 1:\n- {cable}\n\nLead 2:") and named(tab) == []
  expect question(tab) == "Is the power light on Back distro lit?"
  answer(tab, "Yes")
  expect question(tab) == "Put a tester on the power plug going into Back 2. Is there power?"
  answer(tab, "Yes")
  expect named(tab) == ["Fuse in Back 2"]

  // Back 2's symptom is now the narrowest, so the two leads have changed places.
  expect suspects(tab) == ["Fuse in Back 2", cable]
  expect tab.texts(css("aside h3"))[..3] == ["Confirm it, for lead 2", "Lead 1", "Lead 2"]
  expect question(tab) == "Put a tester on the control plug going into Wash 5. Is there a signal?"
  answer(tab, "No")
  expect named(tab) == ["Fuse in Back 2", cable] and tab.count(css(".suggestion")) == 0
}

test "leads are confirmed in their order, passing over one that can't be tested" {
  tab = open_tab("/")
  for name in ["Wash 3", "Back 3"] { mark(tab, name, "Working") }
  for name in ["Back 4", "Back 5"] { mark(tab, name, "Unresponsive") }
  expect tab.texts(css(".suggestion h3")) == ["Confirm it, for lead 1"]
  expect question(tab).contains("into Wash 4.")
  tab.click("They can't test that")
  expect tab.texts(css(".suggestion h3")) == ["Confirm it, for lead 2"]
  expect question(tab).contains("into Back 4.")
  answer(tab, "No")
  (wash, back) = ("Control cable from Wash 3 to Wash 4", "Control cable from Back 3 to Back 4")
  expect named(tab) == [back, wash, "Not confirmed"]
  expect notes(tab).contains("Lead 1:\n- {back}\n\nLead 2:\n- {wash} (Not confirmed)\n\nFindings:")
  expect tab.is_visible("The caller has a cable tester")
}

test "with one fault and no question left, the page says that no test would narrow it down" {
  tab = open_tab("/")
  has_tester = each(false, true)
  if not has_tester { tab.click("The caller has a cable tester") }
  for _ in 0..2 { answer(tab, "Yes") }
  if has_tester { tab.click("They can't test that") }
  expect question(tab) == "Does Wash 3 follow the desk?"
  tab.click("They can't test that")
  expect headline(tab) == "2 suspects"
  expect tab.texts(css(".suggestion p")) == [
    "No test that they can make would narrow this down. Mark more lamps, or try swapping the suspects one at a time.",
  ]
}

test "with several faults and no question left, the page says only that no test is sure to help" {
  tab = steps.open_new_call()
  steps.add_lamps(tab, "Spot", 3, per_feed: 2)
  mark(tab, "Spot 2", "Unpowered")
  mark(tab, "Spot 3", "Unresponsive")
  tab.click("The caller has a cable tester")
  expect question(tab) == "Is the display on Spot 1 lit?"
  tab.click("They can't test that")
  expect question(tab).starts_with("Does Desk show")
  answer(tab, "Yes")
  expect lead_sizes(tab) == [3, 4]
  expect tab.texts(css(".suggestion p")) == [
    "No test that they can make is sure to split a lead. Marking more lamps may still narrow this down. Or try swapping the suspects one at a time.",
  ]

  mark(tab, "Spot 1", "Working")
  expect lead_sizes(tab) == [2, 3]
}

fn lead_sizes(tab: BrowserTab) -> List<Int> {
  sections = notes(tab).split_text("\n\n").list()
  sections.filter(it => it.starts_with("Lead ")).map(it => it.lines().size - 1)
}
