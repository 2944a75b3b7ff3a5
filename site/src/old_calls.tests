// Calls that the page saved before it had circuits or links. Each line has a file, and then the
// suspects and the question that the page gave for it then. The first is the opening sample.
import test_tabs { open_tab }
import ./rules/advice { advise }
import ./rules/call_file
import ./steps
import ./wording

const recorded: [u8] = embed "old_calls.txt"

fn lines() -> List<List<Text>> {
  recorded.utf8_lossy().lines().map(line => line.split('|').list().map(part => Text(part)))
}

test "a call that was saved before circuits and links has the same suspects and question" {
  for line in lines() {
    call = call_file.read(line[0]) else panic("an old call was refused")
    advice = advise(call)
    names = advice.suspects().map(it => wording.connection(call.rig, it))

    // The leads' suspects were recorded in the order of the alphabet.
    listed = if advice.leads.is_empty() { names } else { names.sorted() }
    expect listed.join(", ") == line[1]
    expect advice.asked().map(at => wording.question(call.rig, at)) == line[2]
  }
}

test "an old file of the opening sample is worked as it was" with test_tabs {
  tab = steps.open_new_call()
  steps.open_file(tab, lines()[0][0])
  expect steps.headline(tab) == "8 suspects"
  for word in ["Yes", "Yes", "No"] { steps.answer(tab, word) }
  expect steps.named(tab) == ["Control cable from Wash 2 to Wash 3"]
}
