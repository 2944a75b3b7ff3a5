// A call as plain text, to paste into a ticket.
import ./rules/advice { Advice, advise }
import ./rules/calls { Call }
import ./rules/rig { Rig }
import ./rules/routes { Connection }
import ./wording

pub fn write(call: Call) -> Text {
  (rig, advice) = (call.rig, advise(call))
  var text = "{wording.headline(advice.verdict)}\n"
  if advice.verdict is :one_fault(suspects) {
    text.add(section("Suspects", suspects.map(it => suspect(rig, advice, it))))
  }

  for index, lead in advice.leads {
    text.add(
      if lead.suspects.is_empty() {
        section(
          "Contradicted by other findings",
          lead.symptoms.map(it => "{wording.finding(rig, it)}. {wording.contradiction(call, it)}"),
        )
      } else {
        section("Lead {index + 1}", lead.suspects.map(it => suspect(rig, advice, it)))
      }
    )

    rivals = lead.rivals.map(it => wording.connection(rig, it))
    text.add(section("Or, if another lead is behind some of lead {index + 1}", rivals))
  }

  if advice.asked() is some(at) { text.add(section("Test next", [wording.question(rig, at)])) }

  text.add(section("Findings", call.findings.map(it => wording.finding(rig, it))))
  if not call.has_tester { text.add("\nThe caller has no cable tester.\n") }
  text.add(section("Can't be tested", call.out_of_reach.map(it => wording.connection(rig, it))))
  if wording.loose_ends(rig) is some(warning) { text.add("\n{warning}\n") }
  text
}

fn suspect(rig: Rig, advice: Advice, at: Connection) -> Text {
  name = wording.connection(rig, at)
  certainty = advice.named.get(at) else return name
  if wording.doubt(certainty) is some(doubt) { "{name} ({doubt})" } else { name }
}

fn section(title: Str, items: [Text]) -> Text {
  if items.is_empty() { "" } else { "\n{title}:\n- {items.join("\n- ")}\n" }
}
