// The side panel: who the suspects are, what to test next, and what's been found.
import icons { Icon }
import ../rules/leads { Lead }
import ../rules/routes { Connection }
import ../session
import ../wording
import ./named_fault { NamedFault }
import ./suggestion { Suggestion }

// On a narrow screen, its first part goes above the plot.
pub view VerdictPanel() {
  <aside aria-label="Diagnosis" tabindex="-1">
    <div class="foremost" tabindex="-1"><Foremost/></div>
    <div class="particulars" tabindex="-1">
      if session.advice.verdict is :one_fault(suspects) and session.advice.named.is_empty() {
        <h3>"Suspects"</h3>
        <Suspects suspects={suspects}/>
      }
      for index, lead in session.advice.leads key index {
        <LeadSection number={index + 1} lead={lead}/>
      }
      <LooseEnds/>
      <OutOfReach/>
      <Findings/>
    </div>
  </aside>
}

// The headline, and what to ask or do next.
view Foremost() {
  verdict = session.advice.verdict

  if session.is_unreadable {
    <p class="alert danger" role="alert">
      "The call that was kept in this browser couldn't be read, so this is a sample. Any change will replace that call."
    </p>
  } else if session.sample is some(sample) {
    <p class="sample">"Sample call: “{sample.title}.”"</p>
  }
  <h2 role="status" class.calm={verdict is :no_fault}>{wording.headline(verdict)}</h2>
  match verdict {
    :no_fault => <HowItWorks/>
    :one_fault(suspects) => {
      <p class="summary">
        if suspects.size == 1 {
          "It's the only single fault that explains every finding."
        } else {
          "Any one of them would explain every finding."
        }
      </p>
      <Suggestion/>
      if suspects is [only] and session.advice.named.get(only) is some(certainty) {
        <NamedFault at={only} certainty={certainty}/>
      }
    }
    :several_faults => {
      <p class="summary">
        "No single connection explains every finding, so they're sorted into leads."
        <span class="whereabouts">" Those are under the plot."</span>
      </p>
      <Suggestion/>
    }
  }
}

view HowItWorks() {
  <ol class="steps">
    <li>
      <strong>"Enter the rig."</strong>" Add its splitters and distros, and then each run of lamps."
    </li>
    <li>
      <strong>"Mark what the caller sees."</strong>
      " Working lamps tell as much as dead ones. After a repair, look again."
    </li>
    <li><strong>"Ask the questions that appear here,"</strong>" until one suspect is left."</li>
  </ol>
}

view LooseEnds() {
  warning = wording.loose_ends(session.rig) else return

  <p class="alert loose-ends">{warning}</p>
}

view LeadSection(number: Int, lead: Lead) {
  symptoms = lead.symptoms.map(symptom => wording.finding(session.rig, symptom))

  <h3>"Lead {number}"</h3>
  <p class="symptoms">
    "{symptoms[..min(3, symptoms.size)].join(". ")}."
    if symptoms.size > 3 { " And {symptoms.size - 3} more." }
  </p>
  match lead.suspects {
    [] => <p class="alert warning">
      {wording.contradiction(session.call, lead.symptoms[0])}
      " Either a fault comes and goes, or a finding or a cable was entered wrongly."
    </p>
    [only] if session.advice.named.get(only) is some(certainty) => <NamedFault
      at={only}
      certainty={certainty}
    />
    else => <Suspects suspects={lead.suspects}/>
  }
  if not lead.rivals.is_empty() {
    <p class="summary">"Or, if another lead is behind some of that:"</p>
    <Suspects suspects={lead.rivals}/>
  }
}

view Suspects(suspects: [Connection]) {
  <ul class="suspects">
    for suspect in suspects key suspect {
      <li class="{suspect.line.name}">
        <button class="plain" on.click={session.center(suspect.device)}>
          <Icon name={if suspect.line == :power { icons.zap } else { icons.activity }}/>
          {wording.connection(session.rig, suspect)}
        </button>
      </li>
    }
  </ul>
}

view OutOfReach() {
  if session.call.out_of_reach.is_empty() { return }

  <h3>"Can't be tested"</h3>
  <ul class="log out-of-reach">
    for at in session.call.out_of_reach key at {
      <Entry
        text={wording.connection(session.rig, at)}
        on.remove={session.change(call => call.set_reachable(at, true))}
      />
    }
  </ul>
}

view Findings() {
  if session.call.findings.is_empty() { return }

  <div class="heading">
    <h3>"Findings, newest first"</h3>
    <button class="link" on.click={session.change(call => call.findings.clear())}>
      "Clear all"
    </button>
  </div>
  <ul class="log findings">
    for finding in session.call.findings.reversed() key finding {
      <Entry
        class.trouble={finding.is_trouble()}
        text={wording.finding(session.rig, finding)}
        on.remove={session.change(call => call.forget(finding))}
      />
    }
  </ul>
}

view Entry(text: Str, on.remove, ...li) {
  <li ...>
    <span>{text}</span>
    <button class="ghost icon small" aria-label="Take back: {text}" on.click={on.remove()}>
      <Icon name={icons.x}/>
    </button>
  </li>
}
