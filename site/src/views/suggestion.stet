// The next test, as a question for the caller.
import ../rules/routes { Connection }
import ../session
import ../wording
import ./clicks

pub view Suggestion() {
  are_all_named = session.advice.culprits().size == session.advice.suspects().size

  if are_all_named and session.advice.unconfirmed.is_empty() { return }

  <section class="suggestion" aria-label="Next test">
    if session.advice.next is some(next) {
      <h3>
        if next.is_confirming() { "Confirm it" } else { "Test next" }
        if session.advice.next_lead is some(index) { ", for lead {index + 1}" }
      </h3>
      <p class="question" aria-live="polite">{wording.question(session.rig, next.at)}</p>
      <div class="answers">
        <Answer is_live={true}/>
        <Answer is_live={false}/>
      </div>
      <div class="others">
        <button class="link" on.click={session.center(next.at.device)}>"Trace it"</button>
        <button
          class="link"
          on.click={
            if clicks.is_first(event) { session.change(call => call.set_reachable(next.at, false)) }
          }
        >
          "They can't test that"
        </button>
      </div>
    } else if are_all_named {
      <p>"They can't make the test that would settle this."</p>
    } else {
      <h3>"Test next"</h3>
      <p>{wording.no_question(session.advice.verdict)}</p>
    }
    <label>
      <input
        type="checkbox"
        role="switch"
        checked={session.call.has_tester}
        on.change={session.change(call => call.has_tester = checked)}
      />
      "The caller has a cable tester"
    </label>
  </section>
}

// There's a dot for each suspect, which is lit if this answer would leave it.
view Answer(is_live: Bool) {
  next = session.advice.next else return
  left = session.advice.counted(session.call, is_live)
  word = if is_live { "Yes" } else { "No" }

  <button class="answer" on.click={if clicks.is_first(event) { session.answer_test(is_live) }}>
    <strong>{word}</strong>
    <span class="dots" aria-hidden="true">
      for suspect in next.if_dead + next.if_live key suspect {
        <i class.left={left?.has(suspect) else false}></i>
      }
    </span>
    <small>
      if next.is_confirming() {
        if is_live { "rules it out" } else { "confirms it" }
      } else if left is some(suspects) {
        "leaves {suspects.size.with_noun("suspect", "suspects")}"
      } else {
        "regroups the leads"
      }
    </small>
  </button>
}
