// The next test, as a question for the caller.
import ../rules/routes { Connection }
import ../session
import ../wording
import ./clicks

pub view Suggestion() {
  <section class="suggestion" aria-label="Next test">
    <h3>
      "Test next" if session.outlook.next_lead is some(index) { ", for lead {index + 1}" }
    </h3>
    if session.outlook.next is some(next) {
      <p class="question" aria-live="polite">{wording.question(session.rig, next.at)}</p>
      <div class="answers">
        <Answer is_live={true}/>
        <Answer is_live={false}/>
      </div>
      <div class="others">
        <button class="link" on.click={session.center(next.at.device)}>"Trace it"</button>
        <button
          class="link"
          on.click={
            if clicks.is_first(event) { session.change(call => call.set_reachable(next.at, false)) }
          }
        >
          "They can't test that"
        </button>
      </div>
    } else {
      <p>
        "No test that they can make would narrow this down. Mark more lamps, or try swapping the suspects one at a time."
      </p>
    }
    <label>
      <input
        type="checkbox"
        role="switch"
        checked={session.call.has_tester}
        on.change={session.change(call => call.has_tester = checked)}
      />
      "The caller has a cable tester"
    </label>
  </section>
}

// There's a dot for each suspect, which is lit if this answer would leave it.
view Answer(is_live: Bool) {
  next = session.outlook.next else return
  left = session.outlook.counted(session.call, is_live)
  word = if is_live { "Yes" } else { "No" }

  <button class="answer" on.click={if clicks.is_first(event) { session.answer_test(is_live) }}>
    <strong>{word}</strong>
    <span class="dots" aria-hidden="true">
      for suspect in next.if_dead + next.if_live key suspect {
        <i class.left={left?.has(suspect) else false}></i>
      }
    </span>
    <small>
      if left is some(suspects) {
        "leaves {suspects.size.with_noun("suspect", "suspects")}"
      } else {
        "regroups the leads"
      }
    </small>
  </button>
}
