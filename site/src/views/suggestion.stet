// The next test, as a question for the caller.
import ../rules/next_test { Question }
import ../session
import ../wording
import ./clicks

pub view Suggestion() {
  if session.advice.next is :nothing_to_ask { return }

  <section class="suggestion" aria-label="Next test">
    if session.advice.next is :ask(question, lead) {
      <Ask question={question} lead={lead}/>
    } else if session.advice.next is :stuck(reason) {
      if reason != :cannot_confirm { <h3>"Test next"</h3> }
      <p>{wording.no_question(reason)}</p>
    }
    <label>
      <input
        type="checkbox"
        role="switch"
        checked={session.call.has_tester}
        on.change={session.change(call => call.has_tester = checked)}
      />
      "The caller has a cable tester"
    </label>
  </section>
}

view Ask(question: Question, lead: Size?) {
  at = question.at()

  <h3>
    if question is :confirm(_) { "Confirm it" } else { "Test next" }
    if lead is some(index) { ", for lead {index + 1}" }
  </h3>
  <p class="question" aria-live="polite">{wording.question(session.rig, at)}</p>
  <div class="answers">
    <Answer question={question} is_live={true}/>
    <Answer question={question} is_live={false}/>
  </div>
  <div class="others">
    <button class="link" on.click={session.center(at.device)}>"Trace it"</button>
    <button
      class="link"
      on.click={if clicks.is_first(event) { session.change(call => call.set_reachable(at, false)) }}
    >
      "They can't test that"
    </button>
  </div>
}

// There's a dot for each suspect, which is lit if this answer would leave it.
view Answer(question: Question, is_live: Bool) {
  left = session.advice.counted(session.call, is_live)
  word = if is_live { "Yes" } else { "No" }

  <button class="answer" on.click={if clicks.is_first(event) { session.answer_test(is_live) }}>
    <strong>{word}</strong>
    <span class="dots" aria-hidden="true">
      for suspect in question.left_by(false) + question.left_by(true) key suspect {
        <i class.left={left?.has(suspect) else false}></i>
      }
    </span>
    <small>
      if question is :confirm(_) {
        if is_live { "rules it out" } else { "confirms it" }
      } else if left is some(suspects) {
        "leaves {suspects.size.with_noun("suspect", "suspects")}"
      } else {
        "regroups the leads"
      }
    </small>
  </button>
}
