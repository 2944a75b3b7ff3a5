// A fault that's named, with what to do about it.
import icons { Icon }
import ../rules/advice { Certainty }
import ../rules/routes { Connection }
import ../session
import ../wording
import ./clicks

pub view NamedFault(at: Connection, certainty: Certainty) {
  name = wording.connection(session.rig, at)

  <div class="named-fault">
    <strong>{name}</strong>
    if wording.doubt(certainty) is some(doubt) { <span class="doubt">{doubt}</span> }
    <p>{wording.remedy(session.rig, at)}</p>
    <div class="row">
      <button
        aria-label="Mended: {name}"
        on.click={if clicks.is_first(event) { session.change(call => call.mend(at)) }}
      >
        <Icon name={icons.wrench}/>"Mended"
      </button>
      <small>"Clears the trouble it explains, so you can look again."</small>
    </div>
  </div>
}
