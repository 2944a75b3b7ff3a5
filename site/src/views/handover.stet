// Ways to pass a call on to a colleague.
import browser
import icons { Icon }
import uploads
import widgets/toasts
import ../report
import ../rules/call_file
import ../session

pub view HandoverButtons() {
  <uploads.FileButton
    class="ghost icon"
    aria-label="Open a saved call"
    data-tip="Open a saved call"
    accept=".json"
    multiple={false}
    on.files={for file in value { open_file(file) }}
  >
    <Icon name={icons.folder_open}/>
  </uploads.FileButton>
  <button
    class="ghost icon"
    aria-label="Save as a file"
    data-tip="Save as a file"
    on.click={save_file()}
  >
    <Icon name={icons.download}/>
  </button>
  <button
    class="ghost icon"
    aria-label="Copy notes for a ticket"
    data-tip="Copy notes for a ticket"
    on.click={copy_notes()}
  >
    <Icon name={icons.clipboard_list}/>
  </button>
}

fn save_file() {
  Files.download(File([call_file.write(session.call)], "lighting-call.json"))
}

action open_file(file: File) {
  queue if running

  if await Files.read_text(file) is some(text) and call_file.read(text) is some(call) {
    session.open(call)
  } else {
    toasts.show("That file isn't a saved call, or its rig couldn't be plugged up.", kind: :error)
  }
}

action copy_notes() {
  skip if running

  if await Clipboard.write(report.write(session.call)) {
    toasts.show("The notes are copied.", kind: :success)
  } else {
    toasts.show("This browser wouldn't copy the notes.", kind: :error)
  }
}
