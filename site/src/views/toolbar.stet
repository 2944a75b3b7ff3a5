// The bar along the top, with what applies to the whole call.
import icons { Icon }
import widgets/menus
import ../samples { Sample }
import ../session
import ./add_dialog { AddDialog }
import ./handover { HandoverButtons }
import ./keys { Finder }

pub view Toolbar() {
  var is_adding = false

  <header class="top">
    <h1><Icon name={icons.cable}/>"Trace the Lighting Cable"</h1>
    <button
      class="ghost icon"
      aria-label="Undo"
      data-tip="Undo"
      disabled={not session.can_undo}
      on.click={session.go_back()}
    >
      <Icon name={icons.undo_2}/>
    </button>
    <button
      class="ghost icon"
      aria-label="Redo"
      data-tip="Redo"
      disabled={not session.can_redo}
      on.click={session.go_forward()}
    >
      <Icon name={icons.redo_2}/>
    </button>
    <Finder/>
    <HandoverButtons/>
    <menus.Menu class="ghost">
      view label() { "Sample calls" <Icon name={icons.chevron_down}/> }
      for sample in Sample.all {
        <menus.MenuItem on.click={session.open(sample.call())}>{sample.title}</menus.MenuItem>
      }
    </menus.Menu>
    <button on.click={session.open(samples.blank())}>
      <Icon name={icons.phone_incoming}/>"New call"
    </button>
    <button class="primary" on.click={@is_adding = true}>
      <Icon name={icons.plus}/>"Add to the rig"
    </button>
  </header>
  if @is_adding { <AddDialog on.close={@is_adding = false}/> }
}
