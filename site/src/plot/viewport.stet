// The frame that the plot is seen through, which follows the centered device.
import page
import extra/zoomable { Zoom, Zoomable }
import ../session
import ./panning
import ./plan

var zoom = Zoom()

// Whether the latest centering was by a click on the plot, which mustn't move under the pointer.
var was_clicked = false
var was_large = false

live is_large = panning.is_large(plan.current)

pub fn note_click() { @was_clicked = true }

task follow_the_center {
  restart on session.centered, session.centerings

  if @was_clicked {
    @was_clicked = false
    return
  }

  await next_draw()
  pan_to(".device.centered")
}

// A large rig opens zoomed in. That zoom would suit no small one that takes its place.
task frame_a_large_rig {
  restart on session.openings, @is_large

  if @was_large and not @is_large { @zoom = Zoom() }
  @was_large = @is_large
  if not @is_large { return }

  await next_draw()
  frame = page.rect(".zoomable-frame") else return
  picture = page.rect("#rig") else return
  target = page.rect(".device.centered .target") else return
  @zoom = panning.around(panning.full_size(plan.current, frame), picture, target)
}

pub fn pan_to(device: Str) {
  if @zoom.scale <= 1.0 { return }
  picture = page.rect("#rig") else return
  target = page.rect("{device} .target") else return
  @zoom = panning.showing(@zoom, picture, target)
}

pub view Viewport(children: view()) {
  <Zoomable
    class="frame"
    label="Stage plot"
    fills={true}
    most={panning.most_scale(plan.current)}
    zoom={edit @zoom}
  >
    children()
  </Zoomable>
}
