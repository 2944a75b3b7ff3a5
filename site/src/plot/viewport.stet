// The frame that the plot is seen through, which follows the centered device.
import page
import extra/zoomable { Zoom, Zoomable }
import ../rules/devices { DeviceId }
import ../session { Centering }
import ./panning
import ./plan

// All that decides where the viewport looks. The center can also change with no new centering, as
// when its device is removed.
data Scene { centered: DeviceId?, centering: Centering, is_large: Bool }

type Move = stay | pan_to_center | zoom_in_on_center | show_whole

fn choose_move(before: Scene, now: Scene) -> Move {
  cause = if now.centering == before.centering { none } else { some(now.centering.cause) }

  // A large rig opens zoomed in. That zoom would suit no small one that takes its place.
  if now.is_large and (not before.is_large or cause == :opening_a_call) {
    return :zoom_in_on_center
  }

  if before.is_large and not now.is_large { return :show_whole }

  // The plot mustn't move under the pointer.
  if cause == :click_on_plot { return :stay }
  if cause is not none or now.centered != before.centered { :pan_to_center } else { :stay }
}

var zoom = Zoom()

live scene = Scene {
  centered: session.centered,
  centering: session.last_centering,
  is_large: panning.is_large(plan.current),
}

// The scene that it last moved for. It starts out showing the plot whole, as it would a small rig.
var followed = Scene { ..@scene, is_large: false }

task follow_the_center {
  restart on @scene

  move = choose_move(@followed, @scene)
  @followed = @scene
  match move {
    :stay => {}
    :show_whole => @zoom = Zoom()
    :pan_to_center => {
      await next_draw()
      pan_to(".device.centered")
    }
    :zoom_in_on_center => {
      await next_draw()
      zoom_in_on(".device.centered")
    }
  }
}

// A click gives a device the focus too, but not visibly.
pub fn follow_the_focus() { pan_to(".device:focus-visible") }

fn pan_to(device: Str) {
  if @zoom.scale <= 1.0 { return }
  picture = page.rect("#rig") else return
  target = page.rect("{device} .target") else return
  @zoom = panning.showing(@zoom, picture, target)
}

fn zoom_in_on(device: Str) {
  frame = page.rect(".zoomable-frame") else return
  picture = page.rect("#rig") else return
  target = page.rect("{device} .target") else return
  @zoom = panning.around(panning.full_size(plan.current, frame), picture, target)
}

pub view Viewport(children: view()) {
  <Zoomable
    class="frame"
    label="Stage plot"
    fills={true}
    most={panning.most_scale(plan.current)}
    zoom={edit @zoom}
  >
    children()
  </Zoomable>
}
