// Where a zoomed plot has to look to show a device. Unzoomed, the picture is the size of its frame.
import page { Rect }
import extra/zoomable { Zoom }
import ./layout { Layout }

// Pans to `part`, unless it's all in view already.
pub fn showing(zoom: Zoom, picture: Rect, part: Rect) -> Zoom {
  reach = 0.5 / zoom.scale
  (half_width, half_height) = (part.width / picture.width / 2.0, part.height / picture.height / 2.0)
  (x, y) = middle(picture, part)
  is_in_view =
    (x - zoom.x).abs() + half_width <= reach and (y - zoom.y).abs() + half_height <= reach
  if is_in_view { zoom } else { around(zoom.scale, picture, part) }
}

// Puts `part` as near the middle as the picture's edges allow.
pub fn around(scale: F64, picture: Rect, part: Rect) -> Zoom {
  (reach, (x, y)) = (0.5 / scale, middle(picture, part))
  Zoom(scale: scale, x: x.clamp(reach, 1.0 - reach), y: y.clamp(reach, 1.0 - reach))
}

// These are fractions of the picture, as a Zoom's own x and y are.
fn middle(picture: Rect, part: Rect) -> (F64, F64) {
  x = (part.x + part.width / 2.0 - picture.x) / picture.width
  y = (part.y + part.height / 2.0 - picture.y) / picture.height
  (x, y)
}

// Whether a laptop would show the whole plot at under two fifths of its size, too small to read.
pub fn is_large(plan: Layout) -> Bool { plan.width > 2600 or plan.height > 1200 }

// Returns the scale that draws the plot at its full size, or 1 if the frame does already.
pub fn full_size(plan: Layout, frame: Rect) -> F64 {
  max(1.0, max(F64(plan.width) / frame.width, F64(plan.height) / frame.height))
}

// However large the plot is, even a phone can zoom in to its full size.
pub fn most_scale(plan: Layout) -> F64 {
  max(8.0, max(F64(plan.width) / 320.0, F64(plan.height) / 200.0))
}
