// Where a zoomed plot has to look to show a device. Unzoomed, the picture is the size of its frame.
import page { Rect }
import extra/zoomable { Zoom }

// Puts `part` as near the middle as the picture's edges allow, unless it's all in view already.
pub fn showing(zoom: Zoom, picture: Rect, part: Rect) -> Zoom {
  // These are fractions of the picture, as a Zoom's own x and y are.
  reach = 0.5 / zoom.scale
  (half_width, half_height) = (part.width / picture.width / 2.0, part.height / picture.height / 2.0)
  x = (part.x - picture.x) / picture.width + half_width
  y = (part.y - picture.y) / picture.height + half_height

  is_in_view =
    (x - zoom.x).abs() + half_width <= reach and (y - zoom.y).abs() + half_height <= reach
  if is_in_view { return zoom }
  Zoom(scale: zoom.scale, x: x.clamp(reach, 1.0 - reach), y: y.clamp(reach, 1.0 - reach))
}
