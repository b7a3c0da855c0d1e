// Pans a zoomed map to some of its squares.
import page
import extra/zoomable/zoom { Extent, Zoom }

// How many pixels are left between a square and the side that it came in by, for its ring.
const margin = 16.0

// Returns the nearest view at this scale that has all of these squares in it.
pub fn showing(current: Zoom, numbers: [Int]) -> Zoom {
  if current.scale == 1.0 { return current }  // The whole map is in view.

  // The frame shows part of the picture, which is as large as `fit` before it's zoomed.
  (some(frame), some(fit), some(picture)) = (
    page.rect(".zoomable-frame"),
    page.rect(".zoomable-fit"),
    page.rect(".zoomable-picture"),
  ) else return current

  // A seam's first square is to the north or the west of its second.
  boxes = numbers.filter_map(number => page.rect("#square-{number}"))
  (some(first), some(last)) = (boxes.first(), boxes.last()) else return current
  across =
    ((first.x - picture.x) / picture.width, (last.x + last.width - picture.x) / picture.width)
  down =
    ((first.y - picture.y) / picture.height, (last.y + last.height - picture.y) / picture.height)
  Zoom(
    scale: current.scale,
    x: middle_showing(across, current.x, current.scale, Extent(frame.width, fit.width)),
    y: middle_showing(down, current.y, current.scale, Extent(frame.height, fit.height)),
  )
}

// In one direction, the point to put in the middle of the frame. That and `span` are shares of the
// picture. A span that's too long for the frame is centered.
fn middle_showing(span: (F64, F64), middle: F64, scale: F64, extent: Extent) -> F64 {
  start = zoom.drawn_at(span.0, middle, scale, extent)
  end = zoom.drawn_at(span.1, middle, scale, extent)
  if start >= 0.0 and end <= extent.frame { return middle }

  gap = min(margin, (extent.frame - (end - start)) / 2.0)
  shift = if start < 0.0 { start - gap } else { end + gap - extent.frame }
  zoom.point_at(extent.frame / 2.0 + shift, middle, scale, extent)
}
