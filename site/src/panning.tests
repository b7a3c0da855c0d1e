type Pixel = Int where 0 <= it <= 1_000
type Frame = Int where 100 <= it <= 1_000
type Scale = Int where 1 <= it <= 8

test "any span ends up in view, or centered if it's too long, and stays put if it's in view" (
  ends: (Pixel, Pixel),
  middle: Pixel,
  scale: Scale,
  frame: Frame,
  picture: Frame,
) {
  span = (F64(min(ends.0, ends.1)) / 1_000.0, F64(max(ends.0, ends.1)) / 1_000.0)
  (before, extent) = (F64(middle) / 1_000.0, Extent(F64(frame), F64(min(picture, frame))))
  after = middle_showing(span, before, F64(scale), extent)
  (old_start, old_end) = drawn(span, before, scale, extent)
  (start, end) = drawn(span, Zoom(x: after).x, scale, extent)

  if old_start >= 0.0 and old_end <= extent.frame { expect after == before }
  if end - start <= extent.frame {
    expect start > -0.01 and end < extent.frame + 0.01
  } else {
    expect (start + end - extent.frame).abs() < 0.01
  }
}

fn drawn(span: (F64, F64), middle: F64, scale: Int, extent: Extent) -> (F64, F64) {
  (
    zoom.drawn_at(span.0, middle, F64(scale), extent),
    zoom.drawn_at(span.1, middle, F64(scale), extent),
  )
}
