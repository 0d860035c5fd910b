import ../rules/grid { Point }

test "both ends of the line are in view, in a wide window or a tall one" (
  grill: Point,
  tail: Point,
) {
  for aspect in [0.45, 2.2] {
    camera = following(grill.place(), tail.place(), 1, F32(aspect))
    for end in [grill.place(), tail.place()] {
      expect (camera.uv_of(end) - 0.5).max_abs_component() < 0.44
      expect (camera.place_at(camera.uv_of(end)) - end).length() < 0.01
    }
  }
}
