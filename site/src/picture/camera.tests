import ../rules/grid { Point }

test "both ends of the line are in view, in a wide window or a tall one" (
  grill: Point,
  tail: Point,
) {
  for aspect in [0.45, 2.2] {
    camera = following(grill.place(), tail.place(), 1, F32(aspect))
    for end in [grill.place(), tail.place()] {
      expect (camera.uv_of(end) - 0.5).max_abs_component() < 0.44
      expect (camera.place_at(camera.uv_of(end)) - end).length() < 0.01
    }
  }
}

test "any two places can be brought on stage, and the camera is left alone if they're there" (
  a: Point,
  b: Point,
) {
  stage = Stage(vec2(10, 230), vec2(370, 300), vec2(390, 780))
  camera = following(a.place(), b.place(), 1, 0.5)
  staged = camera.staging(a.place(), b.place(), stage)
  expect [a, b].all(end => stage.inset(-0.001).has(staged.uv_of(end.place())))
  expect camera.staging(a.place(), b.place(), Stage.whole(stage.window)) == camera
}
