import ../geometry { origin, spot }

test "from straight ahead, x runs right and y runs up" {
  lens = Camera { yaw: 0.0, pitch: 0.0, focus: origin, field: 2.0 }.lens(spot(600.0, 400.0))
  expect lens.project(point(1.0, 0.5, 0.25)) == point(500.0, 100.0, 50.0)
}

test "the near side of the figure follows a drag" {
  var camera = Camera { yaw: 0.0, pitch: 0.0, focus: origin, field: 2.0 }
  camera.orbit(50.0, 50.0)
  near = camera.lens(spot(400.0, 400.0)).project(point(0.0, 0.0, 1.0))
  expect near.x > 250.0 and near.y > 250.0
}

test "the point under a pixel is drawn at that pixel" (across: i16, down: i16, x: u8, y: u8) {
  var camera = Camera { yaw: 0.0, pitch: 0.0, focus: point(0.3, 0.2, 0.1), field: 2.0 }
  camera.orbit(F64(across), F64(down))
  lens = camera.lens(spot(600.0, 400.0))
  pixel = spot(F64(x), F64(y))
  expect (lens.project(lens.point_under(pixel)).xy() - pixel).length() < 1e-6
}
