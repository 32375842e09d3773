import ../figure { Figure }
import ../geometry { origin, point, spot }
import ./camera { Camera }

// The face that ends up showing at a spot, when the layers are painted in order.
fn painted_at(layers: [Layer], outlines: [Polygon], at: Spot) -> Size? {
  layers.last_where(
    layer => contains(outlines[layer.face], at)
      and not layer.cutouts.any(face => contains(outlines[face], at))
  )?.face
}

fn expect_nearest_faces_to_show(triangles: [Triangle]) {
  (layers, outlines) = (painting_order(triangles), triangles.map(outline_of))
  expect layers.map(layer => layer.face).sorted() == List<Size>.filled_by(triangles.size, i => i)
  for x in 0..40 {
    for y in 0..40 {
      at = spot(10.0 * F64(x) + 0.37, 10.0 * F64(y) + 0.61)
      expect painted_at(layers, outlines, at) == face_at(triangles, at)
    }
  }
}

test "the nearer of two faces is the one that's seen" {
  far = Triangle { a: point(0.0, 0.0, 9.0), b: point(9.0, 0.0, 0.0), c: point(0.0, 9.0, 0.0) }
  near = Triangle { a: point(4.0, 0.0, 6.0), b: point(9.0, 0.0, 1.0), c: point(4.0, 9.0, 1.0) }
  expect face_at([near, far], spot(5.0, 1.0)) == 0 and face_at([near, far], spot(1.0, 1.0)) == 1
  expect face_at([near, far], spot(9.0, 9.0)) is none
  expect painting_order([near, far]).map(layer => layer.face) == [1, 0]
}

test "three flaps that overlap in a ring are each on top at one end" {
  ring = [
    Triangle { a: point(0.0, 20.0, 0.0), b: point(0.0, 120.0, 0.0), c: point(400.0, 70.0, 90.0) },
    Triangle {
      a: point(290.0, 0.0, 0.0),
      b: point(390.0, 40.0, 0.0),
      c: point(170.0, 400.0, 90.0),
    },
    Triangle {
      a: point(280.0, 370.0, 0.0),
      b: point(170.0, 400.0, 0.0),
      c: point(20.0, 10.0, 90.0),
    },
  ]

  expect painting_order(ring).sum(layer => layer.cutouts.size) == 1
  expect_nearest_faces_to_show(ring)
}

test "every figure is painted rightly from all round" (figure: Figure) {
  for turn in 0..8 {
    camera = Camera {
      yaw: 47.0 * F64(turn),
      pitch: 19.0 * F64(turn) - 60.0,
      focus: origin,
      field: 1.5,
    }

    lens = camera.lens(spot(400.0, 400.0))
    expect_nearest_faces_to_show(figure.folded().triangles().map(it => lens.project_triangle(it)))
  }
}
