// What's printed on each side of a sheet, in the coordinates of its flat pattern.
import ../pattern { Face, Pattern }
import ./color { Color }
import ./polygon { Polygon, clip }

// Shapes in one color of ink.
pub data Ink { color: Color, shapes: List<Polygon> }

pub data Side { ground: Color, inks: List<Ink> = [] }

pub data Print { front: Side, back: Side }

pub fn flat_outline(pattern: Pattern, face: Face) -> Polygon {
  [pattern.corners[face.a].at, pattern.corners[face.b].at, pattern.corners[face.c].at]
}

// A print that has been cut into a piece for each face. `front` has all of the front's pieces
// together, which is quicker to paint while they lie flat.
pub data Pieces { faces: List<Print>, front: Side }

pub fn Print.cut_up(self, pattern: Pattern) -> Pieces {
  windows = pattern.faces.map(face => flat_outline(pattern, face))
  faces =
    windows.map(window => Print { front: @front.within([window]), back: @back.within([window]) })
  Pieces { faces, front: @front.within(windows) }
}

fn Side.within(self, windows: [Polygon]) -> Side {
  inks = @inks.map(ink => {
    shapes = windows.flat_map(window => ink.shapes.map(shape => clip(shape, window)))
    Ink { color: ink.color, shapes: shapes.filter(shape => shape.size >= 3) }
  })

  Side { ground: @ground, inks: inks.filter(ink => not ink.shapes.is_empty()) }
}
