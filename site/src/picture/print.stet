// What's printed on each side of a sheet, in the coordinates of its flat pattern.
import ../pattern { Face, Pattern }
import ./color { Color }
import ./polygon { Polygon, clip }

// Shapes in one color of ink.
pub data Ink { color: Color, shapes: List<Polygon> }

pub data Side { ground: Color, inks: List<Ink> = [] }

pub data Print { front: Side, back: Side }

pub fn flat_outline(pattern: Pattern, face: Face) -> Polygon {
  [pattern.corners[face.a].at, pattern.corners[face.b].at, pattern.corners[face.c].at]
}

// Cuts the print into a piece for each face.
pub fn Print.cut_up(self, pattern: Pattern) -> List<Print> {
  pattern.faces.map(face => {
    window = flat_outline(pattern, face)
    Print { front: @front.within(window), back: @back.within(window) }
  })
}

fn Side.within(self, window: Polygon) -> Side {
  inks = @inks.map(ink => {
    shapes = ink.shapes.map(shape => clip(shape, window)).filter(shape => shape.size >= 3)
    Ink { color: ink.color, shapes }
  })

  Side { ground: @ground, inks: inks.filter(ink => not ink.shapes.is_empty()) }
}
