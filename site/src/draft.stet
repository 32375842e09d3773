// Draws up a crease pattern from corners, flat panels and the creases between them.
import ./geometry { spot }
import ./pattern { Corner, Crease, Face, Pattern, hinge_along }

data Fold { name: Text, from: Size, to: Size, degrees: F64, twin: Size? = none }

pub type Draft { corners: List<Corner> = [], faces: List<Face> = [], folds: List<Fold> = [] }

pub fn Draft.new() -> Draft { Draft {} }

// Returns the corner's number, by which panels and creases refer to it.
pub fn Draft.corner(edit self, name: Str, x: F64, y: F64) -> Size {
  @corners.push(Corner { name, at: spot(x, y) })
  @corners.size - 1
}

// Adds a convex panel, as a fan of triangles from its first corner. It may be given either way
// round.
pub fn Draft.panel(edit self, outline: [Size]) {
  for i in 2..outline.size { @add_face(outline[0], outline[i - 1], outline[i]) }
}

fn Draft.add_face(edit self, a: Size, b: Size, c: Size) {
  turn = (@corners[b].at - @corners[a].at).cross(@corners[c].at - @corners[a].at)
  @faces.push(if turn > 0.0 { Face { a, b, c } } else { Face { a, b: c, c: b } })
}

// A crease's `degrees` run from 0, which is flat, to 180, which is shut.
pub fn Draft.valley(edit self, name: Str, from: Size, to: Size, degrees: F64) {
  @folds.push(Fold { name, from, to, degrees })
}

pub fn Draft.mountain(edit self, name: Str, from: Size, to: Size, degrees: F64) {
  @folds.push(Fold { name, from, to, degrees: -degrees })
}

// Makes the left half of the sheet from its right half. Whatever isn't on the center line gets a
// twin, and "Left" or "Right" before its name.
pub fn Draft.mirror(edit self) {
  var twins = List<Size>()
  for i in 0..@corners.size {
    corner = copy @corners[i]
    if corner.at.x == 0.0 {
      twins.push(i)
    } else {
      @corners[i].name = on_side("Right", corner.name)
      twins.push(@corner(on_side("Left", corner.name), -corner.at.x, corner.at.y))
    }
  }

  for face in copy @faces { @add_face(twins[face.a], twins[face.b], twins[face.c]) }

  for i, fold in copy @folds {
    (from, to) = (twins[fold.from], twins[fold.to])
    if (from, to) == (fold.from, fold.to) { continue }
    @folds[i].name = on_side("Right", fold.name)
    @folds[i].twin = @folds.size
    @folds.push(Fold { name: on_side("Left", fold.name), from, to, degrees: fold.degrees, twin: i })
  }
}

fn on_side(side: Str, name: Str) -> Text { "{side} {name.lower_ascii()}" }

pub fn Draft.finish(self) -> Pattern {
  creases = @folds.map(fold => {
    hinge = hinge_along(@faces, fold.from, fold.to) else panic("{fold.name} isn't between panels")
    Crease { name: fold.name, hinge, angle: fold.degrees.to_radians(), twin: fold.twin }
  })

  Pattern(@corners, @faces, creases)
}
