// The figures that the page offers.
import bytes { Bytes }
import ./figures/beak
import ./figures/bird
import ./figures/pleats
import ./figures/prints
import ./folding { fold }
import ./geometry { Point, point }
import ./motion/rig { Rig }
import ./paper { Paper }
import ./picture/camera { Camera }
import ./picture/print { Print }

// Each figure starts with its pin in the corner `held`, and works best when it's pulled by
// `handle`. `crease` is a good one to try first. Creases open by `travel` degrees at most, which
// isn't enough to let the figure fall apart.
pub table Figure | title: Str      | held: Str    | handle: Str | crease: Str       | travel: F64 {
  bird           | "Flapping bird" | "Belly"      | "Tail"      | "Left wing hinge" | 100.0
  beak           | "Chomping beak" | "Left cheek" | "Lower tip" | "Forehead"        | 90.0
  pleats         | "Pleated sheet" | "Corner A1"  | "Corner G6" | "Zigzag D3"       | 135.0
}

Figure is Bytes

pub fn Figure.hint(self) -> Text {
  match self {
    :bird => "Pull the tail, and the wings flap."
    :beak => "Pull the jaw down, then let it snap."
    :pleats => "Pull one corner, and the whole sheet unfurls."
  }
}

pub fn Figure.rig(self) -> Rig {
  paper = @folded()
  Rig(paper, paper.pattern.corner_named(@held), @travel.to_radians())
}

// A pull on the figure's handle that takes it most of the way.
pub fn Figure.stroke(self) -> Point {
  match self {
    :bird => point(0.28, 0.02, 0.0)
    :beak => point(0.0, -0.78, 0.0)
    :pleats => point(0.62, 0.8, 0.0)
  }
}

pub fn Figure.folded(self) -> Paper {
  (pattern, stance) = match self {
    :bird => (bird.pattern(), bird.stance)
    :beak => (beak.pattern(), beak.stance)
    :pleats => (pleats.pattern(), pleats.stance)
  }

  Paper.of(pattern, fold(pattern, stance)) else panic("{@title} can't be folded")
}

pub fn Figure.print(self) -> Print {
  match self {
    :bird => prints.bird()
    :beak => prints.beak()
    :pleats => prints.pleats()
  }
}

// A view that shows the figure's motion well, and has room for all of it.
pub fn Figure.camera(self) -> Camera {
  match self {
    :bird => Camera { yaw: 20.0, pitch: 22.0, focus: point(0.19, 0.1, 0.0), field: 1.7 }
    :beak => Camera { yaw: -38.0, pitch: 10.0, focus: point(0.0, -0.2, -0.2), field: 1.9 }
    :pleats => Camera { yaw: 4.0, pitch: 20.0, focus: point(0.22, 0.42, 0.0), field: 2.5 }
  }
}
