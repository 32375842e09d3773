// One figure, as it's set up on the page.
import ./figure { Figure }
import ./motion/rig { Rig }
import ./picture/camera { Camera }
import ./picture/print { Print }

// `prints` has a piece for each face.
pub data Bench { figure: Figure, rig: Rig, camera: Camera, prints: Frozen<List<Print>> }

pub fn Bench.new(figure: Figure) -> Bench {
  rig = figure.rig()
  prints = Frozen.of(figure.print().cut_up(rig.paper.pattern))
  Bench { figure, rig, camera: figure.camera(), prints }
}
