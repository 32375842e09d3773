// The page's state: the figure that's on the stage, and those that have been put aside.
import ./bench { Bench }
import ./figure { Figure }

pub var bench = Bench(:bird)

// A figure keeps its tapes and its creases while another is on the stage.
var shelf = Map<Figure, Bench>()

// This goes up whenever the pictures have to be painted again.
pub var revision = 0

pub fn choose(figure: Figure) {
  @shelf[@bench.figure] = @bench
  @bench = @shelf.get(figure) else Bench(figure)
  @revision += 1
}
