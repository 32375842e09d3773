// The figures that wait while another is on the stage.
import ./bench { Bench }
import ./figure { Figure }

pub type Shelf { benches: Map<Figure, Bench> = Map() }
  claim every figure, bench in @benches { bench.figure == figure }

pub fn Shelf.new() -> Shelf { Shelf {} }

// Puts away the bench that's `staged`, and brings out a figure's own. If it has never been out,
// it's folded afresh, and this returns true.
pub fn Shelf.bring_out(edit self, figure: Figure, edit staged: Bench) -> Bool {
  claim staged.figure == figure
  claim result == ((old self).tapes_of(figure, old staged) is none)

  // Looking at another figure changes no figure's tapes.
  claim every any_figure in Figure.all {
    if (old self).tapes_of(any_figure, old staged) is some(tapes) {
      identical(@tapes_of(any_figure, staged), some(tapes))
    }
  }

  if figure == staged.figure { return false }
  staged.let_go()
  staged.pointed_face = none
  @benches[staged.figure] = staged
  kept = @benches.swap_remove(figure)
  is_fresh = kept is none
  staged = kept else Bench(figure)
  is_fresh
}

// A figure's tapes, wherever it is. It's none if the figure has never been out.
spec fn Shelf.tapes_of(self, figure: Figure, staged: Bench) -> List<F64?>? {
  if figure == staged.figure { return staged.rig.paper.tapes }
  (try @benches.get(figure)).rig.paper.tapes
}
