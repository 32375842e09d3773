// The figures that the page offers.
import ./figures/beak
import ./figures/bird
import ./figures/pleats
import ./folding { fold }
import ./paper { Paper }

pub table Figure | title: Str {
  bird           | "Flapping bird"
  beak           | "Chomping beak"
  pleats         | "Pleated sheet"
}

pub fn Figure.folded(self) -> Paper {
  (pattern, stance) = match self {
    :bird => (bird.pattern(), bird.stance)
    :beak => (beak.pattern(), beak.stance)
    :pleats => (pleats.pattern(), pleats.stance)
  }

  Paper.of(pattern, fold(pattern, stance)) else panic("{@title} can't be folded")
}
