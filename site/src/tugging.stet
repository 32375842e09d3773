// A hand that tugs a figure by itself: it pulls, pauses, lets go and waits, again and again.
import math { pi }
import ./figure { Figure }
import ./geometry { Point, axes }
import ./motion/rig { Pull, Rig }

const pulling_steps = 45
const pausing_steps = 10
const waiting_steps = 45

// `start` is where the corner was when this tug began. With no `tugs_left`, it never tires.
pub data Tugging { corner: Size, start: Point, tugs_left: Int?, steps: Int = 0 }

// Moves the hand for one step. Returns false once its last tug is over.
pub fn Tugging.advance(edit self, edit rig: Rig, figure: Figure) -> Bool {
  @steps += 1
  if @steps <= pulling_steps + pausing_steps {
    progress = min(1.0, F64(@steps) / F64(pulling_steps))
    eased = (1.0 - (pi * progress).cos()) / 2.0
    rig.pull_on(Pull { corner: @corner, to: @start + figure.stroke() * eased, sight: axes[2] })
    return true
  }

  rig.let_go()
  if @steps == pulling_steps + pausing_steps + waiting_steps {
    self = Tugging {
      corner: @corner,
      start: rig.paper.points[@corner],
      tugs_left: @tugs_left.map(count => count - 1),
    }
  }

  @tugs_left != 0
}
