// A hand that tugs a figure by itself: it pulls, pauses, lets go and waits, again and again.
import math { pi }
import ./figure { Figure }
import ./geometry { Point, axes }
import ./motion/rig { Pull, Rig }

const pulling_ticks = 45
const pausing_ticks = 10
const waiting_ticks = 45

// `start` is where the corner was when this tug began. With no `tugs_left`, it never tires.
pub data Tugging { corner: Size, start: Point, tugs_left: Int?, ticks: Int = 0 }

// Moves the hand for one tick. Returns false once its last tug is over.
pub fn Tugging.advance(edit self, edit rig: Rig, figure: Figure) -> Bool {
  @ticks += 1
  if @ticks <= pulling_ticks + pausing_ticks {
    progress = min(1.0, F64(@ticks) / F64(pulling_ticks))
    eased = (1.0 - (pi * progress).cos()) / 2.0
    rig.pull_on(Pull { corner: @corner, to: @start + figure.stroke() * eased, sight: axes[2] })
    return true
  }

  rig.let_go()
  if @ticks == pulling_ticks + pausing_ticks + waiting_ticks {
    self = Tugging {
      corner: @corner,
      start: rig.paper.points[@corner],
      tugs_left: @tugs_left.map(count => count - 1),
    }
  }

  @tugs_left != 0
}
