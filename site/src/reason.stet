// Why a pulled corner is short of the hand. This only watches the rig, so it can't change a motion.
import ./motion/effort { Chase }
import ./motion/rig { Rig }

// A corner has `stopped_short` if nothing is at its limit.
pub type Reason = stretch | layers | tape | stopped_short

// Until the figure rests, a reason that no longer fits is kept for so many ticks.
const ticks_to_change = 45

// A corner that gains on the hand faster than this, about 20 pixels a second, is catching up.
const catching_up_speed = 0.05

// It takes less to keep a reason than to give it, or the caption would flicker at the line.
data Threshold { to_give: F64, to_keep: F64 }

fn Threshold.is_met(self, amount: F64, is_given: Bool) -> Bool {
  amount > if is_given { @to_keep } else { @to_give }
}

// This is about ten pixels on a laptop, and under 30 until the stage is 1,700 pixels high.
const lag_threshold = Threshold { to_give: 0.03, to_keep: 0.025 }

// The gauge reads 0.3% at both of these.
const stretch_threshold = Threshold { to_give: 0.0032, to_keep: 0.0026 }

// A share of what the layers or a tape can take. The hand eases off at 0.5.
const load_threshold = Threshold { to_give: 0.4, to_keep: 0.3 }

// `reason` is the one that the caption gives, and it last fitted `stale_ticks` ago.
pub type Verdict { pub readonly reason: Reason? = none, stale_ticks: Size = 0 }

pub fn Verdict.new() -> Verdict { Verdict {} }

// Looks at the rig after a tick in which the hand pulled.
pub fn Verdict.follow(edit self, rig: Rig) {
  claim if rig.is_still() { is_honest(@reason, rig) }

  fitting = first_that_fits(rig, @reason)
  cannot_wait = rig.is_still()
    or (@reason is none and rig.is_taut())
    or (@reason is some(:tape) and not rig.is_taped())
  @stale_ticks += 1
  if fitting == @reason or cannot_wait or @stale_ticks >= ticks_to_change {
    self = Verdict { reason: fitting }
  }
}

fn first_that_fits(rig: Rig, given: Reason?) -> Reason? {
  if not is_short(rig, try rig.chase(), given is not none) { return none }
  (stretch, layers) = if rig.is_taped() {
    (Reason.tape, Reason.tape)
  } else {
    (Reason.stretch, Reason.layers)
  }

  if stretch_threshold.is_met(rig.paper.stretch(), given == stretch) { return stretch }
  load = rig.load()
  if load_threshold.is_met(load.blamed_on_layers(), given == layers) { return layers }
  if rig.is_taped() and load_threshold.is_met(load.tapes, given is some(:tape)) {
    return Reason.tape
  }

  Reason.stopped_short
}

// A hand that runs out of strength leaves its corner short, though the paper is never taut.
fn is_short(rig: Rig, chase: Chase, was_short: Bool) -> Bool {
  is_catching_up = not rig.is_still() and chase.speed > catching_up_speed
  rig.is_taut()
    or (lag_threshold.is_met(chase.lag, was_short) and (was_short or not is_catching_up))
}

// What a folder can count on at rest. The gauge reads 0.2% up to a stretch of 0.0025, and 0.4% from
// 0.0035.
pub spec fn is_honest(reason: Reason?, rig: Rig) -> Bool {
  stretch = rig.paper.stretch()
  is_taped = any tape in rig.paper.tapes { tape is not none }
  match reason {
    none => if rig.pull is some(pull) {
      not (pull.lag_from(rig.paper.points[pull.corner]).length() > 0.03)
    } else {
      true
    }
    some(:stretch) => not is_taped and stretch > 0.0025
    some(:layers) => not is_taped and not (stretch >= 0.0035)
    some(:tape) => is_taped
    some(:stopped_short) => not (stretch >= 0.0035)
  }
}
