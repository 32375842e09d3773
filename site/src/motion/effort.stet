// How hard the hand and the creases push. Nothing says beforehand what force the paper will take,
// so both feel for it: after each move they push a little harder if the load is under their share,
// and ease off if it's over. load.stet says how that load is measured.
//
// The hand has two forces. Its *grip* draws the corner on, and its *brace* holds the ground that
// has been gained, so that easing the grip doesn't let the figure fall back. The creases have their
// *vigor*. stroke.stet and settling.stet say when they all stop feeling for more.
import ../geometry { Point }
import ./forces { grip_per_sag, hand_lead }
import ./load { Load, spring_load }
import ./settling { Settling }
import ./stroke { Stroke }

// The hand pulls just hard enough to use this share of what the paper can take. The rest is a
// margin, so that a pull comes to a smooth stop, and isn't refused outright.
const hand_load = 0.5

// Paper that uses less than this share has stretch to spare.
const slack_load = 0.475

const weakest_grip = 0.01
const strongest_grip = 100.0
pub const weakest_vigor = 0.001

// A hand with less grip than this adds next to nothing, so the load that it finds is standing.
const light_grip = 0.25

// One move changes a force by these factors at most. The load lags behind the force, so a leap
// would overshoot. Easing off is the quicker, since too much force gets a move refused.
const fastest_easing = 0.7
const fastest_tightening = 1.15
const fastest_recovery = 1.1

// A refused move leaves no load to go by, so the hand keeps just this share of both its forces.
const kept_after_refusal = 0.5

// The hand gives ground only while the paper is overloaded, at this speed times the overload.
const giving_speed = 1.2

// The creases' drag in paper that's fully loaded, and what the strongest grip adds to that.
const loaded_drag = 1.0
const gripped_drag = 0.06

// The paper holds the hand back once the lag and the load are both past these. It takes less to
// stay taut than to become so, or the caption would flicker at the line.
data Tautness { lag: F64, load: F64 }

const to_become_taut = Tautness { lag: 0.5 * hand_lead, load: 0.8 * hand_load }
const to_stay_taut = Tautness { lag: 0.25 * hand_lead, load: 0.6 * hand_load }

// Paper counts as taut for this long after it last held the hand back, which bridges the gap
// between two of a held key's repeats.
const ticks_to_slacken = 8

// The pulled corner is `lag` behind the hand, and is gaining on it at `speed`.
pub data Chase { lag: F64, speed: F64 }

// What the hand and the creases have to go by. `chase` is none while the paper feels no pull.
pub data Feel { load: Load, chase: Chase?, is_pressed: Bool, is_shutting: Bool }

// `grip` scales the hand's force, and `vigor` the creases'. `sag` is how far the pulled corner is
// behind the ground that the brace is holding, and is negative while the hand gives way.
pub type Effort {
  pub readonly grip: F64 = 1.0,
  pub readonly vigor: F64,
  pub readonly sag: F64 = 0.0,
  stroke: Stroke = Stroke(),
  taut_ticks: Size = 0,
}

pub fn Effort.new(vigor: F64 = 1.0) -> Effort { Effort { vigor } }

pub fn Effort.loosen_grip(edit self) {
  @grip = 1.0
  @sag = 0.0
  @taut_ticks = 0
}

pub fn Effort.begin_stroke(edit self) {
  @stroke = Stroke()
  @take_up_sag()
}

pub fn Effort.follow_hand(edit self, move: Point) {
  if @stroke.follow(move) { @take_up_sag() }
}

// The grip may have dwindled while the brace held the corner, and would be slow to build up again.
// So a new stroke begins with the force that the two had together.
fn Effort.take_up_sag(edit self) {
  @grip = min(@grip + @brace_as_grip(), strongest_grip)
  @sag = 0.0
}

fn Effort.brace_as_grip(self) -> F64 { grip_per_sag * max(@sag, 0.0) }

// Whether there's no pull, or one that's too gentle to load the paper.
pub fn Effort.is_light(self, chase: Chase?) -> Bool {
  lag = chase?.lag else return true
  @grip * min(1.0, lag / hand_lead) + @brace_as_grip() < light_grip
}

// How much the creases resist turning quickly during a pull. Paper that's under load then snaps
// without overshooting, and a firm hand that moves in jerks doesn't shake the light flaps.
pub fn Effort.crease_drag(self, load: Load) -> F64 {
  loaded_drag * load.total() * load.total() + gripped_drag * @grip / strongest_grip
}

// Answers a move that took so many seconds.
pub fn Effort.follow_move(edit self, feel: Feel, seconds: F64, edit settling: Settling) {
  load = feel.load.added()
  if feel.chase is some(chase) { @move_brace(chase, load, seconds) }

  // The root has the grip go only part of the way to the force that the load calls for.
  hand = (hand_load / load).sqrt().clamp(fastest_easing, fastest_tightening)
  @scale_forces(hand, @vigor_change(feel), feel, edit settling)
}

// Answers a tick in which the paper refused every move.
pub fn Effort.follow_refusal(edit self, feel: Feel, edit settling: Settling) {
  @sag *= kept_after_refusal
  @scale_forces(kept_after_refusal, fastest_easing, feel, edit settling)
}

// Notes the ground that the pulled corner has just gained or lost.
fn Effort.move_brace(edit self, chase: Chase, load: F64, seconds: F64) {
  gain = chase.speed * seconds
  given = giving_speed * max(0.0, load - hand_load) * seconds
  @sag = (@sag - gain).clamp(0.0, chase.lag) - given
  if load > hand_load { @stroke.note_overload() }
  @stroke.note_tick(gain, chase.lag, load < slack_load)
}

// By what factor the creases ease off or recover.
fn Effort.vigor_change(self, feel: Feel) -> F64 {
  (total, is_light) = (feel.load.total(), @is_light(feel.chase))

  // Creases that have eased off during a pull stay so until the hand has room to pull again. With
  // one pressed they wait for a light hand too, or it would take up whatever room the pull made.
  must_wait = feel.chase is not none and (total > hand_load or (feel.is_pressed and not is_light))

  // They ease off under their own load, but don't go limp under the hand's share on top of it.
  felt = if is_light { total } else { feel.load.added() }
  (spring_load / felt).clamp(fastest_easing, if must_wait { 1.0 } else { fastest_recovery })
}

fn Effort.scale_forces(edit self, hand: F64, springs: F64, feel: Feel, edit settling: Settling) {
  is_pulling = feel.chase is not none

  // A squeeze ends by itself, and the hand has yet to feel for its pull afterward.
  if (springs < 1.0 and not feel.is_shutting) or (hand < 1.0 and is_pulling) { settling.ease() }
  most_grip = if @has_eased(settling) { @grip } else { strongest_grip }
  most_vigor = if settling.has_eased { @vigor } else { 1.0 }
  if is_pulling { @grip = (@grip * hand).clamp(weakest_grip, most_grip) }
  @vigor = (@vigor * springs).clamp(weakest_vigor, most_vigor)
}

// Whether the hand has stopped feeling for a harder pull.
fn Effort.has_eased(self, settling: Settling) -> Bool {
  settling.has_eased or @stroke.has_rebounded
}

pub fn Effort.is_taut(self) -> Bool { @taut_ticks > 0 }

// Whether the paper is keeping a pulled corner from the hand just now.
pub fn Effort.is_held_back(self, chase: Chase, load: Load, settling: Settling) -> Bool {
  least = if @is_taut() { to_stay_taut } else { to_become_taut }
  chase.lag > least.lag and (load.added() > least.load or @has_eased(settling))
}

pub fn Effort.count_tick(edit self, is_held_back: Bool) {
  @taut_ticks = if is_held_back { ticks_to_slacken } else { max(@taut_ticks - 1, 0) }
}
