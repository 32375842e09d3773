// The chomping beak. All of its main creases meet at the two cheeks, so the jaws gape as the cheeks
// are drawn apart.
import ../draft { Draft }
import ../folding { Stance }
import ../pattern { Pattern }

pub const stance = Stance { across: ("Right cheek", "Left cheek"), upward: ("Chin", "Crown") }

// The sheet is a kite, with the upper jaw at the top. This is its right half.
pub fn pattern() -> Pattern {
  var draft = Draft()
  cheek = draft.corner("Cheek", 0.75, 0.0)
  lower_tip = draft.corner("Lower tip", 0.0, -1.02)
  chin = draft.corner("Chin", 0.0, -0.35)
  crown = draft.corner("Crown", 0.0, 0.335)
  brow = draft.corner("Brow", 0.0, 0.68)
  bridge = draft.corner("Bridge", 0.0, 0.81)
  bend = draft.corner("Bend", 0.0, 1.11)
  barb = draft.corner("Barb", 0.05249, 1.20902)
  upper_tip = draft.corner("Upper tip", 0.0, 1.3)

  draft.panel([cheek, lower_tip, chin])
  draft.panel([cheek, chin, crown])
  draft.panel([cheek, crown, brow])
  draft.panel([cheek, brow, bridge])
  draft.panel([bridge, cheek, barb, bend])
  draft.panel([upper_tip, bend, barb])

  draft.mountain("Lower jaw hinge", cheek, chin, 149.444)
  draft.mountain("Upper jaw hinge", cheek, crown, 150.483)
  draft.valley("Brow", cheek, brow, 133.091)
  draft.mountain("Bridge", cheek, bridge, 129.282)
  draft.mountain("Hook fold", bend, barb, 120.571)

  // The spine turns over at each crease that it crosses.
  draft.mountain("Lower ridge", lower_tip, chin, 114.28)
  draft.valley("Throat", chin, crown, 114.28)
  draft.mountain("Forehead", crown, brow, 114.28)
  draft.valley("Notch", brow, bridge, 114.28)
  draft.mountain("Upper ridge", bridge, bend, 114.28)
  draft.valley("Hook", bend, upper_tip, 114.28)

  draft.mirror()
  draft.finish()
}
