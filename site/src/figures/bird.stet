// The flapping bird. It's a bird base, with a reverse fold each for its neck, its head and its
// tail.
import ../draft { Draft }
import ../folding { Stance }
import ../pattern { Pattern }

pub const stance = Stance { across: ("Right shoulder", "Right hip"), upward: ("Belly", "Back") }

// The square stands on a corner, with the beak at the top. This is its right half. The angles are
// those of a bird that's left a little open, as real paper springs, so that no two layers touch.
pub fn pattern() -> Pattern {
  var draft = Draft()
  back = draft.corner("Back", 0.0, 0.0)
  wing_tip = draft.corner("Wing tip", 1.0, 0.0)
  shoulder = draft.corner("Shoulder", 0.29289, 0.29289)
  hip = draft.corner("Hip", 0.29289, -0.29289)
  front_flap = draft.corner("Front flap", 0.5, 0.5)
  rear_flap = draft.corner("Rear flap", 0.5, -0.5)

  draft.panel([back, shoulder, hip])
  draft.panel([wing_tip, shoulder, hip])
  draft.panel([wing_tip, shoulder, front_flap])
  draft.panel([wing_tip, hip, rear_flap])
  draft.valley("Wing hinge", shoulder, hip, 148.162)
  draft.mountain("Leading edge", shoulder, wing_tip, 134.209)
  draft.mountain("Trailing edge", hip, wing_tip, 134.209)

  add_neck(edit draft, back, shoulder, front_flap)
  add_tail(edit draft, back, hip, rear_flap)
  draft.mirror()
  draft.finish()
}

fn add_neck(edit draft: Draft, back: Size, shoulder: Size, flap: Size) {
  belly = draft.corner("Belly", 0.0, 0.36)
  chest = draft.corner("Chest", 0.21577, 0.47908)
  collar = draft.corner("Collar", 0.45533, 0.54467)
  nape = draft.corner("Nape", 0.0, 0.81)
  throat = draft.corner("Throat", 0.05165, 0.87532)
  cheek = draft.corner("Cheek", 0.12591, 0.87409)
  beak = draft.corner("Beak", 0.0, 1.0)

  draft.panel([shoulder, back, belly, chest])
  draft.panel([shoulder, chest, collar, flap])
  draft.mountain("Shoulder ridge", back, shoulder, 167.452)
  draft.mountain("Front flap", shoulder, flap, 16.902)
  draft.mountain("Chest ridge", shoulder, chest, 124.881)
  draft.valley("Front spine", back, belly, 162.324)

  draft.panel([chest, belly, nape, throat])
  draft.panel([chest, throat, cheek, collar])
  draft.valley("Inner neck fold", belly, chest, 171.407)
  draft.valley("Outer neck fold", chest, collar, 174.468)
  draft.mountain("Neck ridge", belly, nape, 162.324)
  draft.valley("Neck pleat", chest, throat, 124.881)

  draft.panel([beak, nape, throat])
  draft.panel([beak, throat, cheek])
  draft.mountain("Inner head fold", nape, throat, 166.092)
  draft.mountain("Outer head fold", throat, cheek, 141.750)
  draft.valley("Crown", nape, beak, 162.324)
  draft.mountain("Beak edge", throat, beak, 124.881)
}

fn add_tail(edit draft: Draft, back: Size, hip: Size, flap: Size) {
  root = draft.corner("Tail root", 0.0, -0.34)
  foot = draft.corner("Foot", 0.2095, -0.49422)
  flank = draft.corner("Flank", 0.4608, -0.5392)
  tail = draft.corner("Tail", 0.0, -1.0)

  draft.panel([hip, back, root, foot])
  draft.panel([hip, foot, flank, flap])
  draft.mountain("Hip ridge", back, hip, 167.452)
  draft.mountain("Rear flap", hip, flap, 16.902)
  draft.mountain("Haunch", hip, foot, 124.881)
  draft.valley("Rear spine", back, root, 162.324)

  draft.panel([tail, root, foot])
  draft.panel([tail, foot, flank])
  draft.valley("Inner tail fold", root, foot, 169.467)
  draft.valley("Outer tail fold", foot, flank, 163.539)
  draft.mountain("Tail ridge", root, tail, 162.324)
  draft.valley("Tail pleat", foot, tail, 124.881)
}
