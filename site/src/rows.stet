// The rows of the list of changes.
import ./motion/rig { Rig }
import ./motion/treatment { Treatment }
import ./pattern { Crease }

pub data Row { key crease: Size, name: Text, treatment: Treatment }

// One for each crease that has been changed, in alphabetical order.
pub fn rows_of(rig: Rig) -> List<Row> {
  var rows = List<Row>()
  for crease, treatment in rig.work() {
    if treatment.is_plain() { continue }
    rows.push(Row { crease, name: rig.paper.pattern.creases[crease].name, treatment })
  }

  rows.sort_by(row => row.name[..])
  rows
}

// As in "10×, pressed to 120°, taped at 121°".
pub fn words_for(treatment: Treatment, crease: Crease) -> Text {
  var parts = List<Text>()
  if treatment.stiffness > 1 { parts.push("{treatment.stiffness}×") }
  if treatment.pressed_to is some(angle) { parts.push("pressed to {crease.degrees_of(angle)}°") }
  if treatment.tape is :squeezing { parts.push("being squeezed shut…") }
  if treatment.tape is :on(angle) { parts.push("taped at {crease.degrees_of(angle)}°") }
  parts.join(", ")
}
