// The pleated sheet. It's Koryo Miura's map fold, which opens in both directions at once.
import ../draft { Draft }
import ../folding { Stance }
import ../pattern { Pattern }

const columns = 6
const rows = 5
const panel_width = 0.3
const panel_side = 0.36

// The angle between a panel's bottom and its side.
const slant = 62.0.to_radians()

const zigzag_degrees = 148.0

// Four creases can only meet at a corner if their angles are related in this way.
const pleat_degrees =
  2.0 * ((zigzag_degrees / 2.0).to_radians().tan() * slant.cos()).atan().to_degrees()

// Corners are named as on a chessboard.
pub const stance = Stance { across: ("Corner A1", "Corner G1"), upward: ("Corner A1", "Corner A5") }

pub fn pattern() -> Pattern {
  var draft = Draft()
  for row in 0..=rows {
    for column in 0..=columns {
      x = F64(column) * panel_width + F64(row % 2) * panel_side * slant.cos()
      _ = draft.corner("Corner {label(column, row)}", x, F64(row) * panel_side * slant.sin())
    }
  }

  for row in 0..rows {
    for column in 0..columns { add_panel(edit draft, column, row) }
  }

  draft.finish()
}

// Adds a panel, with the creases along its left side and its bottom.
fn add_panel(edit draft: Draft, column: Size, row: Size) {
  here = row * (columns + 1) + column
  (right, above) = (here + 1, here + columns + 1)

  // The panel bends along its shorter diagonal.
  draft.panel(
    if row % 2 == 0 { [right, above + 1, above, here] } else { [here, right, above + 1, above] }
  )

  name = label(column, row)
  if column > 0 {
    add_crease(edit draft, "Zigzag {name}", (here, above), column, zigzag_degrees)
  }

  if row > 0 {
    add_crease(edit draft, "Pleat {name}", (here, right), column + row + 1, pleat_degrees)
  }
}

// Mountains and valleys take turns.
fn add_crease(edit draft: Draft, name: Str, ends: (Size, Size), turn: Size, degrees: F64) {
  if turn % 2 == 1 {
    draft.mountain(name, ends.0, ends.1, degrees)
  } else {
    draft.valley(name, ends.0, ends.1, degrees)
  }
}

fn label(column: Size, row: Size) -> Text { "{Char("ABCDEFG"[column])}{row + 1}" }
