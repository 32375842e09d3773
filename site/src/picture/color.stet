// Red, green and blue run from 0 to 255, and `alpha` from 0 to 1.
pub data Color { red: F64, green: F64, blue: F64, alpha: F64 = 1.0 }

pub fn hex(code: Int) -> Color {
  Color { red: F64((code >> 16) & 255), green: F64((code >> 8) & 255), blue: F64(code & 255) }
}

pub fn Color.faded(self, alpha: F64) -> Color { Color { ..self, alpha } }

// Goes `share` of the way toward another color.
pub fn Color.toward(self, other: Color, share: F64) -> Color {
  Color {
    red: @red + (other.red - @red) * share,
    green: @green + (other.green - @green) * share,
    blue: @blue + (other.blue - @blue) * share,
    alpha: @alpha,
  }
}

pub fn Color.css(self) -> Text {
  "rgb({@red.round()} {@green.round()} {@blue.round()} / {@alpha})"
}
