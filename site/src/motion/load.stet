// How much is in use of what the paper can take. Every load is a share of that, from 0 to 1.
//
// Three things can run out: the stretch of the faces, the slip of the tapes, and the gap between
// two layers. The *strain* is the worse of the first two, and the *total* is the worst of all.
//
// A tape or a pressed crease can load the paper by itself. Easing off can't lighten that, so a hand
// that counted it would ease off to nothing. So whenever the hand is light, the load is noted as
// *standing*, and the hand goes by what's *added*, as a share of the room that was left. With no
// tape or pressed crease nothing stands, and the added load is the total.
import ../paper { Paper, slip_limit, stretch_limit }

// Creases that fight each other ease off once they use this share, so no more than this stands.
pub const spring_load = 0.75

// A strain of less than this isn't counted as standing.
const slight_strain = 0.1

// Two layers mustn't close in once they're within this share of the paper's thickness.
pub const least_gap = 0.1

pub type Standing { strain: F64 = 0.0, layers: F64 = 0.0 }

pub fn Standing.new() -> Standing { Standing {} }

// `layers` is the largest share of the paper's thickness by which two layers are pressed together.
// `standing` is none unless a crease is taped or pressed.
pub type Load { pub readonly tapes: F64, strain: F64, layers: F64, standing: Standing? }

pub fn Load.of(paper: Paper, layers: F64, standing: Standing?) -> Load {
  tapes = paper.slip() / slip_limit
  Load { tapes, strain: max(paper.stretch() / stretch_limit, tapes), layers, standing }
}

pub fn Load.total(self) -> F64 { max(@strain, @layers) }

// What stands, if the hand has no part in this load.
pub fn Load.as_standing(self) -> Standing {
  strain = if @strain < slight_strain { 0.0 } else { min(@strain, spring_load) }
  Standing { strain, layers: max(@layers, 0.0) }
}

pub fn Load.added(self) -> F64 {
  standing = @standing else return @total()
  strain = (@strain - standing.strain) / (1.0 - standing.strain)
  max(max(strain, @added_to_layers()), 0.0)
}

// The creases are allowed their full share of the layers, whatever stands. One that's shut can
// leave two layers just touching, with nowhere to go, and even a gentle pull then presses those
// hard together.
fn Load.added_to_layers(self) -> F64 { (@layers - spring_load) / (1.0 - least_gap - spring_load) }

// How much the layers are to blame for a short pull, which only the caption asks. That's what the
// pull has put on them, or what the hand feels of them if that's more.
pub fn Load.blamed_on_layers(self) -> F64 {
  standing = @standing else return @layers
  max(@layers - standing.layers, @added_to_layers())
}
