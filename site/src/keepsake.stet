// A figure's work, Hold and Pull, as a line of text that can be saved or put in a link.
import bytes { Bytes }
import codec
import crc
import ./figure { Figure }
import ./motion/treatment { Treatment }

// `shape` has a place for each corner, which fits the tapes. No number is rounded, since paper
// that's near its limits could then be past them. `vigor` is the rig's, without which creases that
// had eased off could jam the figure harder than it was.
pub data Keepsake {
  figure: Figure,
  held: Size,
  handle: Size,
  work: List<Treatment>,
  shape: List<(F64, F64, F64)>,
  vigor: F64,
}

Keepsake is Bytes

// A checksum comes last, so that a text which is cut short or altered can't pass for other work.
pub fn Keepsake.text(self) -> Text {
  code = codec.base64_url(bytes.encode(self))
  "{code}.{checksum_of(code)}"
}

// It's none if the text can't be read. Whether paper could be like that is for `Bench.of` to say.
pub fn Keepsake.read(text: Str) -> Keepsake? {
  (code, checksum) = text.cut('.')
  if checksum != checksum_of(code) { return none }
  bytes.try_decode<Keepsake>(try codec.from_base64_exact(code, codec.base64_url_safe))
}

fn checksum_of(code: Str) -> Text { Int(crc.crc32(0, code)).hex(8) }

// What's written reads back as it was, to the last bit of every number.
pub proof fn reads_back(kept: Keepsake) {
  claim identical(Keepsake.read(kept.text()), some(kept))

  codec.base64_round_trip(bytes.encode(kept), codec.base64_url_safe)
}
