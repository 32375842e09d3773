// A figure could get out of beating, or of stretching, by stopping early. So this records how far
// every plain drag goes. A change that's meant to shorten one has to say so here.
import ./bench { Bench }
import ./figure { Figure }
import ./helpers { drag_and_rest, expect_true_caption, ticks_a_second, ways }

// How many pixels a corner gains when it's dragged 250 to the right, to the left, down and up.
type Reach = (Text, [Int; 4])

// The drag takes three seconds, and the figure has three more to come to rest.
fn expect_to_reach(figure: Figure, reaches: [Reach]) {
  var bench = Bench(figure)
  expect reaches.size == bench.rig.home.size - 1
  (name, pixels) = reaches[each(0..reaches.size)]
  number = each(0..4)
  way = ways[number]
  gained = drag_and_rest(edit bench, name, way * 250.0, 3 * ticks_a_second).dot(way)
  expect gained >= 0.95 * F64(pixels[number]) - 1.0
  expect_true_caption(bench)
}

test "every corner of the bird goes as far as it did, whichever way it's dragged" {
  set_time_limit(300s)
  expect_to_reach(:bird, bird_reaches)
}

test "every corner of the beak goes as far as it did, whichever way it's dragged" {
  set_time_limit(300s)
  expect_to_reach(:beak, beak_reaches)
}

test "every corner of the pleats goes as far as it did, whichever way it's dragged" {
  set_time_limit(300s)
  expect_to_reach(:pleats, pleats_reaches)
}

const bird_reaches: List<Reach> = [
  ("Back", [86, 66, 54, 14]),
  ("Right wing tip", [150, 208, 187, 37]),
  ("Right shoulder", [13, 9, 32, 77]),
  ("Right hip", [47, 106, 57, 115]),
  ("Right front flap", [52, 136, 96, 65]),
  ("Right rear flap", [119, 28, 124, 150]),
  ("Right chest", [20, 13, 18, 43]),
  ("Right collar", [46, 131, 88, 65]),
  ("Nape", [65, 34, 123, 56]),
  ("Right throat", [70, 30, 109, 70]),
  ("Right cheek", [40, 44, 104, 62]),
  ("Beak", [77, 47, 105, 82]),
  ("Tail root", [119, 39, 23, 74]),
  ("Right foot", [61, 32, 58, 123]),
  ("Right flank", [112, 26, 119, 149]),
  ("Tail", [129, 49, 107, 93]),
  ("Left wing tip", [159, 117, 250, 89]),
  ("Left shoulder", [103, 21, 84, 41]),
  ("Left hip", [94, 35, 23, 66]),
  ("Left front flap", [63, 146, 136, 41]),
  ("Left rear flap", [226, 69, 120, 56]),
  ("Left chest", [76, 18, 29, 42]),
  ("Left collar", [60, 130, 118, 35]),
  ("Left throat", [82, 28, 134, 66]),
  ("Left cheek", [86, 58, 151, 58]),
  ("Left foot", [128, 47, 25, 58]),
  ("Left flank", [225, 59, 116, 52]),
]

const beak_reaches: List<Reach> = [
  ("Right cheek", [222, 245, 128, 197]),
  ("Lower tip", [182, 77, 239, 175]),
  ("Chin", [163, 39, 90, 111]),
  ("Crown", [152, 45, 153, 106]),
  ("Brow", [162, 60, 175, 184]),
  ("Bridge", [163, 73, 190, 181]),
  ("Bend", [188, 97, 202, 248]),
  ("Right barb", [201, 111, 205, 248]),
  ("Upper tip", [200, 128, 188, 249]),
  ("Left barb", [192, 104, 205, 248]),
]

const pleats_reaches: List<Reach> = [
  ("Corner B1", [36, 46, 57, 105]),
  ("Corner C1", [80, 52, 95, 83]),
  ("Corner D1", [114, 98, 123, 125]),
  ("Corner E1", [158, 40, 174, 144]),
  ("Corner F1", [191, 112, 197, 182]),
  ("Corner G1", [235, 60, 246, 212]),
  ("Corner A2", [13, 97, 114, 49]),
  ("Corner B2", [21, 112, 134, 105]),
  ("Corner C2", [52, 111, 157, 115]),
  ("Corner D2", [82, 108, 176, 163]),
  ("Corner E2", [122, 118, 199, 175]),
  ("Corner F2", [155, 120, 210, 213]),
  ("Corner G2", [195, 72, 240, 229]),
  ("Corner A3", [99, 110, 86, 92]),
  ("Corner B3", [86, 130, 141, 123]),
  ("Corner C3", [113, 120, 125, 126]),
  ("Corner D3", [140, 140, 163, 149]),
  ("Corner E3", [180, 130, 166, 150]),
  ("Corner F3", [210, 155, 192, 168]),
  ("Corner G3", [247, 146, 214, 180]),
  ("Corner A4", [106, 164, 180, 131]),
  ("Corner B4", [107, 159, 212, 164]),
  ("Corner C4", [102, 140, 212, 165]),
  ("Corner D4", [122, 152, 227, 198]),
  ("Corner E4", [156, 132, 232, 191]),
  ("Corner F4", [186, 160, 233, 208]),
  ("Corner G4", [227, 152, 238, 224]),
  ("Corner A5", [143, 146, 171, 183]),
  ("Corner B5", [159, 154, 250, 208]),
  ("Corner C5", [150, 146, 208, 200]),
  ("Corner D5", [178, 164, 250, 229]),
  ("Corner E5", [195, 157, 231, 214]),
  ("Corner F5", [226, 176, 236, 228]),
  ("Corner G5", [249, 167, 243, 220]),
  ("Corner A6", [173, 192, 249, 218]),
  ("Corner B6", [166, 164, 250, 242]),
  ("Corner C6", [162, 147, 249, 233]),
  ("Corner D6", [169, 148, 249, 249]),
  ("Corner E6", [187, 112, 249, 249]),
  ("Corner F6", [209, 172, 249, 249]),
  ("Corner G6", [247, 152, 250, 249]),
]
