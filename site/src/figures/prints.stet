// The papers that the figures are folded from.
import math { tau }
import ../geometry { Spot, spot }
import ../picture/color { hex }
import ../picture/polygon { Polygon, disc, oval }
import ../picture/print { Ink, Print, Side }

const vermilion = hex(0xe8503a)
const cream = hex(0xfbf1dc)
const gold = hex(0xf6c453)
const soot = hex(0x1d1a24)

// Plum blossoms on vermilion.
pub fn bird() -> Print {
  var petals = List<Polygon>(), hearts = List<Polygon>()
  for i in 0..blossom_count {
    center = scattered(i)
    size = 0.024 + 0.007 * F64(i % 3)
    petals.extend(petals_round(center, size, F64(i)))
    hearts.push(oval(center, spot(size * 0.42, 0.0), 1.0, 10))
  }

  inks = [Ink { color: hex(0xffd9c7), shapes: petals }, Ink { color: gold, shapes: hearts }]
  Print { front: Side { ground: vermilion, inks }, back: Side { ground: cream } }
}

const blossom_count = 64

// Spreads spots evenly but in no rows, as a sunflower does its seeds.
fn scattered(number: Size) -> Spot {
  toward(2.39996 * F64(number)) * ((F64(number) + 0.5) / F64(blossom_count)).sqrt()
}

fn petals_round(center: Spot, size: F64, turn: F64) -> List<Polygon> {
  List.filled_by(5, i => {
    reach = toward(turn + tau * F64(i) / 5.0) * size
    oval(center + reach, reach * 0.62, 0.85, 10)
  })
}

fn toward(angle: F64) -> Spot { spot(angle.cos(), angle.sin()) }

// A toucan's head and bill, with its tongue on the back.
pub fn beak() -> Print {
  eye = spot(0.17, 0.385)
  front = Side {
    ground: gold,
    inks: [
      Ink {
        color: hex(0x1f9e96),
        shapes: both_sides([spot(0.0, -0.35), spot(0.75, 0.0), spot(0.0, 0.68)]),
      },
      Ink {
        color: vermilion,
        shapes: both_sides([spot(0.0, 0.68), spot(0.75, 0.0), spot(0.0, 0.81)]),
      },
      Ink {
        color: hex(0xf08a30),
        shapes: [disc(spot(0.0, 1.4), 0.42), disc(spot(0.0, -1.15), 0.36)],
      },
      Ink { color: cream, shapes: both_sides(disc(eye, 0.088)) },
      Ink { color: soot, shapes: both_sides(disc(eye + spot(-0.008, 0.014), 0.052)) },
      Ink { color: cream, shapes: both_sides(disc(eye + spot(-0.024, 0.006), 0.015)) },
    ],
  }

  back = Side {
    ground: hex(0xf0707a),
    inks: [
      Ink { color: hex(0x8c2044), shapes: [oval(spot(0.0, 0.0), spot(0.3, 0.0), 0.85, 40)] },
      Ink { color: hex(0xc9304f), shapes: [oval(spot(0.0, -0.6), spot(0.0, 0.25), 0.55, 40)] },
    ],
  }

  Print { front, back }
}

fn both_sides(shape: Polygon) -> List<Polygon> { [shape, shape.map(at => spot(-at.x, at.y))] }

// Mount Fuji at sunrise, which only comes together as the sheet is spread.
pub fn pleats() -> Print {
  peak = [spot(0.72, 1.12), spot(0.92, 1.12)]
  inks = [
    Ink { color: hex(0xf9d9a6), shapes: [disc(spot(1.38, 1.08), 0.52)] },
    Ink { color: vermilion, shapes: [disc(spot(1.38, 1.08), 0.33)] },
    Ink { color: hex(0x8a78c4), shapes: [[peak[0], spot(-0.25, 0.2), spot(1.89, 0.2), peak[1]]] },
    Ink { color: hex(0xffffff), shapes: snow(peak[0], peak[1]) },
    Ink { color: hex(0x7fcfc4), shapes: waves(0.2, 0.0) },
    Ink { color: hex(0x1f9e96), shapes: waves(0.03, 0.17) },
  ]

  Print { front: Side { ground: cream, inks }, back: Side { ground: hex(0x8a78c4) } }
}

// A cap that runs down the mountain's slopes, and ends in three points.
fn snow(left: Spot, right: Spot) -> List<Polygon> {
  (low_left, low_right) = (left + spot(-0.211, -0.2), right + spot(0.211, -0.2))
  points = List<Polygon>.filled_by(3, i => {
    (from, to) = (low_left.mix(low_right, F64(i) / 3.0), low_left.mix(low_right, F64(i + 1) / 3.0))
    [from, to, from.mix(to, 0.5) - spot(0.0, 0.11)]
  })

  cap: Polygon = [left, right, low_right, low_left]
  points + [cap]
}

fn waves(height: F64, start: F64) -> List<Polygon> {
  List.filled_by(7, i => disc(spot(start + 0.34 * F64(i), height - 0.1), 0.26))
}
