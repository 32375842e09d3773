// One taped or pressed crease never freezes a figure.
import test_tabs { css, wait }
import ./bench { Bench }
import ./figure { Figure }
import ./geometry { Spot, spot }
import ./helpers {
  Setting, any_crease_of, blames_tape, caption_and_fold, degrees_of, drag_and_rest, drag_on_page,
  half_a_second, handle_pixel, lens_of, open_figure, run, set_crease, ticks_a_second, usual_pull,
}
import ./motion/helpers as motion {
  distance_from_home, expect_rules_to_hold, passes_through_itself,
}

const downward = spot(0.0, 150.0)

// Returns how many pixels a quick drag moves a corner. The paper has to stay whole throughout.
fn pull(edit bench: Bench, name: Str, by: Spot, hesitation: Int = 10) -> F64 {
  moved = drag_and_rest(edit bench, name, by, half_a_second, hesitation: hesitation, check: it => {
    expect_rules_to_hold(it.rig)
    expect not passes_through_itself(it.rig)
  })

  moved.length()
}

test "the bird flaps with its beak edge taped shut, and is as it was once the tape is off" {
  var bench = Bench(:bird)
  set_crease(edit bench, "Left beak edge", :taped_shut)
  expect degrees_of(bench, "Left beak edge") >= 135.0
  hinge = degrees_of(bench, "Left wing hinge")
  expect pull(edit bench, "Tail", usual_pull(:bird)) >= 20.0
  expect degrees_of(bench, "Left wing hinge") <= hinge - 10.0

  bench.let_go()
  bench.remove_tape(bench.rig.paper.pattern.crease_named("Left beak edge"))
  run(edit bench, 4 * ticks_a_second)
  expect distance_from_home(bench.rig) < 0.005
  _ = pull(edit bench, "Tail", usual_pull(:bird))
  expect degrees_of(bench, "Left wing hinge").is_near(63.0, 3.0)
}

test "the bird answers a pull with a crease that jams its layers together" {
  (crease, setting, least_degrees, corner, by) = each(
    ("Right chest ridge", Setting.taped_shut, 151.0, "Left wing tip", downward),
    ("Left tail pleat", Setting.taped_shut, 147.0, "Tail", usual_pull(:bird)),
    ("Left rear flap", Setting.taped_shut, 69.0, "Tail", usual_pull(:bird)),
    ("Left neck pleat", Setting.pressed_high, 135.0, "Tail", usual_pull(:bird)),
    ("Right front flap", Setting.pressed_low, 18.0, "Tail", usual_pull(:bird)),
  )
  var bench = Bench(:bird)
  set_crease(edit bench, crease, setting)
  expect degrees_of(bench, crease) >= least_degrees
  expect pull(edit bench, corner, by) >= 20.0
}

test "the page shows the wings flap with the beak edge taped shut" with test_tabs {
  set_time_limit(120s)
  tab = open_figure(:bird)
  tab.type("Crease", "Left beak edge")
  tab.click("Tape shut")
  wait(4s)
  expect tab.texts(css("#fold")) == ["Mountain, taped at 140°"]
  tab.type("Crease", "Left wing hinge")
  expect tab.texts(css("#fold")) == ["Valley, folded to 152°"]

  drag_on_page(tab, :bird, "Tail", usual_pull(:bird))
  wait(3s)
  words = caption_and_fold(tab)
  expect words[0] == blames_tape and tab.value("Pull") == "Tail"
  degrees = words[1].strip_prefix("Valley, folded to ")?.strip_suffix("°")?.to_int()
  expect (degrees else panic("the page says {words[1]}")) <= 142
}

fn expect_usual_pull_to_move(figure: Figure, hesitations: [Int]) {
  var bench = Bench(figure)
  set_crease(edit bench, any_crease_of(figure), each(Setting.all))
  expect pull(edit bench, figure.handle, usual_pull(figure), hesitation: each(hesitations)) >= 20.0
}

// A hand that hesitates can lose its grip before it has moved, and one that doesn't jolts the
// paper.
test "the bird's tail moves, whichever crease is taped shut or pressed to an end" {
  set_time_limit(300s)
  expect_usual_pull_to_move(:bird, [0, 30])
}

test "the beak's lower tip moves, whichever crease is taped shut or pressed to an end" {
  set_time_limit(300s)
  expect_usual_pull_to_move(:beak, [10])
}

test "the pleats' corner moves, whichever crease is taped shut or pressed to an end" {
  set_time_limit(300s)
  expect_usual_pull_to_move(:pleats, [10])
}

test "both of the bird's wing tips move, whichever crease is taped shut" {
  set_time_limit(300s)
  var bench = Bench(:bird)
  set_crease(edit bench, any_crease_of(:bird), :taped_shut)
  expect pull(edit bench, each("Left wing tip", "Right wing tip"), downward) >= 20.0
}

// These take up so much of what the paper can stretch that there's little left for the hand.
const short_pulls: List<(Text, Setting)> = [
  ("Left outer tail fold", :pressed_low),
  ("Left inner tail fold", :pressed_low),
]

test "the bird's tail moves with a pressed crease at its stiffest, though two stop it short" {
  set_time_limit(300s)
  var bench = Bench(:bird)
  (name, setting) = (any_crease_of(:bird), each(Setting.pressed_low, Setting.pressed_high))
  bench.stiffen(bench.rig.paper.pattern.crease_named(name), 100)
  set_crease(edit bench, name, setting)
  pixels = pull(edit bench, "Tail", usual_pull(:bird))
  expect if short_pulls.has((name, setting)) { 5.0 <= pixels < 20.0 } else { pixels >= 20.0 }
}

// Drags the tail 150 pixels to the right of where it would rest, and returns how far from there it
// ends. A hand that's on the paper already may be holding it somewhere else.
fn pull_tail_from_rest(edit bench: Bench) -> F64 {
  var freed = copy bench
  freed.let_go()
  run(edit freed, 4 * ticks_a_second)
  _ = pull(edit bench, "Tail", handle_pixel(freed) + usual_pull(:bird) - handle_pixel(bench))
  (handle_pixel(bench) - handle_pixel(freed)).length()
}

fn bird_with_tail_pulled(by: Spot) -> Bench {
  var bench = Bench(:bird)
  _ = pull(edit bench, "Tail", by)
  bench.drop(lens_of(bench), true)
  bench
}

// The hand is never off the paper here, since taking a corner that stays pulled doesn't let it go.
test "the bird's tail moves after any crease is taped shut or pressed while it stays pulled" {
  set_time_limit(300s)
  var bench = bird_with_tail_pulled(spot(5.0, 0.0))
  set_crease(edit bench, any_crease_of(:bird), each(Setting.all))
  expect pull_tail_from_rest(edit bench) >= 20.0
}

test "the bird's tail moves when it's taken before a crease has been squeezed shut" {
  set_time_limit(300s)
  var bench = Bench(:bird)
  bench.tape_shut(each(0..bench.rig.springs.size))
  run(edit bench, half_a_second)
  expect pull_tail_from_rest(edit bench) >= 20.0
}

test "a hand that stays pulled gives way to a crease that's being squeezed shut" {
  var bench = bird_with_tail_pulled(spot(50.0, 0.0))
  set_crease(edit bench, "Right chest ridge", :taped_shut)
  expect degrees_of(bench, "Right chest ridge").is_near(164.5, 3.0)
}

// A figure could get out of freezing by hardly closing the crease. So this records where each one
// ends, in degrees, when it's taped shut, pressed low and pressed high. A crease on the right ends
// where its twin on the left does.
type Angles = (Text, [F64; 3])

test "every crease goes as far as it did when it's taped shut or pressed to an end" {
  set_time_limit(300s)
  (figure, recorded) =
    each((Figure.bird, bird_angles), (Figure.beak, beak_angles), (Figure.pleats, pleats_angles))
  (name, setting) = (any_crease_of(figure), each(Setting.all))
  (_, angles) = recorded.first_where(row => row.0 == name.replace("Right ", "Left "))
    else panic("{name} isn't recorded")

  var bench = Bench(figure)
  set_crease(edit bench, name, setting)
  crease = bench.rig.paper.pattern.crease_named(name)
  angle = bench.rig.paper.angle_of(crease) * bench.rig.paper.pattern.creases[crease].angle.sign()
  expect angle.to_degrees().is_near(angles[Int(setting)], 3.0)
  expect (bench.rig.paper.tapes[crease] is not none) == (setting == :taped_shut)
  if setting == :taped_shut and figure != :bird { expect angle.to_degrees() >= 170.0 }
}

const bird_angles: List<Angles> = [
  ("Crown", [175.6, 74.9, 174.5]),
  ("Front spine", [171.4, 87.0, 168.5]),
  ("Left beak edge", [140.0, 53.4, 138.5]),
  ("Left chest ridge", [164.5, 53.4, 158.4]),
  ("Left front flap", [120.5, -35.5, 90.7]),
  ("Left haunch", [158.3, 58.5, 151.7]),
  ("Left hip ridge", [175.7, 100.9, 173.4]),
  ("Left inner head fold", [175.1, 101.1, 172.5]),
  ("Left inner neck fold", [173.4, 121.7, 171.9]),
  ("Left inner tail fold", [175.6, 133.7, 173.1]),
  ("Left leading edge", [174.6, 48.5, 170.7]),
  ("Left neck pleat", [140.0, 44.6, 140.0]),
  ("Left outer head fold", [144.9, 90.7, 143.9]),
  ("Left outer neck fold", [175.6, 124.2, 174.8]),
  ("Left outer tail fold", [168.3, 132.2, 166.3]),
  ("Left rear flap", [104.8, -63.1, 83.2]),
  ("Left shoulder ridge", [175.6, 101.5, 173.1]),
  ("Left tail pleat", [157.8, 44.3, 154.3]),
  ("Left trailing edge", [175.5, 50.2, 172.7]),
  ("Left wing hinge", [174.3, 70.2, 169.5]),
  ("Neck ridge", [175.8, 78.9, 174.7]),
  ("Rear spine", [174.9, 89.3, 172.1]),
  ("Tail ridge", [175.9, 72.9, 175.4]),
]

const beak_angles: List<Angles> = [
  ("Forehead", [175.0, 46.3, 167.5]),
  ("Hook", [173.1, 44.6, 167.5]),
  ("Left bridge", [175.8, 46.1, 172.9]),
  ("Left brow", [175.7, 50.1, 172.0]),
  ("Left hook fold", [173.0, 57.2, 162.0]),
  ("Left lower jaw hinge", [175.1, 66.6, 170.0]),
  ("Left upper jaw hinge", [175.1, 67.6, 169.9]),
  ("Lower ridge", [175.6, 38.1, 171.2]),
  ("Notch", [173.5, 62.0, 158.3]),
  ("Throat", [175.6, 37.9, 171.3]),
  ("Upper ridge", [173.9, 39.4, 169.7]),
]

const pleats_angles: List<Angles> = [
  ("Pleat A2", [175.7, 37.4, 173.3]),
  ("Pleat A3", [173.9, 34.3, 169.2]),
  ("Pleat A4", [174.7, 36.5, 169.5]),
  ("Pleat A5", [174.4, 33.7, 170.0]),
  ("Pleat B2", [174.0, 41.1, 168.6]),
  ("Pleat B3", [174.8, 41.4, 165.6]),
  ("Pleat B4", [174.0, 44.1, 164.5]),
  ("Pleat B5", [174.9, 40.7, 167.1]),
  ("Pleat C2", [174.3, 43.1, 167.2]),
  ("Pleat C3", [174.6, 45.1, 164.9]),
  ("Pleat C4", [174.2, 46.2, 164.6]),
  ("Pleat C5", [174.5, 43.1, 167.2]),
  ("Pleat D2", [174.5, 43.1, 167.2]),
  ("Pleat D3", [174.3, 46.2, 164.6]),
  ("Pleat D4", [174.6, 45.1, 164.9]),
  ("Pleat D5", [174.3, 43.1, 167.2]),
  ("Pleat E2", [174.9, 40.7, 167.1]),
  ("Pleat E3", [174.0, 44.1, 164.5]),
  ("Pleat E4", [174.8, 41.4, 165.6]),
  ("Pleat E5", [174.0, 41.1, 168.6]),
  ("Pleat F2", [174.4, 33.7, 170.0]),
  ("Pleat F3", [174.7, 36.5, 169.5]),
  ("Pleat F4", [173.8, 34.3, 169.2]),
  ("Pleat F5", [175.7, 37.4, 173.3]),
  ("Zigzag B1", [175.5, 31.0, 171.8]),
  ("Zigzag B2", [174.8, 41.3, 168.6]),
  ("Zigzag B3", [174.8, 37.5, 168.4]),
  ("Zigzag B4", [175.1, 35.2, 169.2]),
  ("Zigzag B5", [175.2, 35.5, 170.6]),
  ("Zigzag C1", [175.3, 37.1, 170.9]),
  ("Zigzag C2", [174.3, 43.5, 167.4]),
  ("Zigzag C3", [174.3, 42.1, 165.7]),
  ("Zigzag C4", [174.8, 41.6, 166.9]),
  ("Zigzag C5", [175.2, 39.5, 170.5]),
  ("Zigzag D1", [175.3, 39.9, 170.7]),
  ("Zigzag D2", [174.7, 44.0, 166.3]),
  ("Zigzag D3", [174.2, 44.0, 164.8]),
  ("Zigzag D4", [174.6, 44.0, 166.3]),
  ("Zigzag D5", [175.3, 39.9, 170.7]),
  ("Zigzag E1", [175.2, 39.5, 170.5]),
  ("Zigzag E2", [174.8, 41.6, 166.9]),
  ("Zigzag E3", [174.3, 42.1, 165.7]),
  ("Zigzag E4", [174.3, 43.5, 167.4]),
  ("Zigzag E5", [175.3, 37.1, 170.9]),
  ("Zigzag F1", [175.2, 35.5, 170.6]),
  ("Zigzag F2", [175.2, 35.2, 169.2]),
  ("Zigzag F3", [174.9, 37.5, 168.4]),
  ("Zigzag F4", [174.8, 41.3, 168.6]),
  ("Zigzag F5", [175.5, 31.0, 171.8]),
]
