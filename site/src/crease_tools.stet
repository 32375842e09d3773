// The controls for the chosen crease. They give angles as a folder would: 0° is flat and 180° is
// shut, for a mountain as for a valley.
import ./bench { Bench }
import ./motion/spring { Stiffness }
import ./slider { Slider }
import ./studio

live chosen = studio.bench.chosen
live crease = studio.bench.rig.paper.pattern.creases[@chosen]
live spring = studio.bench.rig.springs[@chosen]
live tape = studio.bench.rig.paper.tapes[@chosen]
live is_taped = @tape is not none or @spring.is_shutting()

fn degrees_of(angle: F64) -> Int { @crease.degrees_of(angle) }

fn describe() -> Text {
  kind = if @crease.angle > 0.0 { "Valley" } else { "Mountain" }
  if @spring.is_shutting() { return "{kind}, being squeezed shut…" }
  if @tape is some(angle) { return "{kind}, taped at {degrees_of(angle)}°" }
  "{kind}, folded to {degrees_of(studio.bench.rig.paper.angle_of(@chosen))}°"
}

fn change_crease(make_change: fn(edit Bench, Size, Bool)) {
  (number, both_sides) = (@chosen, studio.both_sides)
  studio.change(it => make_change(edit it, number, both_sides))
}

fn press(degrees: Int) {
  change_crease((bench, number, both) => bench.slide_angle_to(number, degrees, both_sides: both))
}

fn stiffen(times: Int) {
  stiffness = Stiffness.of(times) else return
  change_crease((bench, number, both) => bench.stiffen(number, stiffness, both_sides: both))
}

pub view CreaseTools() {
  <section class="crease" aria-label="Chosen crease">
    <header>
      <CreasePicker/>
      <p id="fold">{describe()}</p>
    </header>
    <Sliders/>
    <Buttons/>
  </section>
}

view CreasePicker() {
  live names = studio.bench.rig.paper.pattern.creases.map(it => it.name).sorted()

  <select
    aria-label="Crease"
    value={@crease.name}
    on.change={studio.choose_crease(studio.bench.rig.paper.pattern.crease_named(value))}
  >
    for name in @names { <option value={name}>{name}</option> }
  </select>
}

view Sliders() {
  live range = studio.bench.rig.pressable(@chosen)
  live ends = (degrees_of(@range.low), degrees_of(@range.high))
  live resting = degrees_of(@spring.resting_angle(@crease))
  live stiffness: Int = @spring.stiffness

  // The key gives each crease new sliders, whose values aren't cut to the last one's range.
  <fieldset key={@crease.name} disabled={@is_taped}>
    <Slider
      id="stiffness"
      label="Stiffness"
      unit="×"
      low={1}
      high={100}
      setting={@stiffness}
      on.set={stiffen(value)}
    />
    <Slider
      id="resting"
      label="Resting angle"
      unit="°"
      low={min(@ends.0, @ends.1)}
      high={max(@ends.0, @ends.1)}
      setting={@resting}
      on.set={press(value)}
    />
  </fieldset>
}

view Buttons() {
  live is_plain = @spring.stiffness == 1 and @spring.pressed_to is none

  <div class="row">
    <TapeButton/>
    <button
      class="small"
      disabled={@is_taped}
      on.click={change_crease((bench, number, both) => bench.tape(number, both_sides: both))}
    >
      "Tape as it is"
    </button>
    <button
      class="small ghost"
      disabled={@is_plain or @is_taped}
      on.click={change_crease((bench, number, both) => bench.relax(number, both_sides: both))}
    >
      "Reset crease"
    </button>
    <BothSides/>
  </div>
}

view BothSides() {
  // The switch changes no crease.
  claim studio.change never called

  <label class="switch end">
    <input
      type="checkbox"
      role="switch"
      checked={studio.both_sides}
      disabled={@crease.twin is none}
      on.change={studio.set_both_sides(checked)}
    />
    "Both sides"
  </label>
}

// One button both tapes and frees the crease, so that it keeps the focus.
view TapeButton() {
  <button
    class="small"
    class.taped={@is_taped}
    on.click={
      if @is_taped {
        change_crease((bench, number, both) => bench.remove_tape(number, both_sides: both))
      } else {
        change_crease((bench, number, both) => bench.tape_shut(number, both_sides: both))
      }
    }
  >
    if @is_taped { "Remove tape" } else { "Tape shut" }
  </button>
}
