// The controls along the bottom of the stage.
import icons { Icon }
import ./studio

pub view Toolbar() {
  live is_tugging = studio.bench.hand is :tugging(_)

  <div class="toolbar">
    <button class="primary" on.click={studio.change(it => it.toggle_tugging())}>
      if @is_tugging {
        <Icon name={icons.pause}/>
        "Stop tugging"
      } else {
        <Icon name={icons.play}/>
        "Tug it for me"
      }
    </button>
    <label class="switch">
      <input
        type="checkbox"
        role="switch"
        checked={studio.stays_pulled}
        on.change={studio.set_stays_pulled(checked)}
      />
      "Stay pulled"
    </label>
    <CornerPicker
      label="Hold"
      corner={studio.bench.rig.held}
      taken={studio.bench.handle}
      on.pick={studio.change(it => it.choose_held(value))}
    />
    <CornerPicker
      label="Pull"
      corner={studio.bench.handle}
      taken={studio.bench.rig.held}
      on.pick={studio.change(it => it.choose_handle(value))}
    />
    <StartOver/>
  </div>
}

view StartOver() {
  <button class="ghost end" on.click={studio.start_over()}>
    <Icon name={icons.rotate_ccw}/>
    "Start over"
  </button>
}

// `taken` is the corner that the other list has.
view CornerPicker(label: Str, corner: Size, taken: Size, on.pick: Size) {
  live pattern = studio.bench.rig.paper.pattern
  live names = @pattern.corners.map(it => it.name).sorted()

  <label>
    {label}
    <select value={@pattern.corners[corner].name} on.change={on.pick(@pattern.corner_named(value))}>
      for name in @names {
        <option value={name} disabled={name == @pattern.corners[taken].name}>{name}</option>
      }
    </select>
  </label>
}
