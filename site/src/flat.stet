// The flat pattern beside the stage, and the list of the creases that are working hardest.
import browser
import ./geometry { Spot, spot }
import ./picture/brush { Pen, keep_painted }
import ./picture/fit { Fit }
import ./picture/sheet
import ./studio
import ./deflection { most_deflected }

fn paint(pen: Pen, size: Spot) { sheet.paint(pen, studio.bench, studio.both_sides, size) }

fn fit_for(event: PointerEvent) -> Fit {
  Fit(studio.bench.rig.paper.pattern, spot(event.width, event.height))
}

fn point(event: PointerEvent) {
  studio.point_at(fit_for(event).face_at(studio.bench.rig.paper.pattern, spot(event.x, event.y)))
}

fn choose_crease(event: PointerEvent) {
  crease =
    fit_for(event).crease_at(studio.bench.rig.paper.pattern, spot(event.x, event.y)) else return
  studio.choose_crease(crease)
}

pub view FlatPattern() {
  <section class="flat" aria-label="Flat pattern">
    <header>
      <h2>"Flat pattern"</h2>
      <p class="muted">"Pick a crease to work on it"</p>
    </header>
    <div class="sheet">
      <canvas
        id="sheet"
        role="img"
        aria-label="The crease pattern"
        on.mount={await keep_painted(element, () => studio.revision, paint)}
        on.pointerup={if event.button == 0 { choose_crease(event) }}
        on.pointermove={point(event)}
        on.pointerleave={studio.point_at(none)}
      ></canvas>
    </div>
    <ul class="legend" aria-label="Legend">
      <li class="mountain">"Mountain"</li>
      <li class="valley">"Valley"</li>
      <li class="opening">"Opening"</li>
      <li class="closing">"Closing"</li>
      <li class="stiffened">"Stiffened"</li>
      <li class="pressed">"Pressed"</li>
      <li class="tape">"Tape"</li>
    </ul>
  </section>
}

pub view HardestWorking() {
  live deflections = most_deflected(studio.bench.rig, 3)

  <section class="working" aria-label="Working hardest">
    <h2>"Working hardest"</h2>
    if @deflections.is_empty() {
      <p class="muted">
        "Every crease is at rest. Pull a corner to see which ones take the motion."
      </p>
    } else {
      <ol>
        for i, deflection in @deflections key i {
          <li class={if deflection.is_opening { "opening" } else { "closing" }}>
            <span>{studio.bench.rig.paper.pattern.creases[deflection.crease].name}</span>
            <span class="bar" style.width="{min(100.0, deflection.degrees / 1.2).round()}%"></span>
            <span class="number">
              "{deflection.degrees.to_fixed(0)}° {if deflection.is_opening { "opened" } else { "closed" }}"
            </span>
          </li>
        }
      </ol>
    }
  </section>
}
