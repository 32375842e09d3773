// The words and the gauge along the top of the stage, which say what the paper is doing.
import ./bench { Bench }
import ./paper { stretch_limit }
import ./reason { Reason }
import ./studio

table words_for(reason: Reason) -> Str {
  :stretch       => "That’s as far as it goes without stretching the paper."
  :layers        => "That’s as far as it goes. The layers are pressed together."
  :tape          => "That’s as far as it goes with the tape on."
  :stopped_short => "It stopped short. Ease off and pull again, and it may go farther."
}

pub fn caption_for(bench: Bench) -> Text {
  if bench.hand is :carrying_pin(..) { return "Drop the pin on the corner that you want to hold." }
  if bench.hand is :tugging(_) { return bench.figure.hint() }
  pull = bench.rig.pull else return bench.figure.hint()
  if bench.verdict.reason is some(reason) { return words_for(reason) }
  corners = bench.rig.paper.pattern.corners
  "Holding “{corners[bench.rig.held].name}” and pulling “{corners[pull.corner].name}”."
}

pub fn gauge_for(bench: Bench) -> Text { "{(100.0 * bench.rig.paper.stretch()).to_fixed(1)}%" }

fn tips_for(bench: Bench) -> Text {
  if bench.hand is :parked {
    return "The corner stays pulled until you press Esc, or take hold of something else."
  }

  "Drag any corner, or use the arrow keys. Drag the pin to move it, or the air to look round."
}

pub view Caption() {
  live stretch = studio.bench.rig.paper.stretch()

  <div class="caption" class.taut={studio.bench.verdict.reason is not none}>
    <hgroup>
      <p role="status">{caption_for(studio.bench)}</p>
      <p id="tips">{tips_for(studio.bench)}</p>
    </hgroup>
    <div class="gauge">
      <p>"Stretch " <span id="stretch" class="number">{gauge_for(studio.bench)}</span></p>
      <div class="track">
        <div style.width="{(100.0 * @stretch / stretch_limit).round()}%"></div>
      </div>
    </div>
  </div>
}
