// The stage, on which the folded figure stands.
import browser
import ./picture/brush { keep_painted }
import ./picture/model
import ./studio

pub view Stage() {
  <section class="stage" aria-label="Folded figure">
    <canvas
      id="model"
      role="img"
      aria-label={studio.bench.figure.title}
      on.mount={
        await keep_painted(
          element,
          () => studio.revision,
          (pen, size) => model.paint(pen, studio.bench, size),
        )
      }
    ></canvas>
  </section>
}
