// The list of the creases that have been changed.
import ./rows { rows_of, words_for }
import ./studio

pub view Changes() {
  live changed = rows_of(studio.bench.rig)

  <section class="changes" aria-label="Changes">
    <header>
      <h2>"Changes"</h2>
    </header>
    if @changed.is_empty() {
      <p class="muted">"No crease has been changed."</p>
    } else {
      <ul>
        for row in @changed {
          crease = studio.bench.rig.paper.pattern.creases[row.crease]
          <li>
            <button
              class="plain"
              aria-current={if row.crease == studio.bench.chosen { "true" }}
              on.click={studio.change(it => it.chosen = row.crease)}
            >
              "{row.name}: {words_for(row.treatment, crease)}"
            </button>
          </li>
        }
      </ul>
    }
  </section>
}
