// The size and the margin at the end of an effect's row, or a shift's.
import ../rules/analysis { Effect }
import ../rules/numbers { Precision }

pub view Figure(row: Effect, precision: Precision) {
  <span class="figure">
    <b>{precision.signed(row.size)}</b>
    if row.margin is some(margin) {
      " " <small>"±{precision.plain(margin)}"</small>
      // A shift gets no verdict.
      if row.blend.lead.is_effect() {
        <span class="sr-only">
          if row.verdict() is :stands_out { " stands out" } else { " within noise" }
        </span>
      }
    }
  </span>
}
